// These tests run the real server on a simulated network, disk and clock.
import io
import server/access_test { Customer }
import server/request_search
import server/scenarios { anonymous, day, run_command, start_command, wait }
import server/two_worlds
import ./scenes/helpers {
  add_person, administrator, administrator_token, appeal, cite, cite_at, dates_of, deny, extend,
  list_names, list_path, open_office, reject, retract, run_in, terms, upload, verify, with_server,
  with_stopped_server, withdraw,
}

test "the server won't start with a weak token for the administrator, or an unknown zone"
    with scenarios {
  (environment, at_fault) = each(
    (List<Text>(), "ADMIN_TOKEN"),
    (["ADMIN_TOKEN={"a".repeat(15)}"], "ADMIN_TOKEN"),
    (["ADMIN_TOKEN={administrator_token}", "TIME_ZONE=America/Gotham"], "TIME_ZONE"),
  )
  scenarios.run(main, autostart: false, settings: environment.map(it => it[..]), () => {
    ended = run_command("")
    expect ended.exit_code == 2 and ended.stderr.contains(at_fault)
  })
}

// ## Citations

test "a case is seen by its owner and the staff, and nobody else" with scenarios {
  with_server(() => {
    office = open_office()
    case = office.new_case()
    for path in [case, "{case}/history"] {
      for client in [office.olga, office.ian, office.sue] {
        expect client.get(path).status() == 200
      }

      for client in [office.otto, administrator()] { expect client.get(path).status() == 404 }
    }
  })
}

// ## Starting

// Starts the server with these variables, and expects it to refuse because of one setting.
fn expect_refusal(variables: Str, at_fault: Str) {
  server = start_command(variables)
  expect server.wait_for_exit(5s) == 2 and server.stderr().contains(at_fault)
  expect server.stdout() == ""  // It would say "ready" once it was listening.
}

test "without a time zone, the server doesn't start or create its data" with scenarios {
  no_zone = each("", "TIME_ZONE=")
  with_stopped_server(() => {
    expect not io.exists("records")
    expect_refusal(no_zone, "TIME_ZONE")
    expect not io.exists("records")
  })
}

test "with a host that it can't listen on, the server doesn't create its data" with scenarios {
  with_stopped_server(() => {
    expect_refusal("TIME_ZONE=UTC HOST=office.example", "office.example")
    expect not io.exists("records")
  })
}

fn data_files() -> List<(Text, List<u8>)> {
  files = io.walk("records", _ => true).filter(entry => entry.stat.kind is :file)
  expect not files.is_empty()
  files.map(file => (file.name, io.read(file.path)))
}

test "a restart without a time zone is refused, and changes no file" with scenarios {
  no_zone = each("", "TIME_ZONE=")
  with_stopped_server(() => {
    (office, cited) = run_in("America/Los_Angeles", () => {
      opened = open_office()
      (opened, cite(opened.ian, "olga"))
    })

    expect dates_of(cited) == ("2027-01-05", "2027-02-04")

    files = data_files()
    expect_refusal(no_zone, "TIME_ZONE")
    expect data_files() == files

    run_in("America/Los_Angeles", () => {
      expect office.olga.get("/cases/{cited.text_at("id")}").body == cited.body
    })
  })
}

// ## Every route, including any that's added later

// Makes an owner, with a case at each step, and staff who may see every owner's.
fn set_up_owner(name: Str) -> Customer {
  expect administrator().put("/severities/hazardous", terms(2, 2)).status() == 200
  owner = add_person(name, "owner")
  inspector = add_person("{name}-inspector", "inspector")
  supervisor = add_person("{name}-supervisor", "inspector")
  promotion = administrator().put("/people/{name}-supervisor/role", `{"role":"supervisor"}`)
  expect promotion.status() == 200
  expect administrator().put("/people/{name}/role", `{"role":"owner"}`).status() == 200
  cases = [0, 1, 2, 3].map(_ => "/cases/{cite(inspector, name).text_at("id")}")
  (certified, waiting, withdrawn) = (cases[0], cases[1], cases[2])
  expect extend(supervisor, certified, 1).status() == 201
  expect upload(owner, certified).status() == 201
  expect reject(supervisor, certified).status() == 201
  expect upload(owner, certified).status() == 201
  expect appeal(owner, certified).status() == 201
  expect deny(supervisor, certified).status() == 201
  expect verify(inspector, certified, 2).status() == 201
  expect owner.get("{certified}/certificate").status() == 200
  expect upload(owner, waiting).status() == 201
  for case in [waiting, withdrawn] { expect appeal(owner, case).status() == 201 }
  expect retract(owner, withdrawn).status() == 201
  expect withdraw(supervisor, withdrawn).status() == 201
  Customer {
    people: [owner],
    staff: [inspector, supervisor, administrator()],
    staff_only: [
      "/people/*",
      "PUT DELETE /severities/:name",
      "POST /cases",
      "/cases/:id/extensions",
      "/cases/:id/repairs/:repair/*",
      "/cases/:id/appeal/denial",
      "/cases/:id/withdrawal",
    ],
  }
}

test "each route keeps owners apart" with scenarios {
  set_time_limit(5m)
  access_test.run(with_server, set_up_owner, [:shared("GET /severities")])
}

// The search sends its requests as a Customer's `people`, so here the staff are among those.
fn set_up_everyone(name: Str) -> Customer {
  customer = set_up_owner(name)
  Customer { people: customer.people + customer.staff }
}

test "no sequence of requests breaks a rule, panics or gets a 500" (seed: request_search.Seed)
    with scenarios {
  set_time_limit(5m)
  request_search.run(with_server, seed, set_up_everyone)
}

test "another owner can't tell that Olga was cited" with scenarios {
  two_worlds.run(with_server, worlds => {
    office = open_office()
    expect cite(office.ian, "otto").status() == 201
    _ = worlds.secretly(
      owner: office.olga,
      outsiders: [office.otto, anonymous()],
      () => cite(office.ian, "olga"),
    )
    worlds.also_get(["/cases?limit=1", "/cases?show=open"])
  })
}

test "another owner can't tell how far Olga's case has come" with scenarios {
  set_time_limit(120s)
  status = each("open", "awaiting_reinspection", "certified", "appealed", "withdrawn")
  two_worlds.run(with_server, worlds => {
    (office, sam) = (open_office(), add_person("sam", "supervisor"))
    ottos = "/cases/{cite(office.ian, "otto").text_at("id")}"
    expect extend(office.sue, ottos, 1).status() == 201
    expect appeal(office.otto, ottos).status() == 201
    expect retract(office.otto, ottos).status() == 201
    _ = worlds.secretly(owner: office.olga, outsiders: [office.otto, anonymous()], () => {
      cited = cite(office.ian, "olga")
      case = "/cases/{cited.text_at("id")}"
      expect extend(office.sue, case, 1).status() == 201
      if status != "open" { expect upload(office.olga, case).status() == 201 }
      if status == "certified" { expect verify(office.ian, case).status() == 201 }
      if status == "appealed" { expect appeal(office.olga, case).status() == 201 }
      if status == "withdrawn" { expect withdraw(sam, case).status() == 201 }
      cited
    })

    // Otto is cited both before and after her, he appeals, and his cases fall overdue.
    expect appeal(office.otto, "/cases/{cite(office.ian, "otto").text_at("id")}").status() == 201
    wait(day * 60)
    for show in list_names {
      worlds.also_get(["/cases?show={show}&limit=1", "/cases?show={show}&limit=2"])
    }
  })
}

test "another owner can't tell that Olga was cited at their own address" with scenarios {
  is_withdrawn = each(false, true)
  two_worlds.run(with_server, worlds => {
    (office, sam) = (open_office(), add_person("sam", "supervisor"))
    _ = office.case_at("9 Oak Ave", "otto")
    _ = worlds.secretly(owner: office.olga, outsiders: [office.otto, anonymous()], () => {
      cited = cite_at(office.ian, "olga", "9 oak ave")
      case = "/cases/{cited.text_at("id")}"
      expect extend(office.sue, case, 1).status() == 201
      if is_withdrawn { expect withdraw(sam, case).status() == 201 }
      cited
    })

    _ = office.case_at("9 Oak Ave", "otto")
    for show in list_names {
      path = list_path(show, "9 Oak Ave")
      worlds.also_get(["{path}&limit=1", "{path}&limit=2"])
    }
  })
}
