// These tests run the real server on a simulated network, disk and clock.
import io
import json
import tasks
import time
import server/access_test { Customer }
import server/request_search
import server/scenarios {
  anonymous, as_user, day, hour, move_clock, power_loss, run_command, start, start_command, wait,
}
import server/two_worlds
import ./scenes/helpers {
  add_person, administrator, administrator_token, appeal, cite, cite_at, dates_of, deny, events_of,
  expect_error, expect_found, expect_step, extend, list_names, list_path, listed, lists_with,
  look_up, open_office, paths_in, reject, retract, run_in, terms, upload, verify, with_server,
  with_server_in, with_stopped_server, withdraw,
}

test "the server won't start with a weak token for the administrator, or an unknown zone"
    with scenarios {
  (environment, at_fault) = each(
    (List<Text>(), "ADMIN_TOKEN"),
    (["ADMIN_TOKEN={"a".repeat(15)}"], "ADMIN_TOKEN"),
    (["ADMIN_TOKEN={administrator_token}", "TIME_ZONE=America/Gotham"], "TIME_ZONE"),
  )
  scenarios.run(main, autostart: false, settings: environment.map(it => it[..]), () => {
    ended = run_command("")
    expect ended.exit_code == 2 and ended.stderr.contains(at_fault)
  })
}

// ## Citations

test "a case is seen by its owner and the staff, and nobody else" with scenarios {
  with_server(() => {
    office = open_office()
    case = office.new_case()
    for path in [case, "{case}/history"] {
      for client in [office.olga, office.ian, office.sue] {
        expect client.get(path).status() == 200
      }

      for client in [office.otto, administrator()] { expect client.get(path).status() == 404 }
    }
  })
}

test "days begin and end in the office's time zone" with scenarios {
  with_server_in("Pacific/Honolulu", () => {
    office = open_office()
    case = office.new_case()  // It's just after 23:00 there, on 02-28.
    expect office.olga.get(case).text_at("deadline") == "2027-03-30"
    wait(day * 30)
    expect office.olga.get(case).json_at("is_overdue") == "false"
    wait(hour)
    expect office.olga.get(case).json_at("is_overdue") == "true"
  })
}

// ## The office's calendar

// In each zone, a case that's cited as the scene starts is due on 03-31, which ends at this time.
// New York's clocks go forward in between.
const zones = [
  ("America/New_York", "2027-04-01T04:00:00Z"),
  ("Asia/Kolkata", "2027-03-31T18:30:00Z"),
  ("Pacific/Kiritimati", "2027-03-31T10:00:00Z"),
]

test "every reply changes its date at the office's midnight" with scenarios {
  (zone, midnight) = each(zones)
  is_late = each(false, true)
  with_server_in(zone, () => {
    office = open_office()
    expect administrator().put("/severities/minor", terms(29, 1)).status() == 200
    case = office.new_case()
    extended = "/cases/{cite(office.ian, "otto", "minor").text_at("id")}"
    day_ends = time.parse(midnight) else panic("that's a time")
    wait((if is_late { day_ends } else { day_ends - 1m }) - Clock.now())
    (today, days_overdue) = if is_late { ("2027-04-01", 1) } else { ("2027-03-31", 0) }

    expect cite(office.ian, "otto").text_at("cited_on") == today
    replies = [
      extend(office.sue, extended, 1),
      office.olga.get(case),
      upload(office.olga, case),
      reject(office.sue, case),
      upload(office.olga, case),
    ]

    for reply in replies { expect reply.int_at("days_overdue") == days_overdue }
    expect office.olga.get("/cases").int_at("cases.0.days_overdue") == days_overdue
    expect listed(office.olga, "overdue") == if is_late { [case] } else { [] }
    expect listed(office.sue, "overdue") == if is_late { [case, extended] } else { [] }

    expect verify(office.sue, case, 2).status() == 201
    expect office.olga.get("{case}/certificate").text_at("issued_on") == today
  })
}

test "the time to appeal ends at the office's midnight" with scenarios {
  (zone, midnight) = each(zones)
  with_server_in(zone, () => {
    office = open_office()
    (in_time, too_late) = (office.new_case(), office.new_case())
    day_ends = time.parse(midnight) else panic("that's a time")
    wait(day_ends - 1m - Clock.now())
    expect appeal(office.olga, in_time).text_at("appeal_by") == "2027-03-31"
    wait(day_ends - Clock.now())
    expect_error(appeal(office.olga, too_late), 409, "appeal_too_late")
  })
}

// ## Starting

// Starts the server with these variables, and expects it to refuse because of one setting.
fn expect_refusal(variables: Str, at_fault: Str) {
  server = start_command(variables)
  expect server.wait_for_exit(5s) == 2 and server.stderr().contains(at_fault)
  expect server.stdout() == ""  // It would say "ready" once it was listening.
}

test "without a time zone, the server doesn't start or create its data" with scenarios {
  no_zone = each("", "TIME_ZONE=")
  with_stopped_server(() => {
    expect not io.exists("records")
    expect_refusal(no_zone, "TIME_ZONE")
    expect not io.exists("records")
  })
}

test "with a host that it can't listen on, the server doesn't create its data" with scenarios {
  with_stopped_server(() => {
    expect_refusal("TIME_ZONE=UTC HOST=office.example", "office.example")
    expect not io.exists("records")
  })
}

fn data_files() -> List<(Text, List<u8>)> {
  files = io.walk("records", _ => true).filter(entry => entry.stat.kind is :file)
  expect not files.is_empty()
  files.map(file => (file.name, io.read(file.path)))
}

test "a restart without a time zone is refused, and changes no file" with scenarios {
  no_zone = each("", "TIME_ZONE=")
  with_stopped_server(() => {
    (office, cited) = run_in("America/Los_Angeles", () => {
      opened = open_office()
      (opened, cite(opened.ian, "olga"))
    })

    expect dates_of(cited) == ("2027-01-05", "2027-02-04")

    files = data_files()
    expect_refusal(no_zone, "TIME_ZONE")
    expect data_files() == files

    run_in("America/Los_Angeles", () => {
      expect office.olga.get("/cases/{cited.text_at("id")}").body == cited.body
    })
  })
}

test "a new time zone dates what comes after it, and nothing that's on record" with scenarios {
  with_stopped_server(() => {
    (office, cited) = run_in("UTC", () => {
      opened = open_office()
      (opened, cite(opened.ian, "olga"))
    })

    expect dates_of(cited) == ("2027-01-06", "2027-02-05")

    case = "/cases/{cited.text_at("id")}"
    certified = run_in("America/Los_Angeles", () => {
      expect dates_of(office.olga.get(case)) == ("2027-01-06", "2027-02-05")
      later = office.new_case()
      expect dates_of(office.olga.get(later)) == ("2027-01-05", "2027-02-04")
      expect upload(office.olga, later).status() == 201
      expect verify(office.sue, later, 1).status() == 201
      later
    })

    run_in("UTC", () => {
      expect office.olga.get("{certified}/certificate").text_at("issued_on") == "2027-01-05"
    })
  })
}

// ## Older data

// The last release without appeals saved these files on 2027-01-06, and they're unchanged but for
// the zeros that padded state.1. They have two cases of Olga's: one open, and one certified.
const files_before_appeals = embed "../test/before_appeals/"

// What that release showed of each case, and of its history.
const shown_before_appeals = [
  (
    `{"id":"0664635a4e9fd0730d9d487a9d0f08cf","owner_id":"olga","address":"1 olga Street","description":"The fire escape is loose.","severity":"hazardous","cited_by":"ian","cited_on":"2027-01-06","correction_days":30,"extensions":[],"extension_days_left":20,"deadline":"2027-02-05","latest_deadline":"2027-02-25","is_overdue":false,"days_overdue":0,"status":"open","repair_count":0}`,
    `{"history":[{"event":"cited","at":"2027-01-06T09:28:59.906Z","by":"ian","deadline":"2027-02-05"}],"next":null}`,
  ),
  (
    `{"id":"0664635a4ea3b8f4eca278c78a953792","owner_id":"olga","address":"1 olga Street","description":"The fire escape is loose.","severity":"hazardous","cited_by":"ian","cited_on":"2027-01-06","correction_days":30,"extensions":[{"granted_by":"sue","days":5}],"extension_days_left":15,"deadline":"2027-02-10","latest_deadline":"2027-02-25","is_overdue":false,"days_overdue":0,"status":"certified","repair_count":1}`,
    `{"history":[{"event":"cited","at":"2027-01-06T09:28:59.907Z","by":"ian","deadline":"2027-02-05"},{"event":"extended","at":"2027-01-06T09:28:59.908Z","by":"sue","days":5,"deadline":"2027-02-10","reason":"Parts are late."},{"event":"repair_uploaded","at":"2027-01-06T09:28:59.910Z","by":"olga","repair":1,"account":"I had the bolts replaced."},{"event":"repair_verified","at":"2027-01-06T09:28:59.912Z","by":"ian","repair":1,"findings":"It's sound."}],"next":null}`,
  ),
]

test "data from before appeals reads as it did, and has 30 days to appeal" with scenarios {
  environment = ["ADMIN_TOKEN={administrator_token}", "TIME_ZONE=UTC"]
  scenarios.run(
    main,
    autostart: false,
    settings: environment.map(it => it[..]),
    files: files_before_appeals,
    () => {
      move_clock((time.parse("2027-02-05T23:00:00Z") else panic("that's a time")) - Clock.now())
      start([])
      olga = as_user("olga").with_login(administrator().post("/people/olga/token", ""))
      sue = as_user("sue").with_login(administrator().post("/people/sue/token", ""))
      expect olga.get("/severities").json_at("severities")
        == `[{"name":"hazardous","correction_days":30,"extension_cap_days":20,"appeal_days":30}]`

      [open, certified] = listed(olga, "all") else panic("there are two")
      for i, case in [open, certified] {
        (shown, history) = shown_before_appeals[i]
        expect olga.get(case).body
          == shown.trim_suffix("}") + `,"appeal":"none","appeal_by":"2027-02-05"}`
        expect olga.get("{case}/history").body == history
      }

      expect olga.get("{certified}/certificate").text_at("issued_on") == "2027-01-06"
      for client in [olga, sue] {
        expect lists_with(client, open) == ["all", "open"]
        expect lists_with(client, certified) == ["all", "certified"]
      }

      expect_error(appeal(olga, certified), 409, "already_certified")
      expect_step(appeal(olga, open), "open", "pending")
      expect_step(withdraw(sue, open), "withdrawn", "granted")
      power_loss()
      start([])
      expect events_of(olga, open) == ["cited", "appealed", "withdrawn"]
      expect lists_with(sue, open) == ["all", "withdrawn"]
    },
  )
}

// The last release that ignored `address` saved these files on 2027-01-06, and they too have only
// lost their padding. They have two cases of Olga's: one open, and one withdrawn.
const files_before_addresses = embed "../test/before_addresses/"

test "cases from before addresses could be looked up are found and counted" with scenarios {
  environment = ["ADMIN_TOKEN={administrator_token}", "TIME_ZONE=UTC"]
  scenarios.run(
    main,
    settings: environment.map(it => it[..]),
    files: files_before_addresses,
    () => {
      (open, withdrawn) = ("066463f436a9f861126c0e780d120131", "066463f436d8d8788006a62734094ab2")
      for id in ["sue", "olga"] {
        client = as_user(id).with_login(administrator().post("/people/{id}/token", ""))
        page = look_up(client, "5 ash rd")
        expect_found(page, ["/cases/{open}", "/cases/{withdrawn}"], 1)
        expect page.text_at("cases.0.address") == "5 Ash Rd"
        expect page.text_at("cases.1.address") == "5 ASH RD"

        // That release gave Sue this `next`, which still leads to her second page.
        if id == "sue" {
          expect paths_in(client.get("/cases?from=.all..2027-02-05.{open}"))
            == ["/cases/{withdrawn}"]
        }
      }
    },
  )
}

// The last release that compared invisible characters saved these files on 2027-01-06, and they too
// have only lost their padding. Olga was cited in Pacific/Kiritimati, and her last case was
// certified after a restart in Pacific/Pago_Pago.
const files_with_pasted_addresses = embed "../test/pasted_addresses/"

// What that release showed of each case, and of its history.
const shown_with_pasted_addresses = [
  (
    `{"id":"0664684e320fc09f266600be4d3ff689","owner_id":"olga","address":"\u200e12 Ash Rd","description":"The fire escape is loose.","severity":"hazardous","cited_by":"ian","cited_on":"2027-01-07","correction_days":30,"extensions":[],"extension_days_left":20,"deadline":"2027-02-06","latest_deadline":"2027-02-26","is_overdue":false,"days_overdue":0,"status":"open","repair_count":0,"appeal":"none","appeal_by":"2027-03-08"}`,
    `{"history":[{"event":"cited","at":"2027-01-06T15:23:31.544Z","by":"ian","deadline":"2027-02-06"}],"next":null}`,
  ),
  (
    `{"id":"0664684e321790fcd942cd508a3698a0","owner_id":"olga","address":"1\u200b2 Ash Rd","description":"The fire escape is loose.","severity":"hazardous","cited_by":"ian","cited_on":"2027-01-07","correction_days":30,"extensions":[],"extension_days_left":20,"deadline":"2027-02-06","latest_deadline":"2027-02-26","is_overdue":false,"days_overdue":0,"status":"open","repair_count":0,"appeal":"none","appeal_by":"2027-03-08"}`,
    `{"history":[{"event":"cited","at":"2027-01-06T15:23:31.546Z","by":"ian","deadline":"2027-02-06"}],"next":null}`,
  ),
  (
    `{"id":"0664684e321f6014299160bc6d55ebd4","owner_id":"olga","address":"\u200e","description":"The fire escape is loose.","severity":"hazardous","cited_by":"ian","cited_on":"2027-01-07","correction_days":30,"extensions":[],"extension_days_left":20,"deadline":"2027-02-06","latest_deadline":"2027-02-26","is_overdue":false,"days_overdue":0,"status":"open","repair_count":0,"appeal":"none","appeal_by":"2027-03-08"}`,
    `{"history":[{"event":"cited","at":"2027-01-06T15:23:31.548Z","by":"ian","deadline":"2027-02-06"}],"next":null}`,
  ),
  (
    `{"id":"0664684e322348b8cceb5aee46ee320e","owner_id":"olga","address":"1 Elm St","description":"The fire escape is loose.","severity":"hazardous","cited_by":"ian","cited_on":"2027-01-07","correction_days":30,"extensions":[],"extension_days_left":20,"deadline":"2027-02-06","latest_deadline":"2027-02-26","is_overdue":false,"days_overdue":0,"status":"certified","repair_count":1,"appeal":"none","appeal_by":"2027-03-08"}`,
    `{"history":[{"event":"cited","at":"2027-01-06T15:23:31.549Z","by":"ian","deadline":"2027-02-06"},{"event":"repair_uploaded","at":"2027-01-06T15:23:31.590Z","by":"olga","repair":1,"account":"I had the bolts replaced."},{"event":"repair_verified","at":"2027-01-06T15:23:31.593Z","by":"ian","repair":1,"findings":"It's sound."}],"next":null}`,
  ),
]

fn tree(json_text: Str) -> json.Tree { json.parse(json_text).root().tree() }

test "older pasted addresses are found, and a certificate from before its citation stays as it is"
    with scenarios {
  environment = ["ADMIN_TOKEN={administrator_token}", "TIME_ZONE=UTC"]
  scenarios.run(
    main,
    autostart: false,
    settings: environment.map(it => it[..]),
    files: files_with_pasted_addresses,
    () => {
      move_clock((time.parse("2027-01-06T16:00:00Z") else panic("that's a time")) - Clock.now())
      start([])
      sue = as_user("sue").with_login(administrator().post("/people/sue/token", ""))
      cases = listed(sue, "all")
      expect cases.size == 4
      for i, case in cases {
        (shown, history) = shown_with_pasted_addresses[i]
        expect tree(sue.get(case).body) == tree(shown)
        expect sue.get("{case}/history").body == history
      }

      expect sue.get("{cases[3]}/certificate").body
        == `{"case_id":"0664684e322348b8cceb5aee46ee320e","owner_id":"olga","address":"1 Elm St","description":"The fire escape is loose.","severity":"hazardous","cited_on":"2027-01-07","repair":1,"verified_by":"ian","issued_on":"2027-01-06"}`
      expect_found(look_up(sue, "12 Ash Rd"), cases[..2], 2)
      expect_found(look_up(sue, "1 2 Ash Rd"), [], 0)
      expect_found(look_up(sue, "\u{200e}"), [cases[2]], 1)
    },
  )
}

// ## Failures

test "whatever fails, an acknowledged extension is kept and a retry doesn't grant it twice"
    with scenarios {
  with_server(() => {
    office = open_office()
    case = office.new_case()
    clients = [0, 1].map(i => office.sue.with_header("idempotency-key", "key-{i}"))
    replies = simulate(() => tasks.map_index(2, i => extend(clients[i], case, 5)))

    granted = office.olga.get(case).int_at("extensions.size")
    expect granted >= replies.count(reply => reply.end is :status(201))
    expect office.olga.get("{case}/history").int_at("history.size") == 1 + granted

    for client in clients { expect extend(client, case, 5).status() == 201 }
    expect office.olga.get(case).text_at("deadline") == "2027-04-10"
  })
}

test "whatever fails, an acknowledged appeal or withdrawal is kept, and a retry gets its answer"
    with scenarios {
  set_time_limit(120s)
  with_server(() => {
    office = open_office()
    case = office.new_case()
    (olga, sue) = (
      office.olga.with_header("idempotency-key", "a"),
      office.sue.with_header("idempotency-key", "w"),
    )
    (appealed, withdrawn) = simulate(() => (appeal(olga, case), withdraw(sue, case)))

    saved = events_of(office.olga, case)
    if appealed.end is :status(201) { expect saved.has("appealed") }
    if withdrawn.end is :status(201) { expect saved.has("withdrawn") }

    expect withdraw(sue, case).status() == 201
    if saved.has("appealed") {
      expect appeal(olga, case).status() == 201
      expect events_of(office.olga, case) == ["cited", "appealed", "withdrawn"]
      expect office.olga.get(case).text_at("appeal") == "granted"
    } else {
      expect_error(appeal(olga, case), 409, "already_withdrawn")
      expect events_of(office.olga, case) == ["cited", "withdrawn"]
    }
  })
}

test "extensions, certificates and revocations outlast a power failure" with scenarios {
  with_server(() => {
    office = open_office()
    (extended, certified) = (office.new_case(), office.new_case())
    expect extend(office.sue, extended, 20).status() == 201
    for case in [extended, certified] { expect upload(office.olga, case).status() == 201 }
    expect verify(office.sue, certified).status() == 201
    expect administrator().delete("/people/otto/token").status() == 204
    certificate = office.olga.get("{certified}/certificate").body

    power_loss()
    start([])
    expect office.olga.get("{certified}/certificate").body == certificate
    expect extend(office.ian, extended, 1).text_at("error") == "past_cap"
    expect verify(office.sue, extended).text_at("error") == "not_independent"
    expect listed(office.olga, "certified") == [certified]
    expect office.otto.get("/me").status() == 401
  })
}

// ## Every route, including any that's added later

// Makes an owner, with a case at each step, and staff who may see every owner's.
fn set_up_owner(name: Str) -> Customer {
  expect administrator().put("/severities/hazardous", terms(2, 2)).status() == 200
  owner = add_person(name, "owner")
  inspector = add_person("{name}-inspector", "inspector")
  supervisor = add_person("{name}-supervisor", "inspector")
  promotion = administrator().put("/people/{name}-supervisor/role", `{"role":"supervisor"}`)
  expect promotion.status() == 200
  expect administrator().put("/people/{name}/role", `{"role":"owner"}`).status() == 200
  cases = [0, 1, 2, 3].map(_ => "/cases/{cite(inspector, name).text_at("id")}")
  (certified, waiting, withdrawn) = (cases[0], cases[1], cases[2])
  expect extend(supervisor, certified, 1).status() == 201
  expect upload(owner, certified).status() == 201
  expect reject(supervisor, certified).status() == 201
  expect upload(owner, certified).status() == 201
  expect appeal(owner, certified).status() == 201
  expect deny(supervisor, certified).status() == 201
  expect verify(inspector, certified, 2).status() == 201
  expect owner.get("{certified}/certificate").status() == 200
  expect upload(owner, waiting).status() == 201
  for case in [waiting, withdrawn] { expect appeal(owner, case).status() == 201 }
  expect retract(owner, withdrawn).status() == 201
  expect withdraw(supervisor, withdrawn).status() == 201
  Customer {
    people: [owner],
    staff: [inspector, supervisor, administrator()],
    staff_only: [
      "/people/*",
      "PUT DELETE /severities/:name",
      "POST /cases",
      "/cases/:id/extensions",
      "/cases/:id/repairs/:repair/*",
      "/cases/:id/appeal/denial",
      "/cases/:id/withdrawal",
    ],
  }
}

test "each route keeps owners apart" with scenarios {
  set_time_limit(5m)
  access_test.run(with_server, set_up_owner, [:shared("GET /severities")])
}

// The search sends its requests as a Customer's `people`, so here the staff are among those.
fn set_up_everyone(name: Str) -> Customer {
  customer = set_up_owner(name)
  Customer { people: customer.people + customer.staff }
}

test "no sequence of requests breaks a rule, panics or gets a 500" (seed: request_search.Seed)
    with scenarios {
  set_time_limit(5m)
  request_search.run(with_server, seed, set_up_everyone)
}

test "another owner can't tell that Olga was cited" with scenarios {
  two_worlds.run(with_server, worlds => {
    office = open_office()
    expect cite(office.ian, "otto").status() == 201
    _ = worlds.secretly(
      owner: office.olga,
      outsiders: [office.otto, anonymous()],
      () => cite(office.ian, "olga"),
    )
    worlds.also_get(["/cases?limit=1", "/cases?show=open"])
  })
}

test "another owner can't tell how far Olga's case has come" with scenarios {
  set_time_limit(120s)
  status = each("open", "awaiting_reinspection", "certified", "appealed", "withdrawn")
  two_worlds.run(with_server, worlds => {
    (office, sam) = (open_office(), add_person("sam", "supervisor"))
    ottos = "/cases/{cite(office.ian, "otto").text_at("id")}"
    expect extend(office.sue, ottos, 1).status() == 201
    expect appeal(office.otto, ottos).status() == 201
    expect retract(office.otto, ottos).status() == 201
    _ = worlds.secretly(owner: office.olga, outsiders: [office.otto, anonymous()], () => {
      cited = cite(office.ian, "olga")
      case = "/cases/{cited.text_at("id")}"
      expect extend(office.sue, case, 1).status() == 201
      if status != "open" { expect upload(office.olga, case).status() == 201 }
      if status == "certified" { expect verify(office.ian, case).status() == 201 }
      if status == "appealed" { expect appeal(office.olga, case).status() == 201 }
      if status == "withdrawn" { expect withdraw(sam, case).status() == 201 }
      cited
    })

    // Otto is cited both before and after her, he appeals, and his cases fall overdue.
    expect appeal(office.otto, "/cases/{cite(office.ian, "otto").text_at("id")}").status() == 201
    wait(day * 60)
    for show in list_names {
      worlds.also_get(["/cases?show={show}&limit=1", "/cases?show={show}&limit=2"])
    }
  })
}

test "another owner can't tell that Olga was cited at their own address" with scenarios {
  is_withdrawn = each(false, true)
  two_worlds.run(with_server, worlds => {
    (office, sam) = (open_office(), add_person("sam", "supervisor"))
    _ = office.case_at("9 Oak Ave", "otto")
    _ = worlds.secretly(owner: office.olga, outsiders: [office.otto, anonymous()], () => {
      cited = cite_at(office.ian, "olga", "9 oak ave")
      case = "/cases/{cited.text_at("id")}"
      expect extend(office.sue, case, 1).status() == 201
      if is_withdrawn { expect withdraw(sam, case).status() == 201 }
      cited
    })

    _ = office.case_at("9 Oak Ave", "otto")
    for show in list_names {
      path = list_path(show, "9 Oak Ave")
      worlds.also_get(["{path}&limit=1", "{path}&limit=2"])
    }
  })
}
