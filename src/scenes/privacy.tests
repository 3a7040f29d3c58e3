// What one owner can tell of another's cases, which should be nothing.
import server/scenarios { anonymous, day, wait }
import server/two_worlds
import ./helpers {
  add_person, administrator, appeal, cite, cite_at, extend, list_names, list_path, open_office,
  path_of, retract, upload, verify, with_server, withdraw,
}

test "a case is seen by its owner and the staff, and nobody else" with scenarios {
  with_server(() => {
    office = open_office()
    case = office.new_case()
    for path in [case, "{case}/history"] {
      for client in [office.olga, office.ian, office.sue] {
        expect client.get(path).status() == 200
      }

      for client in [office.otto, administrator()] { expect client.get(path).status() == 404 }
    }
  })
}

test "another owner can't tell that Olga was cited" with scenarios {
  two_worlds.run(with_server, worlds => {
    office = open_office()
    expect cite(office.ian, "otto").status() == 201
    _ = worlds.secretly(
      owner: office.olga,
      outsiders: [office.otto, anonymous()],
      () => cite(office.ian, "olga"),
    )
    worlds.also_get(["/cases?limit=1", "/cases?show=open"])
  })
}

test "another owner can't tell how far Olga's case has come" with scenarios {
  set_time_limit(120s)
  status = each("open", "awaiting_reinspection", "certified", "appealed", "withdrawn")
  two_worlds.run(with_server, worlds => {
    (office, sam) = (open_office(), add_person("sam", "supervisor"))
    ottos = office.new_case("otto")
    expect extend(office.sue, ottos, 1).status() == 201
    expect appeal(office.otto, ottos).status() == 201
    expect retract(office.otto, ottos).status() == 201
    _ = worlds.secretly(owner: office.olga, outsiders: [office.otto, anonymous()], () => {
      cited = cite(office.ian, "olga")
      case = path_of(cited)
      expect extend(office.sue, case, 1).status() == 201
      if status != "open" { expect upload(office.olga, case).status() == 201 }
      if status == "certified" { expect verify(office.ian, case).status() == 201 }
      if status == "appealed" { expect appeal(office.olga, case).status() == 201 }
      if status == "withdrawn" { expect withdraw(sam, case).status() == 201 }
      cited
    })

    // Otto is cited both before and after her, he appeals, and his cases fall overdue.
    expect appeal(office.otto, office.new_case("otto")).status() == 201
    wait(day * 60)
    for show in list_names {
      worlds.also_get(["/cases?show={show}&limit=1", "/cases?show={show}&limit=2"])
    }
  })
}

test "another owner can't tell that Olga was cited at their own address" with scenarios {
  is_withdrawn = each(false, true)
  two_worlds.run(with_server, worlds => {
    (office, sam) = (open_office(), add_person("sam", "supervisor"))
    _ = office.case_at("9 Oak Ave", "otto")
    _ = worlds.secretly(owner: office.olga, outsiders: [office.otto, anonymous()], () => {
      cited = cite_at(office.ian, "olga", "9 oak ave")
      case = path_of(cited)
      expect extend(office.sue, case, 1).status() == 201
      if is_withdrawn { expect withdraw(sam, case).status() == 201 }
      cited
    })

    _ = office.case_at("9 Oak Ave", "otto")
    for show in list_names {
      path = list_path(show, "9 Oak Ave")
      worlds.also_get(["{path}&limit=1", "{path}&limit=2"])
    }
  })
}
