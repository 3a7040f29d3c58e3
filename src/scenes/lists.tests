// Lists of cases, and their pages. The scenes on one building's lists are in addresses.tests.
import json
import server/scenarios { day, send_sigterm, start, wait }
import ./helpers {
  add_person, administrator, extend, fields_in, list_path, listed, Office, open_office, paths_in,
  upload, verify, wait_until, with_server, with_server_at, withdraw,
}

test "an owner lists their own cases and staff list all, earliest deadline first" with scenarios {
  with_server(() => {
    office = open_office()
    (last, first) = (office.new_case(), office.new_case())
    ottos = office.new_case("otto")
    expect extend(office.sue, last, 2).status() == 201
    expect extend(office.sue, ottos, 1).status() == 201

    for staff in [office.ian, office.sue] { expect listed(staff, "all") == [first, ottos, last] }
    expect listed(office.olga, "all") == [first, last]
    expect listed(office.otto, "all") == [ottos]
    expect listed(add_person("olg", "owner"), "all").is_empty()
    expect listed(administrator(), "all").is_empty()

    // A cursor from the staff's list doesn't lead an owner into it.
    cursor = office.sue.get("/cases?limit=1").text_at("next")
    expect not office.otto.get("/cases?from={cursor}").contains("olga")
    expect office.sue.get("/cases?show=late").status() == 400
  })
}

test "a case is listed as overdue from the day after its deadline until it's certified"
    with scenarios {
  with_server(() => {
    office = open_office()
    (untouched, waiting, certified) = (office.new_case(), office.new_case(), office.new_case())
    expect extend(office.sue, waiting, 1).status() == 201
    for case in [waiting, certified] { expect upload(office.olga, case).status() == 201 }
    expect verify(office.ian, certified).status() == 201
    for client in [office.sue, office.olga] {
      expect listed(client, "open") == [untouched]
      expect listed(client, "awaiting_reinspection") == [waiting]
      expect listed(client, "certified") == [certified]
      expect listed(client, "all") == [untouched, certified, waiting]
      expect client.get("/cases").body == client.get("/cases?show=all").body
    }

    wait(day * 30)
    expect listed(office.sue, "overdue").is_empty()
    wait(day)
    expect listed(office.sue, "overdue") == [untouched]
    wait(day)
    for client in [office.sue, office.olga] {
      expect listed(client, "overdue") == [untouched, waiting]
    }

    expect listed(office.otto, "overdue").is_empty()
    expect [untouched, waiting, certified].map(case => office.olga.get(case).int_at("days_overdue"))
      == [2, 1, 0]
  })
}

test "staff who extend each case as they page through a list extend it once" with scenarios {
  with_server(() => {
    office = open_office()
    cases = List.filled_by(3, _ => office.new_case())
    var extended = List<Text>(), from = ""
    for _ in cases {
      page = office.sue.get("/cases?show=open&limit=2&from={from}")
      for case in paths_in(page) {
        expect extend(office.sue, case, 5).status() == 201
        extended.push(case)
      }

      if page.json_at("next") == "null" { break }
      from = page.text_at("next")
    }

    expect extended == cases
    for case in cases {
      expect office.olga.get(case).int_at("extension_days_left") == 15
    }
  })
}

test "a case keeps its place through extensions, its closing and a restart" with scenarios {
  is_owner = each(false, true)
  typed: Str? = each(none, some("1 Elm St"))
  with_server_at("2027-01-06T12:00:00Z", () => {
    office = open_office()
    Office { ian, sue, olga, otto: _ } = office
    (reader, path) = (if is_owner { olga } else { sue }, list_path("all", typed))
    [a, b, c, d] = List.filled_by(4, _ => office.case_at("1 Elm St")) else panic("there are four")
    expect extend(sue, b, 3).status() == 201
    first = reader.get("{path}&limit=1")
    expect paths_in(first) == [a]

    for (case, days) in [(a, 10), (c, 2), (c, 5)] { expect extend(sue, case, days).status() == 201 }
    expect upload(olga, c).status() == 201 and verify(ian, c).status() == 201
    expect withdraw(sue, d).status() == 201
    send_sigterm()
    start([])

    rest = reader.get("{path}&from={first.text_at("next")}")
    expect paths_in(rest) == [c, d, b] and rest.json_at("next") == "null"
    expect fields_in(rest, "status") == ["certified", "withdrawn", "open"]
    expect fields_in(rest, "deadline") == ["2027-02-12", "2027-02-05", "2027-02-08"]
    expect paths_in(reader.get(path)) == [d, b, c, a]
  })
}

test "an overdue case that's extended keeps its place, unless it's no longer overdue"
    with scenarios {
  typed: Str? = each(none, some("1 Elm St"))
  with_server_at("2027-01-06T12:00:00Z", () => {
    office = open_office()
    (sue, path) = (office.sue, list_path("overdue", typed))
    [a, b, c, d] = List.filled_by(4, _ => office.case_at("1 Elm St")) else panic("there are four")
    wait_until("2027-02-08T12:00:00Z")
    first = sue.get("{path}&limit=1")
    expect paths_in(first) == [a]

    for (case, days) in [(a, 1), (b, 2), (d, 3)] { expect extend(sue, case, days).status() == 201 }
    rest = sue.get("{path}&limit=2&from={first.text_at("next")}")
    expect paths_in(rest) == [b, c] and rest.json_at("next") == "null"
    expect rest.int_at("cases.0.days_overdue") == 1 and rest.int_at("cases.1.days_overdue") == 3

    afresh = sue.get(path)
    expect paths_in(afresh) == [c, a, b]
    if typed is not none {
      for page in [first, rest, afresh] { expect page.int_at("citations_at_address") == 4 }
    }
  })
}

test "a cursor that's damaged, or from another list, gets the first page" with scenarios {
  with_server(() => {
    office = open_office()
    for _ in 0..2 { _ = office.new_case() }
    own = office.olga.get("/cases?limit=1").text_at("next")
    others = [office.sue.get("/cases?limit=1"), office.olga.get("/cases?show=open&limit=1")]
    damaged = [own.first_bytes(12), "{own}.1", own.replace("-03-", "-13-"), "...."]
    for from in others.map(page => page.text_at("next")) + damaged {
      expect office.olga.get("/cases?from={from}").body == office.olga.get("/cases").body
    }
  })
}

test "a page of long cases ends early, and the next has the rest" with scenarios {
  with_server(() => {
    office = open_office()
    citation = json.object()
      .put("owner_id", "olga")
      .put("address", "1 Elm Street")
      .put("description", "\u{1}".repeat(10_000))  // Each takes six bytes of JSON.
      .put("severity", "hazardous")
      .finish()
    for _ in 0..40 { expect office.ian.post("/cases", citation).status() == 201 }

    first = office.olga.get("/cases")
    second = office.olga.get("/cases?from={first.text_at("next")}")
    expect first.int_at("cases.size") == 34 and second.int_at("cases.size") == 6
    expect second.json_at("next") == "null"
  })
}
