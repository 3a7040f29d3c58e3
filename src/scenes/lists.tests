// Lists of cases, and their pages. The scenes on one building's lists are in addresses.tests.
import json
import server/scenarios { day, wait }
import ./helpers {
  add_person, administrator, extend, listed, open_office, paths_in, upload, verify, with_server,
}

test "an owner lists their own cases and staff list all, earliest deadline first" with scenarios {
  with_server(() => {
    office = open_office()
    (last, first) = (office.new_case(), office.new_case())
    ottos = office.new_case("otto")
    expect extend(office.sue, last, 2).status() == 201
    expect extend(office.sue, ottos, 1).status() == 201

    for staff in [office.ian, office.sue] { expect listed(staff, "all") == [first, ottos, last] }
    expect listed(office.olga, "all") == [first, last]
    expect listed(office.otto, "all") == [ottos]
    expect listed(add_person("olg", "owner"), "all").is_empty()
    expect listed(administrator(), "all").is_empty()

    // A cursor from the staff's list doesn't lead an owner into it.
    cursor = office.sue.get("/cases?limit=1").text_at("next")
    expect not office.otto.get("/cases?from={cursor}").contains("olga")
    expect office.sue.get("/cases?show=late").status() == 400
  })
}

test "a case is listed as overdue from the day after its deadline until it's certified"
    with scenarios {
  with_server(() => {
    office = open_office()
    (untouched, waiting, certified) = (office.new_case(), office.new_case(), office.new_case())
    expect extend(office.sue, waiting, 1).status() == 201
    for case in [waiting, certified] { expect upload(office.olga, case).status() == 201 }
    expect verify(office.ian, certified).status() == 201
    for client in [office.sue, office.olga] {
      expect listed(client, "open") == [untouched]
      expect listed(client, "awaiting_reinspection") == [waiting]
      expect listed(client, "certified") == [certified]
      expect listed(client, "all") == [untouched, certified, waiting]
      expect client.get("/cases").body == client.get("/cases?show=all").body
    }

    wait(day * 30)
    expect listed(office.sue, "overdue").is_empty()
    wait(day)
    expect listed(office.sue, "overdue") == [untouched]
    wait(day)
    for client in [office.sue, office.olga] {
      expect listed(client, "overdue") == [untouched, waiting]
    }

    expect listed(office.otto, "overdue").is_empty()
    expect [untouched, waiting, certified].map(case => office.olga.get(case).int_at("days_overdue"))
      == [2, 1, 0]
  })
}

test "staff who extend each case as they page through a list extend it once" with scenarios {
  with_server(() => {
    office = open_office()
    cases = List.filled_by(3, _ => office.new_case())
    var extended = List<Text>(), from = ""
    for _ in cases {
      page = office.sue.get("/cases?show=open&limit=2&from={from}")
      for case in paths_in(page) {
        expect extend(office.sue, case, 5).status() == 201
        extended.push(case)
      }

      if page.json_at("next") == "null" { break }
      from = page.text_at("next")
    }

    expect extended == cases
    for case in cases {
      expect office.olga.get(case).int_at("extension_days_left") == 15
    }
  })
}

test "a cursor that's damaged, or from another list, gets the first page" with scenarios {
  with_server(() => {
    office = open_office()
    for _ in 0..2 { _ = office.new_case() }
    own = office.olga.get("/cases?limit=1").text_at("next")
    others = [office.sue.get("/cases?limit=1"), office.olga.get("/cases?show=open&limit=1")]
    damaged = [own.first_bytes(12), "{own}.1", own.replace("-03-", "-13-"), "...."]
    for from in others.map(page => page.text_at("next")) + damaged {
      expect office.olga.get("/cases?from={from}").body == office.olga.get("/cases").body
    }
  })
}

test "a page of long cases ends early, and the next has the rest" with scenarios {
  with_server(() => {
    office = open_office()
    citation = json.object()
      .put("owner_id", "olga")
      .put("address", "1 Elm Street")
      .put("description", "\u{1}".repeat(10_000))  // Each takes six bytes of JSON.
      .put("severity", "hazardous")
      .finish()
    for _ in 0..40 { expect office.ian.post("/cases", citation).status() == 201 }

    first = office.olga.get("/cases")
    second = office.olga.get("/cases?from={first.text_at("next")}")
    expect first.int_at("cases.size") == 34 and second.int_at("cases.size") == 6
    expect second.json_at("next") == "null"
  })
}
