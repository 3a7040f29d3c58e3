// Appealing a citation, and how an appeal ends.
import tasks
import server/scenarios { day, power_loss, start, TestClient, wait }
import ./helpers {
  add_person, administrator, appeal, cite, deny, events_of, expect_error, expect_step, extend,
  list_names, listed, lists_with, Office, open_office, path_of, promote, reject, retract,
  set_appeal_days, terms, upload, verify, wait_until, with_server, with_stopped_server, withdraw,
}

test "neither an extension nor a later table moves the last day to appeal" with scenarios {
  with_server(() => {
    office = open_office()
    expect set_appeal_days(10).status() == 200
    case = office.new_case()
    expect set_appeal_days(0).status() == 200
    expect cite(office.ian, "olga").text_at("appeal_by") == "2027-03-01"
    expect extend(office.sue, case, 5).text_at("appeal_by") == "2027-03-11"
  })
}

test "only its owner appeals a case, and only once" with scenarios {
  with_server(() => {
    office = open_office()
    case = office.new_case()
    expect appeal(office.otto, case).status() == 404
    for other in [office.ian, office.sue, administrator()] {
      expect_error(appeal(other, case), 403, "not_allowed")
    }

    statuses = simulate(only: [], () => tasks.map_index(2, _ => appeal(office.olga, case).status()))
    expect statuses.sorted() == [201, 409]
    expect events_of(office.olga, case) == ["cited", "appealed"]
  })
}

test "a pending appeal holds up verification, and neither the clock nor any other step"
    with scenarios {
  with_server(() => {
    office = open_office()
    case = office.new_case()
    expect appeal(office.olga, case).text_at("appeal") == "pending"
    expect lists_with(office.olga, case) == ["all", "appealed", "open"]

    wait(day * 60)
    expect extend(office.ian, case, 1).status() == 201
    expect upload(office.olga, case).status() == 201
    expect reject(office.ian, case).status() == 201
    expect upload(office.olga, case).text_at("appeal") == "pending"
    expect_error(verify(office.sue, case, 2), 409, "appeal_pending")
    expect lists_with(office.sue, case) == ["all", "appealed", "awaiting_reinspection", "overdue"]

    expect withdraw(office.sue, case).text_at("appeal") == "granted"
    expect lists_with(office.sue, case) == ["all", "withdrawn"]
  })
}

test "only its owner retracts an appeal, and only a supervisor who didn't cite the case denies it"
    with scenarios {
  with_server(() => {
    office = open_office()
    (case, ivy) = (office.new_case(), add_person("ivy", "inspector"))
    expect appeal(office.olga, case).status() == 201
    expect retract(office.otto, case).status() == 404
    for other in [ivy, office.sue, administrator()] {
      expect_error(retract(other, case), 403, "not_allowed")
    }

    for other in [ivy, office.olga, office.otto, administrator()] {
      expect_error(deny(other, case), 403, "not_allowed")
    }

    promote("ian")
    expect_error(deny(office.ian, case), 403, "not_independent")
    expect extend(office.sue, case, 1).text_at("appeal") == "pending"
    expect deny(office.sue, case).status() == 201
  })
}

test "an appeal can end on any later day, and the case goes on without another" with scenarios {
  ending = each("retracted", "denied")
  with_server(() => {
    office = open_office()
    (to_certify, to_withdraw) = (office.new_case(), office.new_case())
    for case in [to_certify, to_withdraw] {
      expect appeal(office.olga, case).status() == 201
      expect upload(office.olga, case).status() == 201
    }

    // The first ends while there's still time to appeal, and the second long after.
    for case in [to_certify, to_withdraw] {
      before = office.olga.get(case).body
      ended = if ending == "retracted" {
        retract(office.olga, case)
      } else {
        deny(office.sue, case)
      }

      expect ended.status() == 201 and ended.body == before.replace("pending", ending)
      expect not listed(office.sue, "appealed").has(case)
      expect_error(appeal(office.olga, case), 409, "already_appealed")
      expect_error(retract(office.olga, case), 409, "appeal_not_pending")
      expect_error(deny(office.sue, case), 409, "appeal_not_pending")
      wait(day * 400)
    }

    expect verify(office.sue, to_certify).text_at("appeal") == ending
    expect withdraw(office.sue, to_withdraw).text_at("appeal") == ending
  })
}

test "of a retraction, a denial and a withdrawal at once, just one ends the appeal" with scenarios {
  with_server(() => {
    office = open_office()
    case = office.new_case()
    expect appeal(office.olga, case).status() == 201
    statuses = simulate(only: [], () => tasks.map_index(3, i => match i {
      0 => retract(office.olga, case).status()
      1 => deny(office.sue, case).status()
      else => withdraw(office.sue, case).status()
    }))

    expect statuses == match office.olga.get(case).text_at("appeal") {
      "retracted" => [201, 409, 201]
      "denied" => [409, 201, 201]
      "granted" => [409, 409, 201]
      else => panic("the appeal hasn't ended")
    }
  })
}

test "of an appeal and a verification at once, just one succeeds" with scenarios {
  with_server(() => {
    office = open_office()
    case = office.new_case()
    expect upload(office.olga, case).status() == 201
    statuses = simulate(only: [], () => tasks.map_index(2, i => {
      (if i == 0 { appeal(office.olga, case) } else { verify(office.sue, case) }).status()
    }))

    expect statuses.sorted() == [201, 409]
    expect (office.olga.get("{case}/certificate").status() == 200) == (statuses[1] == 201)
  })
}

// ## A month of appeals
//
// These are the office's own examples, which follow one another on one server.

fn Office.win_appeal(self, ivy: TestClient, sam: TestClient, case: Str) {
  expect @olga.post("{case}/appeal", `{"grounds":" "}`).status() == 400
  expect appeal(@otto, case).status() == 404
  expect_error(appeal(@ian, case), 403, "not_allowed")
  expect_step(appeal(@olga, case), "open", "pending")
  for client in [@olga, @sue] {
    expect lists_with(client, case) == ["all", "appealed", "open"]
  }

  for show in list_names { expect listed(@otto, show).is_empty() }
  expect_error(appeal(@olga, case), 409, "already_appealed")

  extended = extend(@sue, case, 5)
  expect_step(extended, "open", "pending", "2027-02-10")
  expect extended.text_at("appeal_by") == "2027-01-16"
  expect_error(withdraw(@sue, case), 403, "not_independent")
  expect_error(withdraw(ivy, case), 403, "not_allowed")
  expect_step(withdraw(sam, case), "withdrawn", "granted", "2027-02-10")
  expect events_of(@olga, case) == ["cited", "appealed", "extended", "withdrawn"]
  expect lists_with(@sue, case) == ["all", "withdrawn"]
  expect @olga.get("{case}/certificate").status() == 404
  for reply in [
    extend(@sue, case, 1),
    upload(@olga, case),
    retract(@olga, case),
    withdraw(@sue, case),
  ] {
    expect_error(reply, 409, "already_withdrawn")
  }
}

fn Office.lose_appeal(self, sam: TestClient, case: Str) {
  expect_step(appeal(@olga, case), "open", "pending")
  expect upload(@olga, case).status() == 201
  expect extend(@sue, case, 5).status() == 201
  expect_error(verify(@ian, case), 409, "appeal_pending")
  expect_step(deny(@sue, case), "awaiting_reinspection", "denied", "2027-02-10")
  expect_error(deny(@sue, case), 409, "appeal_not_pending")
  expect_error(appeal(@olga, case), 409, "already_appealed")
  expect_step(verify(@ian, case), "certified", "denied", "2027-02-10")
  expect_error(withdraw(sam, case), 409, "already_certified")
}

fn Office.give_up_appeal(self, sam: TestClient, case: Str) {
  expect_step(appeal(@olga, case), "open", "pending")
  promote("ian")
  expect_error(deny(@ian, case), 403, "not_independent")
  expect_error(withdraw(@ian, case), 403, "not_independent")
  expect_step(retract(@olga, case), "open", "retracted")
  expect_error(deny(sam, case), 409, "appeal_not_pending")
  expect_step(withdraw(sam, case), "withdrawn", "retracted")
}

test "appeals are won, lost, given up, made too late and decided late" with scenarios {
  with_stopped_server(() => {
    start(["TIME_ZONE=UTC"])
    (office, ivy, sam) =
      (open_office(), add_person("ivy", "inspector"), add_person("sam", "supervisor"))
    expect set_appeal_days(10).status() == 200
    [a, b, c, d, e] = List.filled_by(5, _ => {
      cited = cite(office.ian, "olga")
      expect_step(cited, "open", "none")
      expect cited.text_at("appeal_by") == "2027-01-16"
      path_of(cited)
    }) else panic("there are five")

    office.win_appeal(ivy, sam, a)
    office.lose_appeal(sam, b)
    office.give_up_appeal(sam, c)

    // A new table is for new cases.
    for days in [-1, 3_651] { expect set_appeal_days(days).status() == 400 }
    expect administrator().put("/severities/hazardous", terms(30, 20)).int_at("appeal_days") == 10
    expect set_appeal_days(0).int_at("appeal_days") == 0
    f = path_of(cite(ivy, "otto"))
    expect [d, e, f].map(case => office.sue.get(case).text_at("appeal_by"))
      == ["2027-01-16", "2027-01-16", "2027-01-06"]

    wait_until("2027-01-16T23:59:00Z")
    expect_step(appeal(office.olga, d), "open", "pending")
    wait_until("2027-01-17T00:00:00Z")
    expect_error(appeal(office.olga, e), 409, "appeal_too_late")
    expect events_of(office.olga, e) == ["cited"]

    wait_until("2027-02-07T12:00:00Z")
    expect upload(office.olga, d).int_at("days_overdue") == 2
    expect lists_with(office.sue, d) == ["all", "appealed", "awaiting_reinspection", "overdue"]
    withdrawn = withdraw(sam, d)
    expect_step(withdrawn, "withdrawn", "granted")
    expect withdrawn.json_at("is_overdue") == "false" and withdrawn.int_at("days_overdue") == 0
    expect_error(verify(ivy, d), 409, "already_withdrawn")
    expect_error(reject(ivy, d), 409, "already_withdrawn")

    power_loss()
    start(["TIME_ZONE=UTC"])
    expect listed(office.sue, "withdrawn") == [c, d, a]
    expect listed(office.sue, "overdue") == [e, f]
    expect listed(office.sue, "appealed").is_empty()
  })
}
