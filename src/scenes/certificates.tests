// Verifying a repair, and the certificate that it earns.
import json
import tasks
import server/scenarios { day, move_clock, wait }
import ./helpers {
  add_person, administrator, appeal, deny, events_of, expect_error, extend, Office, open_office,
  promote, reject, run_in, set_appeal_days, upload, verify, wait_until, with_new_token, with_server,
  with_stopped_server, withdraw,
}

test "a verified repair earns a certificate, even if it's late" with scenarios {
  with_server(() => {
    office = open_office()
    case = office.new_case()
    expect_error(verify(office.ian, case), 409, "repair_not_pending")
    expect upload(office.olga, case).status() == 201
    for other in [office.olga, administrator()] { expect verify(other, case).status() == 403 }
    expect office.olga.get("{case}/certificate").status() == 404

    wait(day * 31)
    verified = verify(office.ian, case)
    expect verified.text_at("status") == "certified" and verified.json_at("is_overdue") == "false"

    certificate = office.olga.get("{case}/certificate")
    expect certificate.text_at("verified_by") == "ian"
    expect certificate.text_at("issued_on") == "2027-04-01"
    expect certificate.text_at("address") == "1 olga Street"
    expect office.olga.get("{case}/history").text_at("history.2.event") == "repair_verified"
    expect office.otto.get("{case}/certificate").status() == 404
  })
}

test "a certificate and its case say what's on record" with scenarios {
  with_server(() => {
    office = open_office()
    expect set_appeal_days(10).status() == 200
    case = office.eventful_case()
    id = case.trim_prefix("/cases/")
    wait(day * 60)

    certificate = json.object()
      .put("case_id", id)
      .put("owner_id", "olga")
      .put("address", "1 olga Street")
      .put("description", "The fire escape is loose.")
      .put("severity", "hazardous")
      .put("cited_on", "2027-03-01")
      .put("repair", 2)
      .put("verified_by", "sam")
      .put("issued_on", "2027-03-06")
      .finish()
    shown = json.object()
      .put("id", id)
      .put("owner_id", "olga")
      .put("address", "1 olga Street")
      .put("description", "The fire escape is loose.")
      .put("severity", "hazardous")
      .put("cited_by", "ian")
      .put("cited_on", "2027-03-01")
      .put("correction_days", 30)
      .put("extensions", json.parse(`[{"granted_by":"sue","days":7}]`).root().tree())
      .put("extension_days_left", 13)
      .put("deadline", "2027-04-07")
      .put("latest_deadline", "2027-04-20")
      .put("is_overdue", false)
      .put("days_overdue", 0)
      .put("status", "certified")
      .put("repair_count", 2)
      .put("appeal", "none")
      .put("appeal_by", "2027-03-11")
      .finish()
    for client in [office.olga, office.sue] {
      expect client.get("{case}/certificate").body == certificate
      expect client.get(case).body == shown
      expect client.get("/cases").json_at("cases.0") == shown
    }
  })
}

// ## Independence

test "nobody who granted any of a case's extensions verifies it, not even a supervisor"
    with scenarios {
  with_server(() => {
    office = open_office()
    (case, other_case, ivy) = (office.new_case(), office.new_case(), add_person("ivy", "inspector"))
    expect extend(office.sue, case, 1).status() == 201
    expect extend(ivy, other_case, 1).status() == 201
    expect upload(office.olga, case).status() == 201
    expect extend(office.ian, case, 1).status() == 201
    for extender in [office.sue, office.ian] {
      expect_error(verify(extender, case), 403, "not_independent")
    }

    // They may still reject, and a new repair doesn't clear them.
    expect reject(office.sue, case).status() == 201
    expect upload(office.olga, case).status() == 201
    expect_error(verify(office.sue, case, 2), 403, "not_independent")
    expect office.olga.get("{case}/certificate").status() == 404

    expect_error(verify(ivy, case, 1), 409, "repair_not_pending")
    expect verify(ivy, case, 2).status() == 201
    expect office.olga.get("{case}/certificate").int_at("repair") == 2
  })
}

test "a case that all the staff have extended waits for someone new" with scenarios {
  with_server(() => {
    office = open_office()
    case = office.new_case()
    expect upload(office.olga, case).status() == 201
    for staff in [office.ian, office.sue] { expect extend(staff, case, 1).status() == 201 }
    for other in [office.ian, office.sue, administrator()] {
      expect verify(other, case).status() == 403
    }

    expect verify(add_person("ivy", "inspector"), case).status() == 201
  })
}

test "a promotion and a new token don't make an extender independent" with scenarios {
  with_server(() => {
    office = open_office()
    case = office.new_case()
    expect extend(office.ian, case, 1).status() == 201
    expect upload(office.olga, case).status() == 201
    promote("ian")
    promoted = with_new_token("ian")
    expect_error(verify(promoted, case), 403, "not_independent")
  })
}

// ## Before the day of the citation

test "after a change of zone, a case isn't verified until the day that it was cited"
    with scenarios {
  with_stopped_server(() => {
    wait_until("2027-01-06T12:00:00Z")
    (office, a, b) = run_in("Pacific/Kiritimati", () => {
      opened = open_office()
      (opened, opened.new_case(), opened.new_case())
    })

    run_in("Pacific/Pago_Pago", () => {
      Office { ian, sue, olga, otto: _ } = office
      for case in [a, b] { expect olga.get(case).text_at("cited_on") == "2027-01-07" }
      expect extend(sue, a, 5).status() == 201 and upload(olga, a).status() == 201
      expect_error(verify(sue, a), 403, "not_independent")
      expect_error(verify(ian, a), 409, "before_citation")
      expect olga.get(a).text_at("status") == "awaiting_reinspection"
      expect olga.get("{a}/certificate").status() == 404 and events_of(olga, a).size == 3
      expect withdraw(sue, b).status() == 201

      wait_until("2027-01-07T10:59:00Z")
      expect_error(verify(ian, a), 409, "before_citation")
      wait_until("2027-01-07T11:00:00Z")
      expect verify(ian, a).status() == 201
      expect olga.get("{a}/certificate").text_at("issued_on") == "2027-01-07"
    })
  })
}

test "a clock that's put back holds up verification alone, and every other refusal comes first"
    with scenarios {
  with_server(() => {
    office = open_office()
    case = office.new_case()
    move_clock(-24h)
    expect_error(verify(office.ian, case), 409, "repair_not_pending")
    expect upload(office.olga, case).status() == 201 and appeal(office.olga, case).status() == 201
    expect_error(verify(office.olga, case), 403, "not_allowed")
    expect_error(verify(office.ian, case), 409, "appeal_pending")
    expect deny(office.sue, case).status() == 201
    expect_error(verify(office.ian, case), 409, "before_citation")
    expect reject(office.ian, case).status() == 201 and withdraw(office.sue, case).status() == 201
    expect_error(verify(office.ian, case), 409, "already_withdrawn")
  })
}

// ## Races

test "of an extension and a verification by one person at once, just one succeeds" with scenarios {
  with_server(() => {
    office = open_office()
    case = office.new_case()
    expect upload(office.olga, case).status() == 201
    statuses = simulate(only: [], () => tasks.map_index(2, i => {
      (if i == 0 { extend(office.sue, case, 1) } else { verify(office.sue, case) }).status()
    }))

    expect statuses == [201, 403] or statuses == [409, 201]
    expect (office.olga.get("{case}/certificate").status() == 200) == (statuses[1] == 201)
  })
}

test "of two verdicts at once, just one counts" with scenarios {
  with_server(() => {
    office = open_office()
    case = office.new_case()
    expect upload(office.olga, case).status() == 201
    statuses = simulate(only: [], () => tasks.map_index(2, i => {
      (if i == 0 { reject(office.ian, case) } else { verify(office.sue, case) }).status()
    }))

    expect statuses.sorted() == [201, 409]
    expect office.olga.get(case).text_at("status")
      == if statuses[0] == 201 { "open" } else { "certified" }
  })
}
