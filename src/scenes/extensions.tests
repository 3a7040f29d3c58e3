// Granting more time, up to the cap.
import tasks
import server/scenarios { day, wait }
import ./helpers { administrator, expect_error, extend, open_office, terms, with_server }

test "staff extend a case up to the cap that it was cited with" with scenarios {
  with_server(() => {
    office = open_office()
    case = office.new_case()
    expect administrator().put("/severities/hazardous", terms(30, 99)).status() == 200
    expect extend(office.ian, case, 15).text_at("deadline") == "2027-04-15"

    expect_error(extend(office.sue, case, 6), 409, "past_cap")
    expect office.olga.get(case).int_at("extension_days_left") == 5
    expect office.olga.get(case).text_at("latest_deadline") == "2027-04-20"

    granted = extend(office.sue, case, 5)
    expect granted.text_at("deadline") == "2027-04-20"
    expect granted.json_at("extensions")
      == `[{"granted_by":"ian","days":15},{"granted_by":"sue","days":5}]`
    expect office.olga.get("{case}/history").text_at("history.2.reason") == "Parts are late."
  })
}

test "only staff extend, and only by a day or more" with scenarios {
  with_server(() => {
    office = open_office()
    case = office.new_case()
    for other in [office.olga, administrator()] { expect extend(other, case, 1).status() == 403 }
    for days in [0, -1, Int.max_value()] { expect extend(office.sue, case, days).status() == 400 }
    expect office.olga.get(case).text_at("deadline") == "2027-03-31"
  })
}

test "a late extension counts from the deadline, and not from today" with scenarios {
  with_server(() => {
    office = open_office()
    case = office.new_case()
    wait(day * 40)  // to 04-10
    expect extend(office.sue, case, 9).json_at("is_overdue") == "true"
    expect extend(office.sue, case, 1).json_at("is_overdue") == "false"
  })
}

test "extensions that are asked for at once can't pass the cap together" with scenarios {
  with_server(() => {
    office = open_office()
    case = office.new_case()
    staff = [office.ian, office.sue, office.ian]
    statuses = simulate(only: [], () => tasks.map_index(3, i => extend(staff[i], case, 8).status()))
    expect statuses.sorted() == [201, 201, 409]
    expect office.olga.get(case).text_at("deadline") == "2027-04-16"
  })
}
