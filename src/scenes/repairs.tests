// Uploading a repair, and rejecting it.
import server/scenarios { day, wait }
import ./helpers { administrator, expect_error, open_office, reject, upload, with_server }

test "an upload neither closes a case nor stops its clock" with scenarios {
  with_server(() => {
    office = open_office()
    case = office.new_case()
    expect upload(office.olga, case).status() == 201
    expect office.ian.get("{case}/history").text_at("history.1.account")
      == "I had the bolts replaced."

    wait(day * 31)
    shown = office.olga.get(case)
    expect shown.text_at("status") == "awaiting_reinspection"
    expect shown.text_at("deadline") == "2027-03-31" and shown.json_at("is_overdue") == "true"
  })
}

test "only the case's owner uploads, and only an account" with scenarios {
  with_server(() => {
    office = open_office()
    case = office.new_case()
    expect upload(office.otto, case).status() == 404
    for other in [office.ian, office.sue, administrator()] {
      expect upload(other, case).status() == 403
    }

    for body in [`{"account":" "}`, `{"account":"Done.","deadline":"2030-01-01"}`] {
      expect office.olga.post("{case}/repairs", body).status() == 400
    }

    expect office.olga.get(case).int_at("repair_count") == 0
  })
}

test "a rejection reopens the case for another repair, on the same deadline" with scenarios {
  with_server(() => {
    office = open_office()
    case = office.new_case()
    expect_error(reject(office.ian, case), 409, "repair_not_pending")
    expect upload(office.olga, case).int_at("repair_count") == 1
    expect_error(upload(office.olga, case), 409, "repair_pending")
    expect reject(office.olga, case).status() == 403

    rejected = reject(office.sue, case)
    expect rejected.text_at("status") == "open" and rejected.text_at("deadline") == "2027-03-31"
    expect office.olga.get("{case}/history").text_at("history.2.findings")
      == "One bolt is still loose."

    // A second verdict on the first repair doesn't land on the new one.
    expect upload(office.olga, case).int_at("repair_count") == 2
    expect_error(reject(office.ian, case, 1), 409, "repair_not_pending")
    expect reject(office.ian, case, 2).status() == 201
  })
}
