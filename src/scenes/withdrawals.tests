// Withdrawing a case, and the steps that any closed case refuses.
import tasks
import server/scenarios { day, wait }
import ./helpers {
  add_person, administrator, appeal, deny, events_of, expect_error, extend, lists_with, open_office,
  promote, reject, retract, upload, verify, with_server, withdraw,
}

test "a withdrawn case is closed without a certificate, and stays on record" with scenarios {
  has_repair = each(false, true)
  with_server(() => {
    office = open_office()
    case = office.new_case()
    if has_repair { expect upload(office.olga, case).status() == 201 }
    wait(day * 60)

    withdrawn = withdraw(office.sue, case)
    expect withdrawn.status() == 201 and withdrawn.text_at("status") == "withdrawn"
    expect withdrawn.json_at("is_overdue") == "false" and withdrawn.int_at("days_overdue") == 0
    for client in [office.olga, office.ian] {
      expect client.get(case).body == withdrawn.body
      expect client.get("{case}/certificate").status() == 404
      expect lists_with(client, case) == ["all", "withdrawn"]
      expect events_of(client, case)
        == if has_repair {
          ["cited", "repair_uploaded", "withdrawn"]
        } else {
          ["cited", "withdrawn"]
        }
    }

    expect lists_with(office.otto, case).is_empty()
  })
}

test "only a supervisor who neither cited nor extended a case withdraws it" with scenarios {
  with_server(() => {
    office = open_office()
    (case, ivy) = (office.new_case(), add_person("ivy", "inspector"))
    for other in [ivy, office.olga, office.otto, administrator()] {
      expect_error(withdraw(other, case), 403, "not_allowed")
    }

    for staff in [ivy, office.sue] { expect extend(staff, case, 1).status() == 201 }
    for id in ["ian", "ivy"] { promote(id) }
    for barred in [office.ian, ivy, office.sue] {
      expect_error(withdraw(barred, case), 403, "not_independent")
    }

    expect withdraw(add_person("sam", "supervisor"), case).status() == 201
  })
}

test "a closed case takes no more steps, and says so before any other refusal" with scenarios {
  ending = each("certified", "withdrawn")
  days_later = each(0, 60)
  with_server(() => {
    office = open_office()
    case = office.new_case()
    (ivy, sam) = (add_person("ivy", "inspector"), add_person("sam", "supervisor"))
    expect extend(office.sue, case, 19).status() == 201
    expect upload(office.olga, case).status() == 201
    closed = if ending == "certified" { verify(sam, case) } else { withdraw(sam, case) }
    promote("ian")
    wait(day * days_later)

    // Before it closed, the case would have accepted some of these, and refused the rest.
    replies = [
      extend(sam, case, 1),
      extend(sam, case, 2),
      upload(office.olga, case),
      reject(ivy, case),
      reject(sam, case, 2),
      verify(ivy, case),
      verify(office.sue, case),
      appeal(office.olga, case),
      retract(office.olga, case),
      deny(office.ian, case),
      withdraw(office.ian, case),
      withdraw(office.sue, case),
      withdraw(sam, case),
    ]

    for reply in replies { expect_error(reply, 409, "already_{ending}") }
    expect office.olga.get(case).body == closed.body
  })
}

test "of a withdrawal and an extension or a verification by one person at once, just one succeeds"
    with scenarios {
  is_extension = each(false, true)
  with_server(() => {
    office = open_office()
    case = office.new_case()
    expect upload(office.olga, case).status() == 201
    statuses = simulate(only: [], () => tasks.map_index(2, i => {
      if i == 0 { return withdraw(office.sue, case).status() }
      (if is_extension { extend(office.sue, case, 1) } else { verify(office.sue, case) }).status()
    }))

    expect statuses == [201, 409] or statuses == [if is_extension { 403 } else { 409 }, 201]
    expect (office.olga.get(case).text_at("status") == "withdrawn") == (statuses[0] == 201)
  })
}
