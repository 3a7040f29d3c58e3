// The office's time zone, and where its days begin and end.
import server/scenarios { day, hour, wait }
import ./helpers {
  administrator, appeal, cite, dates_of, expect_error, extend, listed, moment, open_office, path_of,
  reject, run_in, terms, upload, verify, wait_until, with_server_in, with_stopped_server,
}

test "days begin and end in the office's time zone" with scenarios {
  with_server_in("Pacific/Honolulu", () => {
    office = open_office()
    case = office.new_case()  // It's just after 23:00 there, on 02-28.
    expect office.olga.get(case).text_at("deadline") == "2027-03-30"
    wait(day * 30)
    expect office.olga.get(case).json_at("is_overdue") == "false"
    wait(hour)
    expect office.olga.get(case).json_at("is_overdue") == "true"
  })
}

// In each zone, a case that's cited as the scene starts is due on 03-31, which ends at this time.
// New York's clocks go forward in between.
const zones = [
  ("America/New_York", "2027-04-01T04:00:00Z"),
  ("Asia/Kolkata", "2027-03-31T18:30:00Z"),
  ("Pacific/Kiritimati", "2027-03-31T10:00:00Z"),
]

test "every reply changes its date at the office's midnight" with scenarios {
  (zone, midnight) = each(zones)
  is_late = each(false, true)
  with_server_in(zone, () => {
    office = open_office()
    expect administrator().put("/severities/minor", terms(29, 1)).status() == 200
    case = office.new_case()
    extended = path_of(cite(office.ian, "otto", "minor"))
    day_ends = moment(midnight)
    wait((if is_late { day_ends } else { day_ends - 1m }) - Clock.now())
    (today, days_overdue) = if is_late { ("2027-04-01", 1) } else { ("2027-03-31", 0) }

    expect cite(office.ian, "otto").text_at("cited_on") == today
    replies = [
      extend(office.sue, extended, 1),
      office.olga.get(case),
      upload(office.olga, case),
      reject(office.sue, case),
      upload(office.olga, case),
    ]

    for reply in replies { expect reply.int_at("days_overdue") == days_overdue }
    expect office.olga.get("/cases").int_at("cases.0.days_overdue") == days_overdue
    expect listed(office.olga, "overdue") == if is_late { [case] } else { [] }
    expect listed(office.sue, "overdue") == if is_late { [case, extended] } else { [] }

    expect verify(office.sue, case, 2).status() == 201
    expect office.olga.get("{case}/certificate").text_at("issued_on") == today
  })
}

test "the time to appeal ends at the office's midnight" with scenarios {
  (zone, midnight) = each(zones)
  with_server_in(zone, () => {
    office = open_office()
    (in_time, too_late) = (office.new_case(), office.new_case())
    wait(moment(midnight) - 1m - Clock.now())
    expect appeal(office.olga, in_time).text_at("appeal_by") == "2027-03-31"
    wait_until(midnight)
    expect_error(appeal(office.olga, too_late), 409, "appeal_too_late")
  })
}

test "a new time zone dates what comes after it, and nothing that's on record" with scenarios {
  with_stopped_server(() => {
    (office, cited) = run_in("UTC", () => {
      opened = open_office()
      (opened, cite(opened.ian, "olga"))
    })

    expect dates_of(cited) == ("2027-01-06", "2027-02-05")

    case = path_of(cited)
    certified = run_in("America/Los_Angeles", () => {
      expect dates_of(office.olga.get(case)) == ("2027-01-06", "2027-02-05")
      later = office.new_case()
      expect dates_of(office.olga.get(later)) == ("2027-01-05", "2027-02-04")
      expect upload(office.olga, later).status() == 201
      expect verify(office.sue, later, 1).status() == 201
      later
    })

    run_in("UTC", () => {
      expect office.olga.get("{certified}/certificate").text_at("issued_on") == "2027-01-05"
    })
  })
}
