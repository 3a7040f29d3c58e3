// The office's table of severities.
import server/scenarios { anonymous, start }
import ./helpers {
  add_person, administrator, cite, open_office, set_appeal_days, terms, with_server,
  with_stopped_server,
}

test "only the administrator sets a severity" with scenarios {
  with_server(() => {
    guesser = anonymous().with_header("authorization", "Bearer [REDACTED]")
    expect anonymous().put("/severities/minor", terms(90, 60)).status() == 401
    expect guesser.put("/severities/minor", terms(90, 60)).status() == 401
    for role in ["inspector", "supervisor", "owner"] {
      expect add_person(role, role).put("/severities/minor", terms(90, 60)).status() == 403
    }

    expect administrator().put("/severities/minor", terms(90, 60)).body
      == `{"name":"minor","correction_days":90,"extension_cap_days":60,"appeal_days":30}`
  })
}

test "a severity's days are from none to ten years" with scenarios {
  with_server(() => {
    for (days, status) in [(-1, 400), (0, 200), (3_650, 200), (3_651, 400)] {
      expect administrator().put("/severities/minor", terms(days, 5)).status() == status
      expect administrator().put("/severities/minor", terms(5, days)).status() == status
    }
  })
}

test "a severity's appeal days are from none to ten years" with scenarios {
  with_server(() => {
    for days in [0, 3_650] { expect set_appeal_days(days).int_at("appeal_days") == days }
    for days in [-1, 3_651] { expect set_appeal_days(days).status() == 400 }
    expect administrator().get("/severities").int_at("severities.0.appeal_days") == 3_650
  })
}

test "appeal days that are left out stay as they were, and a new severity gets 30" with scenarios {
  with_stopped_server(() => {
    start(["TIME_ZONE=UTC"])
    (office, path) = (open_office(), "/severities/hazardous")
    expect set_appeal_days(60).status() == 200
    expect administrator().put(path, terms(30, 25)).int_at("appeal_days") == 60
    expect office.olga.get("/severities").json_at("severities")
      == `[{"name":"hazardous","correction_days":30,"extension_cap_days":25,"appeal_days":60}]`
    first = office.new_case()
    expect office.olga.get(first).text_at("appeal_by") == "2027-03-07"

    expect set_appeal_days(0).int_at("appeal_days") == 0
    expect administrator().put(path, terms(30, 25)).int_at("appeal_days") == 0
    with_null = `{"correction_days":30,"extension_cap_days":25,"appeal_days":null}`
    expect administrator().put(path, with_null).status() == 400

    expect administrator().delete(path).status() == 204
    expect administrator().put(path, terms(30, 25)).int_at("appeal_days") == 30
    expect cite(office.ian, "olga").text_at("appeal_by") == "2027-02-05"
    expect office.olga.get(first).text_at("appeal_by") == "2027-03-07"
  })
}

test "everyone reads the table, and only the administrator removes a row" with scenarios {
  with_server(() => {
    (sue, olga) = (add_person("sue", "supervisor"), add_person("olga", "owner"))
    expect olga.get("/severities").int_at("severities.size") == 0
    expect administrator().put("/severities/minor", terms(90, 60)).status() == 200
    expect olga.get("/severities").int_at("severities.0.extension_cap_days") == 60

    expect sue.delete("/severities/minor").status() == 403
    expect administrator().delete("/severities/minor").status() == 204
    expect administrator().delete("/severities/minor").status() == 404
    expect olga.get("/severities").int_at("severities.size") == 0
  })
}
