// The limits on texts, names and pages.
import json
import server/scenarios { Reply }
import ./helpers {
  add_person, administrator, cite_at, new_person, open_office, path_of, reject, terms, upload,
  with_server, with_server_at,
}

// Expects `send` to refuse a blank text and one that's a character too long, and then to accept the
// longest. Its characters take two bytes each, so a limit that counted bytes would fail.
fn expect_text_limit(limit: Int, send: fn(Str) -> Reply) {
  for text in ["", " \n", "é".repeat(limit + 1)] { expect send(text).status() == 400 }
  expect send("é".repeat(limit)).status() == 201
}

test "no text may be blank or over its limit" with scenarios {
  with_server(() => {
    office = open_office()
    expect_text_limit(200, name => {
      person = json.object().put("id", "oona").put("name", name).put("role", "owner")
      administrator().post("/people", person.finish())
    })

    for (field, limit, other) in [
      ("address", 300, "description"),
      ("description", 10_000, "address"),
    ] {
      expect_text_limit(limit, text => {
        citation = json.object().put("owner_id", "olga").put("severity", "hazardous")
        office.ian.post("/cases", citation.put(field, text).put(other, "Some text").finish())
      })
    }

    case = office.new_case()
    expect_text_limit(10_000, reason => {
      office.sue.post(
        "{case}/extensions",
        json.object().put("days", 1).put("reason", reason).finish(),
      )
    })

    for (client, path, field) in [
      (office.olga, "repairs", "account"),
      (office.ian, "repairs/1/rejection", "findings"),
      (office.olga, "repairs", "account"),
      (office.ian, "repairs/2/verification", "findings"),
    ] {
      expect_text_limit(10_000, text => {
        client.post("{case}/{path}", json.object().put(field, text).finish())
      })
    }

    (mistaken, upheld) = (office.new_case(), office.new_case())
    for (client, path, field) in [
      (office.olga, "{mistaken}/appeal", "grounds"),
      (office.olga, "{mistaken}/appeal/retraction", "reason"),
      (office.sue, "{mistaken}/withdrawal", "reason"),
      (office.olga, "{upheld}/appeal", "grounds"),
      (office.sue, "{upheld}/appeal/denial", "reason"),
    ] {
      expect_text_limit(10_000, text => {
        client.post(path, json.object().put(field, text).finish())
      })
    }
  })
}

test "a text of invisible characters is accepted, unless they're white space" with scenarios {
  with_server(() => {
    office = open_office()
    path = "{office.new_case()}/extensions"
    for (escaped, status) in [(".", 201), (`\u200e`, 201), (`\u0000`, 201), (`\u00a0`, 400)] {
      expect office.sue.post(path, "\{\"days\":1,\"reason\":\"{escaped}\"}").status() == status
    }
  })
}

test "an id or a severity's name is up to 64 lower-case letters, digits, - or _" with scenarios {
  with_server(() => {
    for name in ["a".repeat(64), "az-09_"] {
      expect administrator().post("/people", new_person(name, "owner")).status() == 201
      expect administrator().put("/severities/{name}", terms(1, 1)).status() == 200
    }

    for name in ["a".repeat(65), "Minor", "a.b"] {
      expect administrator().post("/people", new_person(name, "owner")).status() == 400
      expect administrator().put("/severities/{name}", terms(1, 1)).status() == 404
    }
  })
}

test "a page has from 1 to 200 items" with scenarios {
  with_server(() => {
    office = open_office()
    for path in ["/cases", "{office.new_case()}/history", "/people"] {
      for (limit, status) in [(0, 400), (1, 200), (200, 200), (201, 400)] {
        expect office.sue.get("{path}?limit={limit}").status() == status
      }
    }
  })
}

test "a page has 50 items unless it's given a limit" with scenarios {
  with_server_at("2027-01-06T12:00:00Z", () => {
    expect administrator().put("/severities/hazardous", terms(30, 20)).status() == 200
    (ian, sue) = (add_person("ian", "inspector"), add_person("sue", "supervisor"))
    olga = add_person("olga", "owner")
    cases = List.filled_by(51, _ => path_of(cite_at(ian, "olga", "1 Elm St")))
    for repair in 1..=25 {
      expect upload(olga, cases[0]).status() == 201
      expect reject(ian, cases[0], repair).status() == 201
    }

    for number in 1..=48 { _ = add_person("owner-{number}", "owner") }
    for (path, items) in [
      ("/cases?", "cases"),
      ("/cases?address=1+Elm+St&", "cases"),
      ("{cases[0]}/history?", "history"),
      ("/people?", "people"),
    ] {
      first = sue.get(path)
      second = sue.get("{path}from={first.text_at("next")}")
      expect first.int_at("{items}.size") == 50 and second.int_at("{items}.size") == 1
      expect second.json_at("next") == "null"
    }
  })
}
