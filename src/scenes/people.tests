// People, their roles and their tokens.
import tasks
import server/scenarios { day, wait }
import ./helpers {
  add_person, administrator, cite_at, expect_error, extend, new_person, open_office, promote,
  revoke, set_role, upload, verify, with_new_token, with_server, with_server_at, withdraw,
}

test "a token signs in its person until it's replaced or revoked" with scenarios {
  with_server(() => {
    first = add_person("ian", "inspector")
    expect first.get("/me").body
      == `{"id":"ian","name":"Mx ian","role":"inspector","can_sign_in":true}`

    second = with_new_token("ian")
    expect first.get("/me").status() == 401
    expect second.get("/me").text_at("id") == "ian"

    revoke("ian")
    expect second.get("/me").status() == 401
    expect administrator().get("/people").json_at("people.0.can_sign_in") == "false"
    expect administrator().post("/people/nobody/token", "").status() == 404
  })
}

test "an id belongs to one person, and is never the administrator's" with scenarios {
  with_server(() => {
    _ = add_person("ian", "inspector")
    for (id, status) in [("ian", 409), ("Ian", 400), ("ADMIN_TOKEN", 400), ("", 400)] {
      expect administrator().post("/people", new_person(id, "owner")).status() == status
    }
  })
}

test "a supervisor can't make a second account, or take over another's" with scenarios {
  with_server(() => {
    (sue, _) = (add_person("sue", "supervisor"), add_person("ian", "inspector"))
    expect sue.post("/people", new_person("sue2", "inspector")).status() == 403
    expect sue.post("/people/ian/token", "").status() == 403
    expect sue.delete("/people/ian/token").status() == 403
    expect sue.put("/people/sue/role", `{"role":"inspector"}`).status() == 403
  })
}

test "a role changes only within the staff" with scenarios {
  with_server(() => {
    (ian, _) = (add_person("ian", "inspector"), add_person("olga", "owner"))
    promote("ian")
    expect ian.get("/me").text_at("role") == "supervisor"
    expect set_role("ian", "owner").status() == 409
    expect set_role("olga", "inspector").status() == 409
  })
}

test "a token doesn't expire, and a revoked person's id stays taken" with scenarios {
  with_server(() => {
    (ian, _) = (add_person("ian", "inspector"), add_person("sue", "supervisor"))
    revoke("sue")
    wait(day * 400)
    expect ian.get("/me").text_at("id") == "ian"
    expect_error(administrator().post("/people", new_person("sue", "supervisor")), 409, "id_taken")
  })
}

test "staff see the list of people, and owners don't" with scenarios {
  with_server(() => {
    (ian, olga) = (add_person("ian", "inspector"), add_person("olga", "owner"))
    first = ian.get("/people?limit=1")
    second = ian.get("/people?limit=1&from={first.text_at("next")}")
    expect first.text_at("people.0.id") == "ian" and second.text_at("people.0.id") == "olga"
    expect second.json_at("next") == "null"
    expect olga.get("/people").status() == 403
  })
}

test "a token that's revoked while its request is arriving saves nothing" with scenarios {
  // After a long wait, the server library drops the request before it reaches `check_caller`.
  (sending_time, refusal) = each((200ms, "token_revoked"), (10s, "unavailable"))
  with_server(() => {
    office = open_office()
    case = office.new_case()
    replies = tasks.map_index(2, i => {
      if i == 0 {
        return extend(office.sue.with_slow_body(sending_time), case, 1)
      }

      wait(sending_time / 4)
      administrator().delete("/people/sue/token")
    })

    expect replies[0].text_at("error") == refusal and replies[1].status() == 204
    expect office.olga.get(case).int_at("extensions.size") == 0
  })
}

test "someone who comes back in another role has its rights, and is still not independent"
    with scenarios {
  with_server_at("2027-01-06T12:00:00Z", () => {
    office = open_office()
    case = office.case_at("1 Elm St")
    expect extend(office.sue, case, 5).status() == 201
    expect upload(office.olga, case).status() == 201
    for _ in 0..2 { revoke("sue") }
    expect set_role("sue", "inspector").json_at("can_sign_in") == "false"

    sue = with_new_token("sue")
    expect office.sue.get("/me").status() == 401
    expect cite_at(sue, "olga", "1 Elm St").status() == 201
    expect_error(verify(sue, case), 403, "not_independent")
    expect_error(withdraw(sue, case), 403, "not_allowed")
  })
}

test "the administrator isn't one of the people" with scenarios {
  with_server(() => { expect administrator().get("/me").status() == 404 })
}
