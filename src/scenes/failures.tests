// Crashes, lost replies and retries.
import tasks
import server/scenarios { as_user, power_loss, start }
import ./helpers {
  administrator, appeal, cite_at, events_of, expect_error, extend, listed, new_person, open_office,
  path_of, revoke, upload, verify, with_server, with_server_at, withdraw,
}

test "whatever fails, an acknowledged extension is kept and a retry doesn't grant it twice"
    with scenarios {
  with_server(() => {
    office = open_office()
    case = office.new_case()
    clients = [0, 1].map(i => office.sue.with_header("idempotency-key", "key-{i}"))
    replies = simulate(() => tasks.map_index(2, i => extend(clients[i], case, 5)))

    granted = office.olga.get(case).int_at("extensions.size")
    expect granted >= replies.count(reply => reply.end is :status(201))
    expect office.olga.get("{case}/history").int_at("history.size") == 1 + granted

    for client in clients { expect extend(client, case, 5).status() == 201 }
    expect office.olga.get(case).text_at("deadline") == "2027-04-10"
  })
}

test "whatever fails, an acknowledged appeal or withdrawal is kept, and a retry gets its answer"
    with scenarios {
  set_time_limit(120s)
  with_server(() => {
    office = open_office()
    case = office.new_case()
    (olga, sue) = (
      office.olga.with_header("idempotency-key", "a"),
      office.sue.with_header("idempotency-key", "w"),
    )
    (appealed, withdrawn) = simulate(() => (appeal(olga, case), withdraw(sue, case)))

    saved = events_of(office.olga, case)
    if appealed.end is :status(201) { expect saved.has("appealed") }
    if withdrawn.end is :status(201) { expect saved.has("withdrawn") }

    expect withdraw(sue, case).status() == 201
    if saved.has("appealed") {
      expect appeal(olga, case).status() == 201
      expect events_of(office.olga, case) == ["cited", "appealed", "withdrawn"]
      expect office.olga.get(case).text_at("appeal") == "granted"
    } else {
      expect_error(appeal(olga, case), 409, "already_withdrawn")
      expect events_of(office.olga, case) == ["cited", "withdrawn"]
    }
  })
}

test "extensions, certificates and revocations outlast a power failure" with scenarios {
  with_server(() => {
    office = open_office()
    (extended, certified) = (office.new_case(), office.new_case())
    expect extend(office.sue, extended, 20).status() == 201
    for case in [extended, certified] { expect upload(office.olga, case).status() == 201 }
    expect verify(office.sue, certified).status() == 201
    revoke("otto")
    certificate = office.olga.get("{certified}/certificate").body

    power_loss()
    start([])
    expect office.olga.get("{certified}/certificate").body == certificate
    expect_error(extend(office.ian, extended, 1), 409, "past_cap")
    expect_error(verify(office.sue, extended), 403, "not_independent")
    expect listed(office.olga, "certified") == [certified]
    expect office.otto.get("/me").status() == 401
  })
}

test "a retry gets the first reply, unless that had a token or the request differs" with scenarios {
  with_server_at("2027-01-06T12:00:00Z", () => {
    office = open_office()
    adder = administrator().with_header("idempotency-key", "add-ivy")
    added = adder.post("/people", new_person("ivy", "inspector"))
    expect added.status() == 201
    repeated = adder.post("/people", new_person("ivy", "inspector"))
    expect_error(repeated, 409, "already_done")
    expect not repeated.contains(`"token"`) and not repeated.contains(added.text_at("token"))
    expect as_user("ivy").with_login(added).get("/me").text_at("id") == "ivy"

    ian = office.ian.with_header("idempotency-key", "cite-olga")
    (cited, retried) = (cite_at(ian, "olga", "1 Elm St"), cite_at(ian, "olga", "1 Elm St"))
    expect cited.status() == 201 and retried.status() == 201 and retried.body == cited.body
    expect_error(cite_at(ian, "olga", "2 Elm St"), 409, "key_reused")
    expect listed(office.sue, "all") == [path_of(cited)]
  })
}
