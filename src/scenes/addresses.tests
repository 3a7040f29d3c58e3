// Looking up a building by its address. src/address.tests has the tests of comparing two addresses.
import tasks
import server/scenarios { power_loss, start }
import ./helpers {
  add_person, administrator, appeal, citations, cite_at, expect_found, extend, fields_in,
  list_names, list_path, listed, look_up, Office, open_office, paths_in, terms, upload, verify,
  with_server, with_stopped_server, withdraw,
}

// ## Ways of typing an address

test "an address finds its cases however it's typed, and each shows it as it was cited"
    with scenarios {
  with_server(() => {
    office = open_office()
    spellings = ["1 Elm St", " 1  ELM st ", "1\telm\u{a0}St\n"]
    cases = spellings.map(typed => office.case_at(typed))
    for other in ["1 Elm", "1 Elm St.", "1 Elm Street", "1 Elm St\u{0}all", "1+Elm&St=%"] {
      case = office.case_at(other)
      expect listed(office.sue, "all", other) == [case]
    }

    for client in [office.ian, office.sue, office.olga] {
      page = client.get("/cases?address=1+elm+st")
      for i, typed in spellings {
        expect listed(client, "all", typed) == cases[..]
        expect look_up(client, typed).body == page.body
        expect page.text_at("cases.{i}.address") == typed
      }
    }
  })
}

test "a pasted address is found, whatever invisible characters came with it" with scenarios {
  with_server(() => {
    office = open_office()
    pasted = [
      "\u{200e}12 Ash Rd",
      "1\u{200b}2 Ash Rd",
      "12 A\u{ad}sh Rd",
      "\u{202a}12 \u{200e} ash rd\u{202c}",
    ]

    cases = List.filled_by(4, i => office.case_at(pasted[i], if i < 3 { "olga" } else { "otto" }))
    for typed in ["12 Ash Rd", pasted[0], pasted[1], pasted[2], pasted[3]] {
      page = look_up(office.sue, typed)
      expect_found(page, cases, 4)
      for i, cited in pasted { expect page.text_at("cases.{i}.address") == cited }
      expect_found(look_up(office.olga, typed), cases[..3], 3)
      expect_found(look_up(office.otto, typed), cases[3..], 1)
    }

    for typed in ["1 2 Ash Rd", "12\u{200b}Ash Rd", "\u{200e}"] {
      expect_found(look_up(office.sue, typed), [], 0)
    }

    expect look_up(office.sue, "\u{200b}").status() == 400
  })
}

test "an accent matches in either encoding, and isn't ignored" with scenarios {
  with_server(() => {
    office = open_office()
    cases = [office.case_at("3 Cafe\u{301} St"), office.case_at("3 Caf\u{e9} St")]
    for typed in ["3 Cafe\u{301} St", "3 Caf\u{e9} St", "3 CAFE\u{301} ST", "3 CAF\u{c9} ST"] {
      expect_found(look_up(office.sue, typed), cases, 2)
    }

    _ = office.case_at("4 \u{d8}st Rd")
    for typed in ["3 Cafe St", "4 \u{f8}st Rd"] { expect_found(look_up(office.sue, typed), [], 0) }
  })
}

test "an address that's blank, or over 300 characters as it's sent, gets 400" with scenarios {
  with_server(() => {
    office = open_office()
    longest = "é".repeat(300)
    for typed in [
      "",
      " ",
      "\t\n",
      "\u{a0}\u{200b}",
      "{longest}é",
      "{longest} ",
      " ".repeat(300) + "a",
    ] {
      expect look_up(office.sue, typed).status() == 400
    }

    for query in ["address", "address=%ff"] {
      expect office.sue.get("/cases?{query}").status() == 400
    }

    cases = List.filled_by(3, _ => office.case_at(longest))
    expect listed(office.sue, "all", longest) == cases
  })
}

// ## Counts

test "an owner finds and counts only their own cases at an address" with scenarios {
  with_server(() => {
    office = open_office()
    (olgas, ottos) = (office.case_at("9 Oak Ave"), office.case_at("9 oak ave", "otto"))
    expect listed(office.sue, "all", "9 Oak Ave") == [olgas, ottos]
    expect listed(office.olga, "all", "9 Oak Ave") == [olgas]
    expect listed(office.otto, "all", "9 Oak Ave") == [ottos]
    expect listed(administrator(), "all", "9 Oak Ave").is_empty()

    clients = [office.ian, office.sue, office.olga, office.otto, administrator()]
    expect clients.map(client => citations(client, "9 Oak Ave")) == [2, 2, 1, 1, 0]
    expect withdraw(office.sue, olgas).status() == 201
    expect clients.map(client => citations(client, "9 Oak Ave")) == [1, 1, 0, 1, 0]
  })
}

test "every case but a withdrawn one is counted, whatever the list and the page" with scenarios {
  with_server(() => {
    office = open_office()
    [_, waiting, certified, appealed, withdrawn] =
      List.filled_by(5, _ => office.case_at("1 Elm St")) else panic("there are five")
    for case in [waiting, certified] { expect upload(office.olga, case).status() == 201 }
    expect verify(office.sue, certified).status() == 201
    expect appeal(office.olga, appealed).status() == 201
    first = look_up(office.olga, "1 Elm St", "limit=1")
    expect first.int_at("citations_at_address") == 5

    expect withdraw(office.sue, withdrawn).status() == 201
    for show in list_names {
      for page in ["limit=1", "from={first.text_at("next")}"] {
        expect look_up(office.olga, "1 Elm St", "show={show}&{page}").int_at("citations_at_address")
          == 4
      }
    }
  })
}

test "only a list with an address has a count, even if it was never cited" with scenarios {
  with_server(() => {
    office = open_office()
    expect office.sue.get("/cases").body == `{"cases":[],"next":null}`
    expect look_up(office.sue, "1 Elm St").body
      == `{"cases":[],"next":null,"citations_at_address":0}`
  })
}

test "a count agrees with its list while others cite and withdraw there" with scenarios {
  with_server(() => {
    office = open_office()
    case = office.case_at("1 Elm St")
    replies = simulate(only: [], () => tasks.map_index(4, i => match i {
      0 => cite_at(office.ian, "olga", "1 ELM ST")
      1 => cite_at(office.ian, "otto", "1 elm st")
      2 => withdraw(office.sue, case)
      else => look_up(office.sue, "1 Elm St")
    }))

    statuses = fields_in(replies[3], "status")
    expect replies[3].int_at("citations_at_address") == statuses.count(it => it != "withdrawn")
    expect citations(office.sue, "1 Elm St") == 2
  })
}

// ## Pages

test "a cursor is for one address, however that's typed" with scenarios {
  with_server(() => {
    office = open_office()
    addresses: List<Str?> = [none, "1 Elm St", "1 Elm St.", "1 Elm", "."]
    for _ in 0..2 {
      for typed in addresses { _ = office.case_at(typed else continue) }
    }

    for source in addresses {
      from = office.olga.get("{list_path("all", source)}&limit=1").text_at("next")
      for typed in addresses {
        cases = listed(office.olga, "all", typed)
        path = if typed is some(text) {
          list_path("all", " {text.upper_ascii()}")
        } else {
          "/cases?show=all"
        }

        expect paths_in(office.olga.get("{path}&from={from}"))
          == if typed == source { cases[1..] } else { cases[..] }
      }
    }
  })
}

test "extensions between an address's pages move none of its cases, and bring in no others"
    with scenarios {
  with_server(() => {
    office = open_office()
    here = List.filled_by(3, _ => office.case_at("1 Elm St"))
    (ottos, elsewhere) = (office.case_at("1 Elm St", "otto"), office.case_at("2 Elm St"))
    expect extend(office.sue, here[2], 1).status() == 201
    from = look_up(office.olga, "1 Elm St", "limit=1").text_at("next")
    for case in [here[0], here[1], here[1], ottos, elsewhere] {
      expect extend(office.sue, case, 5).status() == 201
    }

    expect paths_in(look_up(office.olga, "1 Elm St", "from={from}")) == here[1..]
    expect listed(office.olga, "all", "1 Elm St") == [here[2], here[0], here[1]]
  })
}

test "the longest address is read in pages, though it's three times as long when decomposed"
    with scenarios {
  longest = each("\u{ac01}", "\u{1d160}").repeat(300)
  with_server(() => {
    office = open_office()
    cases = List.filled_by(2, _ => office.case_at(longest))
    first = look_up(office.sue, longest, "limit=1")
    expect paths_in(first) == cases[..1]
    expect_found(
      look_up(office.sue, longest, "limit=1&from={first.text_at("next")}"),
      cases[1..],
      2,
    )
  })
}

// ## A day of looking up addresses
//
// These are the office's own examples, which follow one another on one server.

test "a building's record is looked up as it's cited, repaired, appealed and extended"
    with scenarios {
  with_stopped_server(() => {
    start(["TIME_ZONE=UTC"])
    (office, sam) = (open_office(), add_person("sam", "supervisor"))
    Office { ian, sue, olga, otto } = office
    for (name, days) in [("serious", 40), ("minor", 90)] {
      expect administrator().put("/severities/{name}", terms(days, 20)).status() == 200
    }

    a = office.case_at("1 Elm St", "olga", "minor")
    (b, c) = (office.case_at(" 1  ELM st "), office.case_at("1 Elm Street"))
    for client in [sue, olga] {
      for query in ["1%20elm%20st", "1%09Elm%20St%20"] {
        page = client.get("/cases?address={query}")
        expect_found(page, [b, a], 2)
        expect page.text_at("cases.0.address") == " 1  ELM st "
      }

      expect_found(look_up(client, "1 Elm Street"), [c], 1)
      for typed in ["1 Elm", "1 Elm St."] { expect_found(look_up(client, typed), [], 0) }
    }

    for query in ["", "%20", "a".repeat(301)] {
      expect sue.get("/cases?address={query}").status() == 400
    }

    expect_found(look_up(sue, "a".repeat(300)), [], 0)
    everything = sue.get("/cases")
    expect paths_in(everything) == [b, c, a] and not everything.contains("citations_at_address")

    expect upload(olga, b).status() == 201 and verify(ian, b).status() == 201
    expect_found(look_up(sue, "1 Elm St", "show=open"), [a], 2)
    expect_found(look_up(sue, "1 Elm St", "show=certified"), [b], 2)
    expect_found(look_up(sue, "1 Elm St", "show=overdue"), [], 2)

    d = office.case_at("1 ELM ST", "olga", "serious")
    expect appeal(olga, d).status() == 201
    expect_found(look_up(olga, "1 Elm St", "show=all"), [b, d, a], 3)
    expect_found(look_up(olga, "1 Elm St", "show=appealed"), [d], 3)
    expect withdraw(sam, d).status() == 201
    expect_found(look_up(olga, "1 Elm St", "show=all"), [b, d, a], 2)
    expect_found(look_up(olga, "1 Elm St", "show=withdrawn"), [d], 2)

    (e, f) = (office.case_at("9 Oak Ave"), office.case_at("9 oak ave", "otto", "serious"))
    first = look_up(sue, "9 Oak Ave", "limit=1")
    expect paths_in(first) == [e] and first.int_at("citations_at_address") == 2
    expect extend(ian, e, 15).text_at("deadline") == "2027-02-20"
    expect otto.get(f).text_at("deadline") == "2027-02-15"
    from = "from={first.text_at("next")}"
    expect_found(look_up(sue, "9 OAK AVE", from), [f], 2)
    expect_found(look_up(sue, "1 Elm St", from), [b, d, a], 2)

    power_loss()
    start(["TIME_ZONE=UTC"])
    expect_found(look_up(sue, "9 Oak Ave"), [f, e], 2)
    expect_found(look_up(sue, "9 Oak Ave", from), [f], 2)
  })
}
