// A case's history.
import server/scenarios
import ./helpers { add_person, appeal, deny, extend, open_office, retract, with_server, withdraw }

test "a case's history begins with its citation" with scenarios {
  with_server(() => {
    office = open_office()
    (case, _) = (office.new_case(), office.new_case())
    history = office.olga.get("{case}/history")
    expect history.int_at("history.size") == 1
    expect history.text_at("history.0.event") == "cited"
    expect history.text_at("history.0.by") == "ian"
    expect history.text_at("history.0.deadline") == "2027-03-31"
    expect history.is_time_near("history.0.at", 0s)
  })
}

test "a history says who took each step, when, and what it was" with scenarios {
  with_server(() => {
    office = open_office()
    history = office.olga.get("{office.eventful_case()}/history")
    expected = [
      `{"event":"cited","at":"…","by":"ian","deadline":"2027-03-31"}`,
      `{"event":"extended","at":"…","by":"sue","days":7,"deadline":"2027-04-07","reason":"Parts are late."}`,
      `{"event":"repair_uploaded","at":"…","by":"olga","repair":1,"account":"I had the bolts replaced."}`,
      `{"event":"repair_rejected","at":"…","by":"ivy","repair":1,"findings":"One bolt is still loose."}`,
      `{"event":"repair_uploaded","at":"…","by":"olga","repair":2,"account":"I had the bolts replaced."}`,
      `{"event":"repair_verified","at":"…","by":"sam","repair":2,"findings":"It's sound."}`,
    ]

    expect history.int_at("history.size") == expected.size
    for i, entry in expected {
      at = history.text_at("history.{i}.at")
      expect at.starts_with("2027-03-0{i + 1}T09:00:")
      expect history.json_at("history.{i}") == entry.replace("…", at)
    }
  })
}

test "a history has the grounds of an appeal, and the reason for each ending" with scenarios {
  is_denied = each(false, true)
  with_server(() => {
    (office, sam) = (open_office(), add_person("sam", "supervisor"))
    case = office.new_case()
    expect appeal(office.olga, case).status() == 201
    expect (if is_denied { deny(office.sue, case) } else { retract(office.olga, case) }).status()
      == 201
    expect withdraw(sam, case).status() == 201

    history = office.olga.get("{case}/history")
    expected = [
      `{"event":"cited","at":"…","by":"ian","deadline":"2027-03-31"}`,
      `{"event":"appealed","at":"…","by":"olga","grounds":"That isn't my building."}`,
      if is_denied {
        `{"event":"appeal_denied","at":"…","by":"sue","reason":"The deed is in your name."}`
      } else {
        `{"event":"appeal_retracted","at":"…","by":"olga","reason":"It's mine after all."}`
      },
      `{"event":"withdrawn","at":"…","by":"sam","reason":"It was the wrong building."}`,
    ]

    expect history.int_at("history.size") == expected.size
    for i, entry in expected {
      expect history.json_at("history.{i}") == entry.replace("…", history.text_at("history.{i}.at"))
    }
  })
}

test "a long history comes in order, a page at a time" with scenarios {
  with_server(() => {
    office = open_office()
    case = office.new_case()
    for _ in 0..11 { expect extend(office.sue, case, 1).status() == 201 }

    var deadlines = List<Text>(), from = ""
    for is_last in [false, false, true] {
      page = office.olga.get("{case}/history?limit=4&from={from}")
      for i in 0..page.int_at("history.size") {
        deadlines.push(page.text_at("history.{i}.deadline"))
      }

      expect (page.json_at("next") == "null") == is_last
      if not is_last { from = page.text_at("next") }
    }

    expect deadlines == ["2027-03-31"] + List.filled_by(11, i => "2027-04-{(i + 1).zero_pad(2)}")
  })
}
