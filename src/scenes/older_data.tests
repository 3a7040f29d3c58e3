// Data that earlier releases saved.
import json
import server/scenarios { power_loss, start, TestClient }
import ./helpers {
  appeal, case_path, events_of, expect_error, expect_found, expect_step, listed, lists_with,
  look_up, paths_in, with_new_token, with_server_at, withdraw,
}

// Starts the server on these files at the time `now`, and gives the scene Sue and Olga, signed in.
fn with_older_data(files: [(Str, [u8])], now: Str, scene: fn(TestClient, TestClient)) {
  with_server_at(now, files, () => scene(with_new_token("sue"), with_new_token("olga")))
}

// The last release without appeals saved these files on 2027-01-06, and they're unchanged but for
// the zeros that padded state.1. They have two cases of Olga's: one open, and one certified.
const files_before_appeals = embed "../../test/before_appeals/"

// What that release showed of each case, and of its history.
const shown_before_appeals = [
  (
    `{"id":"0664635a4e9fd0730d9d487a9d0f08cf","owner_id":"olga","address":"1 olga Street","description":"The fire escape is loose.","severity":"hazardous","cited_by":"ian","cited_on":"2027-01-06","correction_days":30,"extensions":[],"extension_days_left":20,"deadline":"2027-02-05","latest_deadline":"2027-02-25","is_overdue":false,"days_overdue":0,"status":"open","repair_count":0}`,
    `{"history":[{"event":"cited","at":"2027-01-06T09:28:59.906Z","by":"ian","deadline":"2027-02-05"}],"next":null}`,
  ),
  (
    `{"id":"0664635a4ea3b8f4eca278c78a953792","owner_id":"olga","address":"1 olga Street","description":"The fire escape is loose.","severity":"hazardous","cited_by":"ian","cited_on":"2027-01-06","correction_days":30,"extensions":[{"granted_by":"sue","days":5}],"extension_days_left":15,"deadline":"2027-02-10","latest_deadline":"2027-02-25","is_overdue":false,"days_overdue":0,"status":"certified","repair_count":1}`,
    `{"history":[{"event":"cited","at":"2027-01-06T09:28:59.907Z","by":"ian","deadline":"2027-02-05"},{"event":"extended","at":"2027-01-06T09:28:59.908Z","by":"sue","days":5,"deadline":"2027-02-10","reason":"Parts are late."},{"event":"repair_uploaded","at":"2027-01-06T09:28:59.910Z","by":"olga","repair":1,"account":"I had the bolts replaced."},{"event":"repair_verified","at":"2027-01-06T09:28:59.912Z","by":"ian","repair":1,"findings":"It's sound."}],"next":null}`,
  ),
]

test "data from before appeals reads as it did, and has 30 days to appeal" with scenarios {
  with_older_data(files_before_appeals, "2027-02-05T23:00:00Z", (sue, olga) => {
    expect olga.get("/severities").json_at("severities")
      == `[{"name":"hazardous","correction_days":30,"extension_cap_days":20,"appeal_days":30}]`

    [open, certified] = listed(olga, "all") else panic("there are two")
    for i, case in [open, certified] {
      (shown, history) = shown_before_appeals[i]
      expect olga.get(case).body
        == shown.trim_suffix("}") + `,"appeal":"none","appeal_by":"2027-02-05"}`
      expect olga.get("{case}/history").body == history
    }

    expect olga.get("{certified}/certificate").text_at("issued_on") == "2027-01-06"
    for client in [olga, sue] {
      expect lists_with(client, open) == ["all", "open"]
      expect lists_with(client, certified) == ["all", "certified"]
    }

    expect_error(appeal(olga, certified), 409, "already_certified")
    expect_step(appeal(olga, open), "open", "pending")
    expect_step(withdraw(sue, open), "withdrawn", "granted")
    power_loss()
    start([])
    expect events_of(olga, open) == ["cited", "appealed", "withdrawn"]
    expect lists_with(sue, open) == ["all", "withdrawn"]
  })
}

// The last release that ignored `address` saved these files on 2027-01-06, and they too have only
// lost their padding. They have two cases of Olga's: one open, and one withdrawn.
const files_before_addresses = embed "../../test/before_addresses/"

test "cases from before addresses could be looked up are found and counted" with scenarios {
  with_older_data(files_before_addresses, "2027-03-01T09:00:00Z", (sue, olga) => {
    (open, withdrawn) = ("066463f436a9f861126c0e780d120131", "066463f436d8d8788006a62734094ab2")
    for client in [sue, olga] {
      page = look_up(client, "5 ash rd")
      expect_found(page, [case_path(open), case_path(withdrawn)], 1)
      expect page.text_at("cases.0.address") == "5 Ash Rd"
      expect page.text_at("cases.1.address") == "5 ASH RD"
    }

    // That release gave Sue this `next`, which still leads to her second page.
    expect paths_in(sue.get("/cases?from=.all..2027-02-05.{open}")) == [case_path(withdrawn)]
  })
}

// The last release that compared invisible characters saved these files on 2027-01-06, and they too
// have only lost their padding. Olga was cited in Pacific/Kiritimati, and her last case was
// certified after a restart in Pacific/Pago_Pago.
const files_with_pasted_addresses = embed "../../test/pasted_addresses/"

// What that release showed of each case, and of its history.
const shown_with_pasted_addresses = [
  (
    `{"id":"0664684e320fc09f266600be4d3ff689","owner_id":"olga","address":"\u200e12 Ash Rd","description":"The fire escape is loose.","severity":"hazardous","cited_by":"ian","cited_on":"2027-01-07","correction_days":30,"extensions":[],"extension_days_left":20,"deadline":"2027-02-06","latest_deadline":"2027-02-26","is_overdue":false,"days_overdue":0,"status":"open","repair_count":0,"appeal":"none","appeal_by":"2027-03-08"}`,
    `{"history":[{"event":"cited","at":"2027-01-06T15:23:31.544Z","by":"ian","deadline":"2027-02-06"}],"next":null}`,
  ),
  (
    `{"id":"0664684e321790fcd942cd508a3698a0","owner_id":"olga","address":"1\u200b2 Ash Rd","description":"The fire escape is loose.","severity":"hazardous","cited_by":"ian","cited_on":"2027-01-07","correction_days":30,"extensions":[],"extension_days_left":20,"deadline":"2027-02-06","latest_deadline":"2027-02-26","is_overdue":false,"days_overdue":0,"status":"open","repair_count":0,"appeal":"none","appeal_by":"2027-03-08"}`,
    `{"history":[{"event":"cited","at":"2027-01-06T15:23:31.546Z","by":"ian","deadline":"2027-02-06"}],"next":null}`,
  ),
  (
    `{"id":"0664684e321f6014299160bc6d55ebd4","owner_id":"olga","address":"\u200e","description":"The fire escape is loose.","severity":"hazardous","cited_by":"ian","cited_on":"2027-01-07","correction_days":30,"extensions":[],"extension_days_left":20,"deadline":"2027-02-06","latest_deadline":"2027-02-26","is_overdue":false,"days_overdue":0,"status":"open","repair_count":0,"appeal":"none","appeal_by":"2027-03-08"}`,
    `{"history":[{"event":"cited","at":"2027-01-06T15:23:31.548Z","by":"ian","deadline":"2027-02-06"}],"next":null}`,
  ),
  (
    `{"id":"0664684e322348b8cceb5aee46ee320e","owner_id":"olga","address":"1 Elm St","description":"The fire escape is loose.","severity":"hazardous","cited_by":"ian","cited_on":"2027-01-07","correction_days":30,"extensions":[],"extension_days_left":20,"deadline":"2027-02-06","latest_deadline":"2027-02-26","is_overdue":false,"days_overdue":0,"status":"certified","repair_count":1,"appeal":"none","appeal_by":"2027-03-08"}`,
    `{"history":[{"event":"cited","at":"2027-01-06T15:23:31.549Z","by":"ian","deadline":"2027-02-06"},{"event":"repair_uploaded","at":"2027-01-06T15:23:31.590Z","by":"olga","repair":1,"account":"I had the bolts replaced."},{"event":"repair_verified","at":"2027-01-06T15:23:31.593Z","by":"ian","repair":1,"findings":"It's sound."}],"next":null}`,
  ),
]

fn tree(json_text: Str) -> json.Tree { json.parse(json_text).root().tree() }

test "older pasted addresses are found, and a certificate from before its citation stays as it is"
    with scenarios {
  with_older_data(files_with_pasted_addresses, "2027-01-06T16:00:00Z", (sue, _) => {
    cases = listed(sue, "all")
    expect cases.size == 4
    for i, case in cases {
      (shown, history) = shown_with_pasted_addresses[i]
      expect tree(sue.get(case).body) == tree(shown)
      expect sue.get("{case}/history").body == history
    }

    expect sue.get("{cases[3]}/certificate").body
      == `{"case_id":"0664684e322348b8cceb5aee46ee320e","owner_id":"olga","address":"1 Elm St","description":"The fire escape is loose.","severity":"hazardous","cited_on":"2027-01-07","repair":1,"verified_by":"ian","issued_on":"2027-01-06"}`
    expect_found(look_up(sue, "12 Ash Rd"), cases[..2], 2)
    expect_found(look_up(sue, "1 2 Ash Rd"), [], 0)
    expect_found(look_up(sue, "\u{200e}"), [cases[2]], 1)
  })
}

// A release saved these files on 2027-01-07, and they too have only lost their padding. Olga has
// three cases, and the second was extended by 3 days. Sue and Olga each read a first page of one
// case, and then the first case was extended by 10 days, and the third by 7.
const files_between_pages = embed "../../test/between_pages/"

test "a `next` that an earlier release gave still keeps each case in its place" with scenarios {
  with_older_data(files_between_pages, "2027-01-07T12:00:00Z", (sue, olga) => {
    a = case_path("066472b40b0f684737578676e3946621")
    b = case_path("066472b40b135085c1ccc06029e0b7eb")
    c = case_path("066472b40b1b20f73236623e4c182d06")

    // Each `next` was the name of its list, and then this.
    ending = "066472b40b1f08462eeb0308632f09ff.2027-02-06.066472b40b0f684737578676e3946621"
    for (reader, query, list_name) in [
      (sue, "show=all", ".all"),
      (sue, "show=open&address=1+Elm+St", ".open-3120656c6d207374"),
      (olga, "show=all", "olga.all"),
      (olga, "show=open&address=1+Elm+St", "olga.open-3120656c6d207374"),
    ] {
      expect paths_in(reader.get("/cases?{query}&from={list_name}.{ending}")) == [c, b]
      expect paths_in(reader.get("/cases?{query}")) == [b, c, a]
    }
  })
}
