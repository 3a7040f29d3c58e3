// What the scenes share. A scene runs the real server on a simulated network, disk and clock, and
// each file in this folder has the scenes on one subject.
import json
import time
import server/scenarios {
  as_user, becomes_true, day, move_clock, Reply, start, start_command, TestClient, wait,
}
import ../main

// ## The server and its clock

pub const administrator_token = "the-administrators-own-token"

pub fn with_server(scene: fn()) { with_server_in("UTC", scene) }

pub fn with_server_in(zone: Str, scene: fn()) {
  scenarios.run(
    main.main,
    settings: ["ADMIN_TOKEN={administrator_token}", "TIME_ZONE={zone}"],
    scene,
  )
}

// Starts the server in UTC at the time `now`, on a disk that has these files.
pub fn with_server_at(now: Str, files: [(Str, [u8])] = [], scene: fn()) {
  environment = ["ADMIN_TOKEN={administrator_token}", "TIME_ZONE=UTC"]
  scenarios.run(
    main.main,
    autostart: false,
    settings: environment.map(it => it[..]),
    files: files,
    () => {
      set_clock(now)
      start([])
      scene()
    },
  )
}

// Runs a scene that starts the server itself, with no TIME_ZONE unless it gives one. The clock says
// 2027-01-06 07:10 UTC, which is 23:10 the day before in Los Angeles.
pub fn with_stopped_server(scene: fn()) {
  environment = ["ADMIN_TOKEN={administrator_token}", "PORT=8090", "DATA=records"]
  scenarios.run(main.main, autostart: false, settings: environment.map(it => it[..]), () => {
    set_clock("2027-01-06T07:10:00Z")
    scene()
  })
}

// Runs the server in this zone for as long as `visit` takes, and then stops it.
pub fn run_in<T: Owned>(zone: Str, visit: fn() -> T) -> T {
  server = start_command("TIME_ZONE={zone}")
  expect becomes_true(5s, () => server.stdout().contains("ready"))
  seen = visit()
  server.signal(:term)
  expect server.wait_for_exit(10s) == 0
  seen
}

pub fn moment(text: Str) -> Moment { time.parse(text) else panic("that's a time") }

pub fn wait_until(text: Str) { wait(moment(text) - Clock.now()) }

// Changes the date at once, without any time passing.
pub fn set_clock(text: Str) { move_clock(moment(text) - Clock.now()) }

// ## People

pub fn administrator() -> TestClient {
  as_user("administrator").with_header("authorization", "Bearer {administrator_token}")
}

pub fn new_person(id: Str, role: Str) -> Text {
  json.object().put("id", id).put("name", "Mx {id}").put("role", role).finish()
}

pub fn add_person(id: Str, role: Str) -> TestClient {
  as_user(id).with_login(administrator().post("/people", new_person(id, role)))
}

// Replaces a person's token, and signs them in with the new one.
pub fn with_new_token(id: Str) -> TestClient {
  as_user(id).with_login(administrator().post("/people/{id}/token", ""))
}

pub fn revoke(id: Str) {
  expect administrator().delete("/people/{id}/token").status() == 204
}

pub fn set_role(id: Str, role: Str) -> Reply {
  administrator().put("/people/{id}/role", json.object().put("role", role).finish())
}

pub fn promote(id: Str) { expect set_role(id, "supervisor").status() == 200 }

// ## Severities

pub fn terms(correction_days: Int, extension_cap_days: Int) -> Text {
  json.object()
    .put("correction_days", correction_days)
    .put("extension_cap_days", extension_cap_days)
    .finish()
}

pub fn set_hazardous(correction_days: Int, cap: Int, appeal_days: Int) -> Reply {
  row = json.object().put("correction_days", correction_days).put("extension_cap_days", cap)
  administrator().put("/severities/hazardous", row.put("appeal_days", appeal_days).finish())
}

pub fn set_appeal_days(days: Int) -> Reply { set_hazardous(30, 20, days) }

// ## The office and its citations

pub data Office { ian: TestClient, sue: TestClient, olga: TestClient, otto: TestClient }

// A scene starts on 2027-03-01, so a hazardous violation is due on 03-31, and on 04-20 at the
// latest.
pub fn open_office() -> Office {
  expect administrator().put("/severities/hazardous", terms(30, 20)).status() == 200
  Office {
    ian: add_person("ian", "inspector"),
    sue: add_person("sue", "supervisor"),
    olga: add_person("olga", "owner"),
    otto: add_person("otto", "owner"),
  }
}

pub fn cite(by: TestClient, owner_id: Str, severity: Str = "hazardous") -> Reply {
  cite_at(by, owner_id, "1 {owner_id} Street", severity)
}

pub fn cite_at(by: TestClient, owner_id: Str, typed: Str, severity: Str = "hazardous") -> Reply {
  citation = json.object()
    .put("owner_id", owner_id)
    .put("address", typed)
    .put("description", "The fire escape is loose.")
    .put("severity", severity)
  by.post("/cases", citation.finish())
}

pub fn case_path(id: Str) -> Text { "/cases/{id}" }

// The path of the case that a reply shows.
pub fn path_of(reply: Reply) -> Text { case_path(reply.text_at("id")) }

// Cites an owner, and returns the case's path.
pub fn Office.new_case(self, owner_id: Str = "olga") -> Text { path_of(cite(@ian, owner_id)) }

// Cites a case at this address, and returns its path.
pub fn Office.case_at(
  self,
  typed: Str,
  owner_id: Str = "olga",
  severity: Str = "hazardous",
) -> Text {
  path_of(cite_at(@ian, owner_id, typed, severity))
}

// ## Steps
//
// Here and in every scene, `case` is a case's path.

pub fn extend(by: TestClient, case: Str, days: Int) -> Reply {
  by.post(
    "{case}/extensions",
    json.object().put("days", days).put("reason", "Parts are late.").finish(),
  )
}

pub fn upload(by: TestClient, case: Str) -> Reply {
  by.post("{case}/repairs", `{"account":"I had the bolts replaced."}`)
}

pub fn reject(by: TestClient, case: Str, repair: Int = 1) -> Reply {
  by.post("{case}/repairs/{repair}/rejection", `{"findings":"One bolt is still loose."}`)
}

pub fn verify(by: TestClient, case: Str, repair: Int = 1) -> Reply {
  by.post("{case}/repairs/{repair}/verification", `{"findings":"It's sound."}`)
}

pub fn appeal(by: TestClient, case: Str) -> Reply {
  by.post("{case}/appeal", `{"grounds":"That isn't my building."}`)
}

pub fn retract(by: TestClient, case: Str) -> Reply {
  by.post("{case}/appeal/retraction", `{"reason":"It's mine after all."}`)
}

pub fn deny(by: TestClient, case: Str) -> Reply {
  by.post("{case}/appeal/denial", `{"reason":"The deed is in your name."}`)
}

pub fn withdraw(by: TestClient, case: Str) -> Reply {
  by.post("{case}/withdrawal", `{"reason":"It was the wrong building."}`)
}

// Takes a case through every kind of step, a day apart. No two of its people, dates or numbers of
// days are the same, so a reply can't give one in place of another unnoticed.
pub fn Office.eventful_case(self) -> Text {
  (ivy, sam) = (add_person("ivy", "inspector"), add_person("sam", "supervisor"))
  case = @new_case()
  for step in 0..5 {
    wait(day)
    reply = match step {
      0 => extend(@sue, case, 7)
      1 | 3 => upload(@olga, case)
      2 => reject(ivy, case, 1)
      else => verify(sam, case, 2)
    }

    expect reply.status() == 201
  }

  case
}

// ## Reading

pub fn events_of(by: TestClient, case: Str) -> List<Text> {
  history = by.get("{case}/history")
  List.filled_by(history.int_at("history.size"), i => history.text_at("history.{i}.event"))
}

pub fn dates_of(case: Reply) -> (Text, Text) {
  (case.text_at("cited_on"), case.text_at("deadline"))
}

pub const list_names = [
  "overdue", "open", "awaiting_reinspection", "certified", "withdrawn", "appealed", "all",
]

// The path of a list of cases, with an address if one is typed.
pub fn list_path(show: Str, typed: Str?) -> Text {
  if typed is some(text) {
    "/cases?show={show}&address={text.percent_encode()}"
  } else {
    "/cases?show={show}"
  }
}

// One field of each case on a page.
pub fn fields_in(page: Reply, field: Str) -> List<Text> {
  List.filled_by(page.int_at("cases.size"), i => page.text_at("cases.{i}.{field}"))
}

pub fn paths_in(page: Reply) -> List<Text> { fields_in(page, "id").map(id => case_path(id)) }

// Returns the paths of the cases in a list, which it reads two at a time.
pub fn listed(by: TestClient, show: Str, typed: Str? = none) -> List<Text> {
  var paths = List<Text>(), from = ""
  loop {
    page = by.get("{list_path(show, typed)}&limit=2&from={from}")
    paths.append(paths_in(page))
    if page.json_at("next") == "null" { return paths }
    from = page.text_at("next")
  }
}

// Returns the names of the lists in which `by` finds this case, in alphabetical order.
pub fn lists_with(by: TestClient, case: Str) -> List<Text> {
  list_names.filter(show => listed(by, show).has(case)).map(show => "{show}").sorted()
}

// `query` has any other parameters, as in "limit=1".
pub fn look_up(by: TestClient, typed: Str, query: Str = "") -> Reply {
  by.get("/cases?address={typed.percent_encode()}&{query}")
}

pub fn citations(by: TestClient, typed: Str) -> Int {
  look_up(by, typed).int_at("citations_at_address")
}

// ## Expectations

pub fn expect_error(reply: Reply, status: Int, code: Str) {
  expect reply.status() == status and reply.text_at("error") == code
}

// Expects a step to be accepted, and to leave its case like this.
pub fn expect_step(reply: Reply, status: Str, appeal_status: Str, deadline: Str = "2027-02-05") {
  expect reply.status() == 201 and reply.text_at("status") == status
  expect reply.text_at("appeal") == appeal_status and reply.text_at("deadline") == deadline
}

pub fn expect_found(page: Reply, cases: [Text], number: Int) {
  expect page.status() == 200 and paths_in(page) == cases
  expect page.int_at("citations_at_address") == number and page.json_at("next") == "null"
}
