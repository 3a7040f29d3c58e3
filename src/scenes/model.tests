// A plain model of the office, and the scenes that compare the server with it.
//
// It's written from SPEC.md, README.md and NOTES.md, and uses none of the server's code, so that
// one mistake can't be in both. It keeps only each case's history, and works everything else out
// from that.
import json
import random
import time { Date }
import server/scenarios { day, hour, move_clock, power_loss, start, TestClient, wait }
import ./helpers {
  add_person, administrator, appeal, case_path, citations, cite_at, deny, extend, list_names,
  list_path, listed, reject, retract, set_hazardous, set_role, terms, upload, verify, with_server,
  with_server_in, withdraw,
}

type Who = ian | ivy | sue | sam | olga | otto

fn Who.is_staff(self) -> Bool { self is not :olga | :otto }

data Step is json.Json {
  event: Text,
  by: Text,
  days: Int? = none,
  deadline: Date? = none,
  repair: Int? = none,
}

// Each building, as it may be typed. The model goes by this table, and compares no texts.
const buildings = [
  ["1 Elm St", " 1  ELM st ", "1\telm\u{a0}St"],
  ["1 Elm St.", "1 ELM ST.", "1 elm\nst. "],
  ["1 \u{c9}lm St", "\u{200e}1 e\u{301}l\u{200b}m st", "1 \u{ad} \u{e9}lm St\u{202c}"],
]

fn type_address(edit rng: random.Rng, building: Int) -> Str { buildings[building][rng.below(3)] }

data ModelCase {
  id: Text,
  owner: Who,
  building: Int,
  address: Text,
  cited_on: Date,
  correction_days: Int,
  cap: Int,
  appeal_days: Int,
  steps: List<Step> = [],
  issued_on: Date? = none,
}

fn days_after(date: Date, days: Int) -> Date { date.plus_days(days) else panic("that's a date") }

fn ModelCase.count(self, event: Str) -> Int { @steps.count(step => step.event == event) }

fn ModelCase.extra_days(self) -> Int { @steps.sum(step => step.days else 0) }

fn ModelCase.deadline(self) -> Date { days_after(@cited_on, @correction_days + @extra_days()) }

fn ModelCase.status(self) -> Str {
  if @count("repair_verified") > 0 { return "certified" }
  if @count("withdrawn") > 0 { return "withdrawn" }
  if @count("repair_uploaded") > @count("repair_rejected") {
    "awaiting_reinspection"
  } else {
    "open"
  }
}

fn ModelCase.appeal(self) -> Str {
  if @count("appealed") == 0 { return "none" }
  if @count("appeal_retracted") > 0 { return "retracted" }
  if @count("appeal_denied") > 0 { return "denied" }
  if @count("withdrawn") > 0 { "granted" } else { "pending" }
}

fn ModelCase.has_step_by(self, who: Who, event: Str) -> Bool {
  @steps.any(step => step.event == event and step.by == who.name)
}

type Request =
  | extend(days: Int)
  | upload
  | reject(repair: Int)
  | verify(repair: Int)
  | appeal
  | retract
  | deny
  | withdraw

fn Request.is_for(self, role: Str) -> Bool {
  match self {
    :extend(_) | :reject(_) | :verify(_) => role != "owner"
    :upload | :appeal | :retract => role == "owner"
    :deny | :withdraw => role == "supervisor"
  }
}

// Returns the error that the request should get, or none if it should be accepted.
fn ModelCase.refusal(self, who: Who, role: Str, request: Request, today: Date) -> Str? {
  if not request.is_for(role) { return "not_allowed" }
  if not who.is_staff() and who != @owner { return "not_found" }
  if @status() == "certified" { return "already_certified" }
  if @status() == "withdrawn" { return "already_withdrawn" }

  is_waiting = @status() == "awaiting_reinspection"
  (has_cited, has_extended) = (@has_step_by(who, "cited"), @has_step_by(who, "extended"))
  match request {
    :extend(days) if @extra_days() + days > @cap => "past_cap"
    :upload if is_waiting => "repair_pending"
    :reject(repair) | :verify(repair) if not is_waiting or repair != @count("repair_uploaded") =>
      "repair_not_pending"
    :verify(_) if has_extended => "not_independent"
    :verify(_) if @appeal() == "pending" => "appeal_pending"
    :verify(_) if today < @cited_on => "before_citation"
    :appeal if @appeal() != "none" => "already_appealed"
    :appeal if today > days_after(@cited_on, @appeal_days) => "appeal_too_late"
    :retract | :deny if @appeal() != "pending" => "appeal_not_pending"
    :deny if has_cited => "not_independent"
    :withdraw if has_cited or has_extended => "not_independent"
    else => none
  }
}

fn ModelCase.record(edit self, who: Who, request: Request, today: Date) {
  by = who.name
  @steps.push(match request {
    :extend(days) => Step { event: "extended", by, days, deadline: days_after(@deadline(), days) }
    :upload => Step { event: "repair_uploaded", by, repair: @count("repair_uploaded") + 1 }
    :reject(repair) => Step { event: "repair_rejected", by, repair }
    :verify(repair) => Step { event: "repair_verified", by, repair }
    :appeal => Step { event: "appealed", by }
    :retract => Step { event: "appeal_retracted", by }
    :deny => Step { event: "appeal_denied", by }
    :withdraw => Step { event: "withdrawn", by }
  })

  if request is :verify(_) { @issued_on = today }
}

// The fields of a reply about a case that depend on what has happened to it.
data Standing is json.Json {
  id: Text,
  owner_id: Text,
  address: Text,
  cited_on: Date,
  deadline: Date,
  extension_days_left: Int,
  is_overdue: Bool,
  days_overdue: Int,
  status: Text,
  repair_count: Int,
  appeal: Text,
  appeal_by: Date,
}

fn ModelCase.standing(self, today: Date) -> Standing {
  days_overdue = if @status() is "certified" | "withdrawn" {
    0
  } else {
    max(time.days_between(@deadline(), today), 0)
  }

  Standing {
    id: @id,
    owner_id: @owner.name,
    address: @address,
    cited_on: @cited_on,
    deadline: @deadline(),
    extension_days_left: @cap - @extra_days(),
    is_overdue: days_overdue > 0,
    days_overdue,
    status: @status(),
    repair_count: @count("repair_uploaded"),
    appeal: @appeal(),
    appeal_by: days_after(@cited_on, @appeal_days),
  }
}

fn Standing.is_in(self, show: Str) -> Bool {
  match show {
    "all" => true
    "overdue" => @is_overdue
    "appealed" => @appeal == "pending"
    else => @status == show
  }
}

// `clients` and `roles` are in the order of Who, and `cases` in the order that they were cited.
data Model {
  clients: List<TestClient>,
  roles: List<Text>,
  utc_offset: Duration,
  correction_days: Int = 1,
  cap: Int = 3,
  appeal_days: Int = 30,
  cases: List<ModelCase> = [],
}

fn Model.new(utc_offset: Duration) -> Model {
  roles: List<Text> = ["inspector", "inspector", "supervisor", "supervisor", "owner", "owner"]
  Model { clients: Who.all.map(who => add_person(who.name, roles[Int(who)])), roles, utc_offset }
}

fn Model.today(self) -> Date { time.date(Clock.now() + @utc_offset) }

fn Model.set_terms(edit self, correction_days: Int, cap: Int, appeal_days: Int?) {
  @correction_days = correction_days
  @cap = cap
  if appeal_days is some(days) {
    expect set_hazardous(correction_days, cap, days).status() == 200
    @appeal_days = days
  } else {
    expect administrator().put("/severities/hazardous", terms(correction_days, cap)).status() == 200
  }
}

// Makes an inspector a supervisor, or a supervisor an inspector.
fn Model.switch_role(edit self, who: Who) {
  role = if @roles[Int(who)] == "inspector" { "supervisor" } else { "inspector" }
  expect set_role(who.name, role).status() == 200
  @roles[Int(who)] = role
}

fn Model.add_case(edit self, edit rng: random.Rng, who: Who, owner: Who) {
  building = rng.below(buildings.size)
  typed = type_address(edit rng, building)
  reply = cite_at(@clients[Int(who)], owner.name, typed)
  status = if @roles[Int(who)] != "inspector" { 403 } else if owner.is_staff() { 400 } else { 201 }
  expect reply.status() == status
  if status != 201 { return }

  var case = ModelCase {
    id: reply.text_at("id"),
    owner,
    building,
    address: typed,
    cited_on: @today(),
    correction_days: @correction_days,
    cap: @cap,
    appeal_days: @appeal_days,
  }

  case.steps.push(Step { event: "cited", by: who.name, deadline: case.deadline() })
  expect json.decode<Standing>(reply.body) == case.standing(@today())
  @cases.push(case)
}

fn Model.send(edit self, who: Who, at: Int, request: Request) {
  (client, path, today) = (copy @clients[Int(who)], case_path(@cases[at].id), @today())
  reply = match request {
    :extend(days) => extend(client, path, days)
    :upload => upload(client, path)
    :reject(repair) => reject(client, path, repair)
    :verify(repair) => verify(client, path, repair)
    :appeal => appeal(client, path)
    :retract => retract(client, path)
    :deny => deny(client, path)
    :withdraw => withdraw(client, path)
  }

  if @cases[at].refusal(who, @roles[Int(who)], request, today) is some(refusal) {
    expect reply.text_at("error") == refusal
  } else {
    @cases[at].record(who, request, today)
    expect reply.status() == 201
    expect json.decode<Standing>(reply.body) == @cases[at].standing(today)
  }
}

// The cases that belong in this list of `who`'s, earliest deadline first.
fn Model.list(self, who: Who, show: Str, building: Int? = none) -> List<Standing> {
  @cases
    .filter(case => who.is_staff() or case.owner == who)
    .filter(case => building is none or building == case.building)
    .map(case => case.standing(@today()))
    .filter(case => case.is_in(show))
    .sorted_by(case => case.deadline)
}

fn Model.citations(self, who: Who, building: Int) -> Int {
  @list(who, "all", building)
    .count(case => case.status is "open" | "awaiting_reinspection" | "certified")
}

data Steps is json.Json { history: List<Step> }

// Expects the table, and each list, case, history and certificate that `who` asks for, to be as the
// model has it.
fn Model.compare(self, edit rng: random.Rng, who: Who) {
  (client, today) = (@clients[Int(who)], @today())
  expect client.get("/severities").int_at("severities.0.appeal_days") == @appeal_days

  building = rng.below(buildings.size)
  for show in list_names {
    expect listed(client, show) == @list(who, show).map(case => case_path(case.id))
    expect listed(client, show, type_address(edit rng, building))
      == @list(who, show, building).map(case => case_path(case.id))
  }

  expect citations(client, type_address(edit rng, building)) == @citations(who, building)

  for case in @cases.filter(case => who.is_staff() or case.owner == who) {
    path = case_path(case.id)
    expect json.decode<Standing>(client.get(path).body) == case.standing(today)
    expect json.decode<Steps>(client.get("{path}/history").body).history == case.steps
    certificate = client.get("{path}/certificate")
    match case.issued_on {
      some(date) => {
        expect certificate.text_at("issued_on") == "{date}"
        expect certificate.text_at("verified_by") == case.steps.last()?.by
      }
      none => expect certificate.status() == 404
    }
  }
}

// Picks a step that's usually allowed, since most that are picked blindly would be refused.
fn Model.act(edit self, edit rng: random.Rng) {
  at = rng.below(@cases.size)
  anyone = Who.all[rng.below(6)]
  is_blind = rng.below(6) == 0
  staff = if is_blind { anyone } else { Who.all[rng.below(4)] }
  supervisor = if is_blind { anyone } else { Who.all[1 + rng.below(3)] }
  owner = if is_blind { anyone } else { @cases[at].owner }
  repair = if is_blind { rng.below(3) } else { @cases[at].count("repair_uploaded") }
  match rng.below(31) {
    0..=1 => @add_case(
      edit rng,
      staff,
      if is_blind { Who.all[rng.below(6)] } else { Who.all[4 + rng.below(2)] },
    )
    2..=5 => @send(staff, at, :extend(1 + rng.below(2)))
    6..=10 => @send(owner, at, :upload)
    11..=12 => @send(staff, at, :reject(repair))
    13..=14 => @send(staff, at, :verify(repair))
    15 => @set_terms(rng.below(3), rng.below(5), rng.below(3))
    16..=18 => wait(hour * (1 + rng.below(30)))
    19..=22 => @send(owner, at, :appeal)
    23 => @send(owner, at, :retract)
    24..=25 => @send(supervisor, at, :deny)
    26 => @send(supervisor, at, :withdraw)
    27 => @switch_role(:ivy)
    28 => @set_terms(rng.below(3), rng.below(5), none)
    29 => move_clock(hour * -(1 + rng.below(100)))
    else => {
      power_loss()
      start([])
    }
  }
}

test "the server agrees with a plain model of the office" (seed: u64) with scenarios {
  set_time_limit(5m)
  var rng = random.new(seed)
  (zone, utc_offset) = [("Pacific/Honolulu", -10h), ("Asia/Tokyo", 9h)][rng.below(2)]
  with_server_in(zone, () => {
    var model = Model(utc_offset)
    model.set_terms(1, 3, 1)
    model.add_case(edit rng, :ian, :olga)
    model.add_case(edit rng, :ivy, :otto)
    if rng.below(2) == 0 { model.switch_role(:ivy) }
    for _ in 0..6 {
      for _ in 0..9 { model.act(edit rng) }
      reader = Who.all[rng.below(6)]
      model.compare(edit rng, reader)
    }

    for who in [Who.sue, :olga, :otto] { model.compare(edit rng, who) }
  })
}

data Standings is json.Json { cases: List<Standing>, next: Text?, citations_at_address: Int? }

// Reads a list to its end, while the office goes on working between its pages. A case's place in it
// is set by the deadline that it had at the first page, or that it's cited with after that.
fn Model.page_while_busy(edit self, edit rng: random.Rng, who: Who, show: Str, building: Int?) {
  first_deadlines = Map.of(@cases, case => (case.id, case.deadline()))
  var always_listed = @cases.map(case => case.id), shown = List<Text>(), from = ""
  var places = List<(Date, Text)>()
  loop {
    listed_now = @list(who, show, building)
    always_listed.retain(id => listed_now.any(case => case.id == id))

    limit = 1 + rng.below(2)
    path = if building is some(at) {
      list_path(show, type_address(edit rng, at))
    } else {
      list_path(show, none)
    }

    reply = @clients[Int(who)].get("{path}&limit={limit}&from={from}")
    page = json.decode<Standings>(reply.body)
    expect page.citations_at_address == building.map(at => @citations(who, at))
    expect page.cases.size == limit or (page.cases.size < limit and page.next is none)
    for case in page.cases {
      expect listed_now.has(case) and not shown.has(case.id)
      shown.push(case.id)
      cited = @cases.first_where(it => it.id == case.id) else panic("it's in the list")
      deadline = first_deadlines.get(case.id) else days_after(cited.cited_on, cited.correction_days)
      places.push((deadline, case.id))
    }

    from = page.next else break
    @act(edit rng)
    for _ in 0..2 {
      @send(:sue, rng.below(@cases.size), :extend(1 + rng.below(2)))
    }
  }

  expect places.is_sorted() and always_listed.all(id => shown.has(id))
}

test "whatever happens between its pages, a list has each case once and in order" (seed: u64)
    with scenarios {
  set_time_limit(5m)
  var rng = random.new(seed)
  with_server(() => {
    var model = Model(0s)
    for _ in 0..8 {
      model.set_terms(rng.below(4), 30, 30)
      model.add_case(edit rng, :ian, if rng.below(4) == 0 { :otto } else { :olga })
    }

    wait(day * rng.below(12))
    for _ in 0..12 { model.act(edit rng) }
    for _ in 0..3 { model.send(:olga, rng.below(8), :appeal) }
    for _ in 0..2 { model.send(:sam, rng.below(8), :withdraw) }
    for show in list_names {
      for building in [some(rng.below(buildings.size)), none] {
        model.page_while_busy(
          edit rng,
          if rng.below(2) == 0 { :sue } else { :olga },
          show,
          building,
        )
      }
    }
  })
}
