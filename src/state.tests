// These tests break each rule in `State.rules` on purpose. The routes never do, so nothing else
// would notice if a rule were weakened or removed.
import settings
import time { Date }
import tzdata
import ./violation { Citation }

with settings.Given =
  settings.give(calendar.in_zone(tzdata.load("Pacific/Honolulu") else panic("that's a zone")))

const administrator = "ADMIN_TOKEN"

const hazardous = Terms { correction_days: 30, extension_cap_days: 20, appeal_days: 10 }

// Every change here is made at midnight in UTC, when it's still the day before in Honolulu.
const today = time.date(Moment.epoch() - 24h)

fn day(number: Int) -> Date { today.plus_days(number) else panic("that's a date") }

const citation = Citation {
  owner_id: "olga",
  address: "1 Elm Street",
  description: "The fire escape is loose.",
  severity: "hazardous",
  terms: hazardous,
  cited_by: "ian",
  cited_on: today,
}

const cited_entry = Entry { at: Moment.epoch(), by: "ian", event: :cited(day(30)) }

fn State.set_role(edit self, id: Str, role: Role) {
  @people.put(id, Person { name: "somebody", role, token_hash: none })
}

fn office() -> State {
  var state = State {}
  state.severities.put("hazardous", hazardous)
  state.set_role("ian", :inspector)
  state.set_role("sue", :supervisor)
  state.set_role("sam", :supervisor)
  state.set_role("olga", :owner)
  state.set_role("otto", :owner)
  state
}

// Returns the name of the rule that `user_id` would break by making this edit.
fn broken_rule(user_id: Str, before: State, make_edit: fn(edit State)) -> Text? {
  role = if user_id == administrator { administrator_role } else { 0 }
  var after = copy before, tx = saved_state.fake_tx(user_id, Moment.epoch(), role)
  make_edit(edit after)
  saved_state.run_rules(before, after, edit tx)
  tx.broken_rule.map(rule => "{rule.text()}")
}

// Returns the rule that `user_id` would break by replacing the case `was` with `now`, and
// recording that as `event`.
fn broken_by_case(
  user_id: Str,
  was: Case?,
  now: Case?,
  owner_id: Str = "olga",
  event: Event = cited_entry.event,
) -> Text? {
  var before = office()
  if was is some(case) { before.cases.put("1", Private("olga", case)) }
  broken_rule(user_id, before, state => {
    state.history.put(("1", 1), Private("olga", Entry { at: Moment.epoch(), by: user_id, event }))
    match now {
      some(case) => state.cases.put("1", Private(owner_id, case))
      none => state.cases.remove("1")
    }
  })
}

// ## Cases at each step

fn cited_on(date: Date) -> Case { Case(Citation { ..citation, cited_on: date }) }

// Sue cited this one, before she was promoted.
fn cited_by_sue() -> Case { Case(Citation { ..citation, cited_by: "sue" }) }

fn extended_by(people: [Str]) -> Case {
  var case = Case(citation)
  for person in people { case.extend(person, 1) }
  case
}

fn repaired(take case: Case) -> Case {
  case.upload_repair()
  case
}

fn after_rejection(take case: Case) -> Case {
  case.reject(case.repair_count)
  case
}

fn verified_by(person: Str, take case: Case) -> Case {
  case.verify(case.repair_count, person, today)
  case
}

fn withdrawn_by(person: Str, take case: Case) -> Case {
  case.withdraw(person)
  case
}

fn appealed(take case: Case) -> Case {
  case.file_appeal(case.citation.cited_on)
  case
}

fn retracted(take case: Case) -> Case {
  case.retract_appeal()
  case
}

fn denied(take case: Case) -> Case {
  case.deny_appeal("sam")
  case
}

// ## Administration

test "only the administrator changes the table of severities" {
  expect broken_rule(administrator, State {}, state => state.severities.put("a", hazardous)) is none
  expect broken_rule("sue", State {}, state => state.severities.put("a", hazardous))
    == "only the administrator changes the table of severities"
}

test "only the administrator changes people" {
  expect broken_rule(administrator, office(), state => state.set_role("new", :inspector)) is none
  expect broken_rule("sue", office(), state => state.set_role("new", :inspector))
    == "only the administrator changes people"
}

test "an owner stays an owner, and staff stay staff" {
  rule = "an owner stays an owner, and staff stay staff"
  expect broken_rule(administrator, office(), state => state.set_role("ian", :supervisor)) is none
  expect broken_rule(administrator, office(), state => state.set_role("ian", :owner)) == rule
  expect broken_rule(administrator, office(), state => state.set_role("olga", :inspector)) == rule
  expect broken_rule(administrator, office(), state => state.people.remove("ian")) == rule
}

// ## Citations

test "an inspector cites an owner, on the table's terms" {
  rule = "an inspector cites an owner, on the table's terms"
  lenient = Terms { ..hazardous, extension_cap_days: 21 }
  expect broken_by_case("ian", none, Case(citation)) is none
  expect broken_by_case("sue", none, Case(citation)) == rule
  expect broken_by_case("sue", none, Case(Citation { ..citation, cited_by: "sue" })) == rule
  expect broken_by_case("ian", none, Case(Citation { ..citation, terms: lenient })) == rule
  hasty = Terms { ..hazardous, appeal_days: 9 }
  expect broken_by_case("ian", none, Case(Citation { ..citation, terms: hasty })) == rule
  expect broken_by_case("ian", none, Case(citation), "otto") == rule
  expect broken_by_case("ian", none, Case(Citation { ..citation, owner_id: "sue" }), "sue") == rule
}

test "a case keeps its owner and its citation" {
  rule = "a case keeps its owner and its citation"
  lenient = Citation { ..citation, terms: Terms { ..hazardous, extension_cap_days: 21 } }
  expect broken_by_case("sue", Case(citation), none) == rule
  expect broken_by_case("sue", Case(citation), Case(lenient)) == rule
  expect broken_by_case("sue", Case(citation), Case(citation), "otto") == rule
}

// ## Extensions and repairs

test "extensions are only added, by staff and in their own name" {
  rule = "extensions are only added, by staff and in their own name"
  expect broken_by_case(
    "sue",
    extended_by(["ian"]),
    extended_by(["ian", "sue"]),
    event: :extended(1, "Rain.", day(32)),
  ) is none
  expect broken_by_case("sue", extended_by([]), extended_by(["ian"])) == rule
  expect broken_by_case("olga", extended_by([]), extended_by(["olga"])) == rule
  expect broken_by_case("sue", extended_by(["sue"]), extended_by([])) == rule
  expect broken_by_case("sue", extended_by(["ian"]), extended_by(["sue", "sue"])) == rule
  expect broken_by_case("ian", none, extended_by(["sue"])) == rule
}

test "only its owner uploads a case's repair" {
  case = Case(citation)
  expect broken_by_case("olga", case, repaired(case), event: :repair_uploaded(1, "Done.")) is none
  for other in ["otto", "ian", administrator] {
    expect broken_by_case(other, case, repaired(case)) == "only its owner uploads a case's repair"
  }
}

test "nothing that an owner does closes a case or moves its deadline" {
  rule = "nothing that an owner does closes a case or moves its deadline"
  waiting = repaired(Case(citation))
  rejected = after_rejection(waiting)
  expect broken_by_case("sue", waiting, rejected, event: :repair_rejected(1, "Loose.")) is none
  expect broken_by_case("olga", waiting, rejected) == rule
  expect broken_by_case("olga", waiting, verified_by("olga", waiting)) == rule
  expect broken_by_case("olga", waiting, withdrawn_by("olga", waiting)) == rule
}

// ## Certificates

test "staff who granted no extension verify an uploaded repair, in their own name" {
  rule = "staff who granted no extension verify an uploaded repair, in their own name"
  waiting = repaired(extended_by(["sue"]))
  expect broken_by_case(
    "ian",
    waiting,
    verified_by("ian", waiting),
    event: :repair_verified(1, "Sound."),
  ) is none
  expect broken_by_case("sue", waiting, verified_by("ian", waiting)) == rule
  expect broken_by_case("ian", waiting, verified_by("otto", waiting)) == rule
  expect broken_by_case("ian", none, verified_by("ian", repaired(Case(citation)))) == rule
  expect broken_by_case("ian", after_rejection(waiting), verified_by("ian", waiting)) == rule
}

test "no certificate issues before the day of its citation" {
  waiting = repaired(cited_on(day(1)))
  var certified = copy waiting
  certified.verify(1, "ian", day(1))
  expect broken_by_case("ian", waiting, certified)
    == "no certificate issues before the day of its citation"
}

test "a citation or a certificate has the office's date" {
  rule = "a citation or a certificate has the office's date"
  waiting = repaired(cited_on(day(-1)))
  for wrong_day in [day(-1), day(1)] {
    expect broken_by_case("ian", none, cited_on(wrong_day)) == rule

    var misdated = copy waiting
    misdated.verify(1, "ian", wrong_day)
    expect broken_by_case("ian", waiting, misdated) == rule
  }
}

test "a certified case never changes" {
  waiting = repaired(Case(citation))
  expect broken_by_case("sue", verified_by("ian", waiting), waiting)
    == "a certified case never changes"
}

// ## Withdrawals

test "only a supervisor who neither cited nor extended a case withdraws it" {
  rule = "only a supervisor who neither cited nor extended a case withdraws it"
  for case in [cited_by_sue(), extended_by(["sue", "ian"])] {
    withdrawn = withdrawn_by("sam", case)
    expect broken_by_case("sam", case, withdrawn, event: :withdrawn("A mistake.")) is none
    for other in ["sue", "ian"] { expect broken_by_case(other, case, withdrawn) == rule }
  }

  // Nor can they extend it and withdraw it in one change.
  expect broken_by_case("sue", Case(citation), withdrawn_by("sam", extended_by(["sue"]))) == rule
}

test "a withdrawn case never changes" {
  case = Case(citation)
  expect broken_by_case("sue", withdrawn_by("sue", case), case) == "a withdrawn case never changes"
}

// ## Appeals

test "only its owner appeals a case, once and in time" {
  rule = "only its owner appeals a case, once and in time"
  (case, too_old) = (cited_on(day(-10)), cited_on(day(-11)))
  expect broken_by_case("olga", case, appealed(case), event: :appealed("Not mine.")) is none
  expect broken_by_case("olga", too_old, appealed(too_old)) == rule
  expect broken_by_case("sue", case, appealed(case)) == rule
  expect broken_by_case("ian", none, appealed(Case(citation))) == rule
  expect broken_by_case("sue", case, withdrawn_by("sue", appealed(case))) == rule

  pending = appealed(case)
  for ended in [retracted(pending), denied(pending)] {
    for revived in [case, pending] { expect broken_by_case("olga", ended, revived) == rule }
    expect broken_by_case("sue", ended, withdrawn_by("sue", pending)) == rule
  }
}

test "an appeal ends only by its owner's retraction or an independent supervisor's decision" {
  rule = "an appeal ends only by its owner's retraction or an independent supervisor's decision"
  case = Case(citation)
  for person in ["olga", "ian", "sue"] {
    expect broken_by_case(person, appealed(case), case) == rule
  }

  expect broken_by_case("sue", appealed(repaired(case)), verified_by("sue", repaired(case))) == rule
  expect broken_by_case("sue", appealed(case), withdrawn_by("sue", case)) == rule

  pending = appealed(cited_by_sue())
  for other in ["ian", "sam"] {
    expect broken_by_case(other, pending, retracted(pending)) == rule
  }

  for other in ["olga", "ian", "sue"] {
    expect broken_by_case(other, pending, denied(pending)) == rule
  }
}

// ## History

test "each change to a case is in its history" {
  expect broken_rule(
    "ian",
    office(),
    state => state.cases.put("1", Private("olga", Case(citation))),
  ) == "each change to a case is in its history"
}

test "history is never rewritten" {
  var before = office()
  before.history.put(("1", 1), Private("olga", cited_entry))
  forged = Private("olga", Entry { ..cited_entry, by: "sue" })
  rule = "history is never rewritten"
  expect broken_rule("sue", before, state => state.history.put(("1", 1), forged)) == rule
  expect broken_rule("sue", before, state => state.history.remove(("1", 1))) == rule
}

// Returns the rule that Ian would break by citing Olga in case "1", and recording it like this.
fn broken_by_entry(entry: Entry, owner_id: Str = "olga") -> Text? {
  broken_rule("ian", office(), state => {
    state.cases.put("1", Private("olga", Case(citation)))
    state.history.put(("1", 1), Private(owner_id, entry))
  })
}

test "a history entry says who really acted, and when" {
  rule = "a history entry says who really acted, and when"
  expect broken_by_entry(cited_entry) is none
  expect broken_by_entry(Entry { ..cited_entry, by: "sue" }) == rule
  expect broken_by_entry(Entry { ..cited_entry, at: Moment.epoch() + 1s }) == rule
}

test "a history entry belongs to its case's owner" {
  rule = "a history entry belongs to its case's owner"
  expect broken_by_entry(cited_entry, "otto") == rule
  expect broken_rule("ian", office(), state => {
    state.history.put(("no such case", 1), Private("olga", cited_entry))
  }) == rule
}

const agreement = "a new history entry comes next, and says what happened to its case"

// Each kind of event, with the right numbers for the steps below and with wrong ones.
fn events() -> List<Event> {
  var all: List<Event> = [
    :appealed("Not mine."),
    :appeal_retracted("It's mine."),
    :appeal_denied("It's yours."),
    :withdrawn("A mistake."),
  ]
  for deadline in [day(30), day(31), day(32), day(50)] {
    all.push(:cited(deadline))
    for days in 0..=2 { all.push(:extended(days, "Rain.", deadline)) }
  }

  for repair in 0..=3 {
    all.push(:repair_uploaded(repair, "Done."))
    all.push(:repair_rejected(repair, "Loose."))
    all.push(:repair_verified(repair, "Sound."))
  }

  all
}

// Expects that a change can be recorded as `right` and as nothing else, or if that's none, not at
// all.
fn expect_only_record(user_id: Str, was: Case?, now: Case, right: Event?) {
  for event in events() {
    broken = broken_by_case(user_id, was, now, event: event)
    if event == right { expect broken is none } else { expect broken == agreement }
  }
}

test "a step can only be recorded as what it was" {
  reopened = after_rejection(repaired(Case(citation)))
  waiting = repaired(reopened)
  expect_only_record("ian", none, Case(citation), :cited(day(30)))
  expect_only_record(
    "sue",
    extended_by(["ian"]),
    extended_by(["ian", "sue"]),
    :extended(1, "Rain.", day(32)),
  )
  expect_only_record("olga", reopened, waiting, :repair_uploaded(2, "Done."))
  expect_only_record("sue", waiting, after_rejection(waiting), :repair_rejected(2, "Loose."))
  expect_only_record("sue", waiting, verified_by("sue", waiting), :repair_verified(2, "Sound."))
  for case in [reopened, waiting] {
    expect_only_record("sue", case, withdrawn_by("sue", case), :withdrawn("A mistake."))
    pending = appealed(case)
    expect_only_record("olga", case, pending, :appealed("Not mine."))
    expect_only_record("olga", pending, retracted(pending), :appeal_retracted("It's mine."))
    expect_only_record("sue", pending, denied(pending), :appeal_denied("It's yours."))
    expect_only_record("sue", pending, withdrawn_by("sue", pending), :withdrawn("A mistake."))
  }
}

test "an entry can't stand for no step, for two, or for one that's undone" {
  case = Case(citation)
  (waiting, extended) = (repaired(case), extended_by(["ian"]))
  expect_only_record("ian", case, case, none)
  expect_only_record("ian", none, extended, none)
  expect_only_record("ian", none, waiting, none)
  expect_only_record("ian", waiting, after_rejection(repaired(extended)), none)
  expect_only_record("ian", after_rejection(waiting), waiting, none)
  expect_only_record("olga", case, case, none)
  expect_only_record("olga", case, appealed(waiting), none)
  expect_only_record("olga", appealed(case), retracted(appealed(waiting)), none)
  expect_only_record("sue", appealed(waiting), verified_by("sue", denied(appealed(waiting))), none)
  expect_only_record("sue", appealed(case), withdrawn_by("sue", denied(appealed(case))), none)
  expect_only_record("olga", case, repaired(after_rejection(waiting)), none)
  expect_only_record("olga", repaired(after_rejection(waiting)), waiting, none)
}

test "a history has no gaps, and no step twice" {
  positions: List<Int> = each([2], [0], [1, 2])
  expect broken_rule("ian", office(), state => {
    state.cases.put("1", Private("olga", Case(citation)))
    for position in positions {
      state.history.put(("1", position), Private("olga", cited_entry))
    }
  }) == agreement
}
