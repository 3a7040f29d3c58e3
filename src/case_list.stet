// Reads a list of cases a page at a time, earliest deadline first.
//
// An extension moves a case down the index, perhaps past a reader who has already seen it. So until
// they reach the end, a case keeps the place that it had at their first page.
import codec
import json { Json }
import time { Date }
import ./access { Viewer }
import ./address
import ./listing { Selection }
import ./paging { PageSize }
import ./state { State }
import ./views { CaseView }
import ./violation { Address, Status }

// `citations_at_address` is left out unless an address was asked for, and is never null.
pub data CasesPage { cases: List<CaseView>, next: Text?, citations_at_address: Int?? }
pub CasesPage is Json { writes_null = true }

// A page ends early once its cases take this much JSON, so that long ones can't make it huge.
const full_page_bytes = 2_000_000

// Where a case comes in a list: its deadline at the first page, and then its id.
type Place = (Date, Text)

// `since` is the id of the latest extension at the first page, and `last` is the last place shown.
// Both are about the reader's own list, so a cursor tells an owner nothing of anyone else's cases.
data Cursor { since: Text, last: Place? }

pub fn page(
  state: State,
  viewer: Viewer,
  at_address: Address?,
  selection: Selection,
  from: Str,
  limit: PageSize,
  today: Date,
) -> CasesPage {
  owner_id = viewer.listed_owner()
  address_key = at_address.map(typed => address.key(typed))
  list_name = name_of_list(owner_id, selection, address_key)
  cursor = parse_cursor(list_name, from)
    else Cursor { since: latest_extension(state, owner_id), last: none }

  building = address_key.map(key => cases_at(state, owner_id, key))
  citations_at_address = building.map(filed => some(filed.count(case => not case.is_withdrawn)))
  places = match building {
    some(filed) => places_in_building(state, viewer, filed, cursor)
    // One more than fits shows whether there's another page.
    none => next_places(state, viewer, selection, cursor, limit + 1, today)
  }

  var cases = List<CaseView>(), bytes = 0, next = ""
  for (deadline, id) in places {
    case = access.case(state, viewer, id)
    if not selection.includes(case, today) { continue }
    if cases.size == limit or bytes >= full_page_bytes {
      return CasesPage { cases, next, citations_at_address }
    }

    view = views.of_case(id, case, today)
    bytes += json.encode(view).size
    cases.push(view)
    next = "{list_name}.{cursor.since}.{deadline}.{id}"
  }

  CasesPage { cases, next: none, citations_at_address }
}

// This begins a `next`. An address is in hex, so that it has no dot and is safe in a URL.
fn name_of_list(owner_id: Str, selection: Selection, address_key: Str?) -> Text {
  name = "{owner_id}.{selection.name}"
  if address_key is some(key) { "{name}-{codec.hex(key)}" } else { name }
}

// Returns none unless this is a `next` from the same list.
fn parse_cursor(list_name: Str, text: Str) -> Cursor? {
  [since, deadline, id] = (try text.strip_prefix("{list_name}.")).split('.').list() else return none
  Cursor { since, last: (try Date.parse(deadline), id) }
}

fn latest_extension(state: State, owner_id: Str) -> Text {
  latest = state.history.all_by(it => it.extensions).under(owner_id).reversed().limit(1)
  latest.map(row => row.walk_key().1).first() else ""
}

// The places that follow the cursor, in order: those of the list's next `count` cases that haven't
// moved, and of every case that has, whether or not it's in this list.
fn next_places(
  state: State,
  viewer: Viewer,
  selection: Selection,
  cursor: Cursor,
  count: Int,
  today: Date,
) -> List<Place> {
  (owner_id, name) = (viewer.listed_owner(), selection.name)
  moved = deadlines_before_moving(state, viewer, cursor.since)
  var rows = state.cases.all_by(it => it.listed).under((owner_id, name))
  if cursor.last is some((deadline, id)) { rows = rows.after((owner_id, name, deadline, id)) }
  if selection is :overdue { rows = rows.before((owner_id, name, today)) }

  var places = List<Place>()
  for row in take rows {
    if places.size == count { break }
    (_, _, deadline, id) = row.walk_key()
    if not moved.has(id) { places.push((deadline, id)) }
  }

  for id, deadline in moved {
    place: Place = (deadline, id)
    if cursor.last is not some(last) or place > last { places.push(place) }
  }

  places.sort()
  places
}

// For each of the viewer's cases that was extended after `since`, the deadline that it had before.
fn deadlines_before_moving(state: State, viewer: Viewer, since: Str) -> Map<Text, Date> {
  owner_id = viewer.listed_owner()
  var deadlines = Map<Text, Date>()
  for row in state.history.all_by(it => it.extensions).under(owner_id).after((owner_id, since)) {
    (case_id, _) = row.key()
    some(:extended(days, _, deadline)) = access.read_row(viewer, row.value())?.event
      else panic("this index has only extensions, under those who may read them")
    _ = deadlines.get_or_insert(case_id, violation.days_after(deadline, -days))
  }

  deadlines
}

// What the index has of a case at an address.
data Filed { id: Text, deadline: Date, is_withdrawn: Bool }

// An owner gets only their own cases, or the count would tell them that another's exist.
fn cases_at(state: State, owner_id: Str, address_key: Str) -> List<Filed> {
  var rows = state.cases.all_by(it => it.at_address).under(address_key)
  if owner_id != listing.every_owner { rows = rows.under((address_key, owner_id)) }
  rows.map(row => {
    (_, _, status, deadline) = row.walk_key()
    Filed { id: row.key(), deadline, is_withdrawn: status == Status.withdrawn.name }
  })
}

// The places that follow the cursor, in order, whether or not their cases are in this list. It
// reads only these cases' histories, so it takes no longer however many others were extended.
fn places_in_building(
  state: State,
  viewer: Viewer,
  building: [Filed],
  cursor: Cursor,
) -> List<Place> {
  has_any_moved = latest_extension(state, viewer.listed_owner()) != cursor.since
  var places = List<Place>()
  for case in building {
    days = if has_any_moved { days_added(state, viewer, case.id, cursor.since) } else { 0 }
    place: Place = (violation.days_after(case.deadline, -days), case.id)
    if cursor.last is not some(last) or place > last { places.push(place) }
  }

  places.sort()
  places
}

// How far this case's deadline has been extended after `since`.
fn days_added(state: State, viewer: Viewer, case_id: Str, since: Str) -> Int {
  var total = 0
  for row in state.history.all().under(case_id).reversed() {
    entry =
      access.read_row(viewer, row.value()) else panic("whoever lists a case may read its history")
    if entry.id is not some(id) or id <= since { break }
    if entry.event is :extended(days, _, _) { total += days }
  }

  total
}
