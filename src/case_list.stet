// Reads a list of cases a page at a time, earliest deadline first.
//
// An extension moves a case down the index, perhaps past a reader who has already seen it. So until
// they reach the end, a case keeps the place that it had at their first page.
import codec
import json { Json }
import time { Date }
import ./access { Viewer }
import ./address
import ./listing { Selection }
import ./paging { PageSize }
import ./state { State }
import ./views { CaseView }
import ./violation { Address, Status }

// `citations_at_address` is left out unless an address was asked for, and is never null.
pub data CasesPage { cases: List<CaseView>, next: Text?, citations_at_address: Int?? }
pub CasesPage is Json { writes_null = true }

// A page ends early once its cases take this much JSON, so that long ones can't make it huge.
const full_page_bytes = 2_000_000

// Where a case comes in a list: its deadline at the first page, and then its id.
type Place = (Date, Text)

// `since` is the id of the latest extension at the first page, and `last` is the last place shown.
// Both are about the reader's own list, so a cursor tells an owner nothing of anyone else's cases.
data Cursor { since: Text, last: Place? }

pub fn page(
  state: State,
  viewer: Viewer,
  at_address: Address?,
  selection: Selection,
  from: Str,
  limit: PageSize,
  today: Date,
) -> CasesPage {
  owner_id = viewer.listed_owner()
  address_key = at_address.map(typed => address.key(typed))
  list_name = name_of_list(owner_id, selection, address_key)
  cursor = parse_cursor(list_name, from)
    else Cursor { since: latest_extension(state, owner_id), last: none }

  building = address_key.map(key => cases_at(state, owner_id, key))
  citations_at_address = building.map(filed => some(filed.count(case => not case.is_withdrawn)))
  places = match building {
    some(filed) => places_in_building(state, viewer, filed, cursor)
    // One more than fits shows whether there's another page.
    none => next_places(state, viewer, selection, cursor, limit + 1, today)
  }

  var cases = List<CaseView>(), bytes = 0, next = ""
  for (deadline, id) in places {
    case = access.case(state, viewer, id)
    if not selection.includes(case, today) { continue }
    if cases.size == limit or bytes >= full_page_bytes {
      return CasesPage { cases, next, citations_at_address }
    }

    view = views.of_case(id, case, today)
    bytes += json.encode(view).size
    cases.push(view)
    next = "{list_name}.{cursor.since}.{deadline}.{id}"
  }

  CasesPage { cases, next: none, citations_at_address }
}

// This begins a `next`. An address is in hex, so that it has no dot and is safe in a URL.
fn name_of_list(owner_id: Str, selection: Selection, address_key: Str?) -> Text {
  name = "{owner_id}.{selection.name}"
  if address_key is some(key) { "{name}-{codec.hex(key)}" } else { name }
}

// Returns none unless this is a `next` from the same list.
fn parse_cursor(list_name: Str, text: Str) -> Cursor? {
  [since, deadline, id] = (try text.strip_prefix("{list_name}.")).split('.').list() else return none
  Cursor { since, last: (try Date.parse(deadline), id) }
}

fn latest_extension(state: State, owner_id: Str) -> Text {
  latest = state.history.all_by(it => it.extensions).under(owner_id).reversed().limit(1)
  latest.map(row => row.walk_key().1).first() else ""
}

// The places of the list's next `count` cases, in order. A case is filed under every deadline that
// it has had, and this passes over all but the one that it had at the first page. It stops once it
// has enough, so the pages of a list share that work between them.
fn next_places(
  state: State,
  viewer: Viewer,
  selection: Selection,
  cursor: Cursor,
  count: Int,
  today: Date,
) -> List<Place> {
  owner_id = viewer.listed_owner()
  has_any_moved = latest_extension(state, owner_id) != cursor.since
  ranges = Ranges { owner_id, selection, today, has_former_deadlines: has_any_moved }
  if not has_any_moved { return ranges.places_after(state, cursor.last, count) }

  var places = List<Place>(), last = cursor.last, first_deadlines = Map<Text, Date?>()
  while places.size < count {
    filed = ranges.places_after(state, last, count)
    last = filed.last() else break
    for (deadline, id) in filed {
      first_deadline = first_deadlines.get_or_insert_by(id, () => {
        case = access.case(state, viewer, id)
        if not selection.includes(case, today) { return none }  // It's no longer overdue.
        violation.days_after(case.deadline, -days_added(state, viewer, id, cursor.since))
      })

      if deadline == first_deadline { places.push((deadline, id)) }
    }
  }

  places.truncate(count)
  places
}

// The ranges of the indexes that a list is read from.
data Ranges { owner_id: Text, selection: Selection, today: Date, has_former_deadlines: Bool }

// The first `count` places in these ranges that follow `last`, in order.
fn Ranges.places_after(self, state: State, last: Place?, count: Int) -> List<Place> {
  var places = List<Place>()
  for part in @selection.parts() {
    for is_former in [false, true] {
      if is_former and not @has_former_deadlines { continue }
      index = if is_former {
        state.cases.all_by(it => it.formerly_listed)
      } else {
        state.cases.all_by(it => it.listed)
      }

      var rows = index.under((@owner_id, part.name))
      if last is some((deadline, id)) { rows = rows.after((@owner_id, part.name, deadline, id)) }
      if @selection is :overdue { rows = rows.before((@owner_id, part.name, @today)) }
      for row in rows.limit(count) {
        (_, _, deadline, id) = row.walk_key()
        places.push((deadline, id))
      }
    }
  }

  places.sort()
  places.truncate(count)
  places
}

// What the index has of a case at an address.
data Filed { id: Text, deadline: Date, is_withdrawn: Bool }

// An owner gets only their own cases, or the count would tell them that another's exist.
fn cases_at(state: State, owner_id: Str, address_key: Str) -> List<Filed> {
  var rows = state.cases.all_by(it => it.at_address).under(address_key)
  if owner_id != listing.every_owner { rows = rows.under((address_key, owner_id)) }
  rows.map(row => {
    (_, _, status, deadline) = row.walk_key()
    Filed { id: row.key(), deadline, is_withdrawn: status == Status.withdrawn.name }
  })
}

// The places that follow the cursor, in order, whether or not their cases are in this list. It
// reads only these cases' histories, so it takes no longer however many others were extended.
fn places_in_building(
  state: State,
  viewer: Viewer,
  building: [Filed],
  cursor: Cursor,
) -> List<Place> {
  has_any_moved = latest_extension(state, viewer.listed_owner()) != cursor.since
  var places = List<Place>()
  for case in building {
    days = if has_any_moved { days_added(state, viewer, case.id, cursor.since) } else { 0 }
    place: Place = (violation.days_after(case.deadline, -days), case.id)
    if cursor.last is not some(last) or place > last { places.push(place) }
  }

  places.sort()
  places
}

// How far this case's deadline has been extended after `since`.
fn days_added(state: State, viewer: Viewer, case_id: Str, since: Str) -> Int {
  var total = 0
  for row in state.history.all().under(case_id).reversed() {
    entry =
      access.read_row(viewer, row.value()) else panic("whoever lists a case may read its history")
    if entry.id is not some(id) or id <= since { break }
    if entry.event is :extended(days, _, _) { total += days }
  }

  total
}
