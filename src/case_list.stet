// Reads a list of cases a page at a time, earliest deadline first.
//
// An extension moves a case down the index, perhaps past a reader who has already seen it. So until
// they reach the end, a case keeps the place that it had at their first page.
import codec
import json { Json }
import time { Date }
import ./access { Viewer }
import ./address
import ./listing { Selection }
import ./paging { PageSize }
import ./state { State }
import ./views { CaseView }
import ./violation { Address }

// `citations_at_address` is left out unless an address was asked for, and is never null.
pub data CasesPage { cases: List<CaseView>, next: Text?, citations_at_address: Int?? }
pub CasesPage is Json { writes_null = true }

// A page ends early once its cases take this much JSON, so that long ones can't make it huge.
const full_page_bytes = 2_000_000

// Where a case comes in a list: its deadline at the first page, and then its id.
type Place = (Date, Text)

// `since` is the id of the latest extension at the first page, and `last` is the last place shown.
// Both are about the reader's own list, so a cursor tells an owner nothing of anyone else's cases.
data Cursor { since: Text, last: Place? }

pub fn page(
  state: State,
  viewer: Viewer,
  at_address: Address?,
  selection: Selection,
  from: Str,
  limit: PageSize,
  today: Date,
) -> CasesPage {
  owner_id = viewer.listed_owner()
  address_key = at_address.map(typed => address.key(typed)) else listing.every_address
  list_name = name_of_list(owner_id, address_key, selection)
  cursor = parse_cursor(list_name, from) else first_cursor(state, owner_id)

  citations_at_address = at_address.map(_ => some(count_citations(state, owner_id, address_key)))
  var cases = List<CaseView>(), bytes = 0, next = ""

  // One more than fits shows whether there's another page.
  for (deadline, id) in next_places(
    state,
    viewer,
    address_key,
    selection,
    cursor,
    limit + 1,
    today,
  ) {
    case = access.case(state, viewer, id)
    if not selection.includes(case, today) { continue }
    if cases.size == limit or bytes >= full_page_bytes {
      return CasesPage { cases, next, citations_at_address }
    }

    view = views.of_case(id, case, today)
    bytes += json.encode(view).size
    cases.push(view)
    next = "{list_name}.{cursor.since}.{deadline}.{id}"
  }

  CasesPage { cases, next: none, citations_at_address }
}

// A withdrawn case was the office's mistake, so it doesn't count. Like a list, this covers only an
// owner's own cases, or they could tell that another's exist.
fn count_citations(state: State, owner_id: Str, address_key: Str) -> Int {
  all = state.cases.all_by(it => it.listed).under((owner_id, address_key, Selection.all.name))
  withdrawn =
    state.cases.all_by(it => it.listed).under((owner_id, address_key, Selection.withdrawn.name))
  all.count() - withdrawn.count()
}

// This begins a `next`. An address is in hex, so that it has no dot and is safe in a URL.
fn name_of_list(owner_id: Str, address_key: Str, selection: Selection) -> Text {
  name = "{owner_id}.{selection.name}"
  if address_key == listing.every_address { name } else { "{name}-{codec.hex(address_key)}" }
}

// Returns none unless this is a `next` from the same list.
fn parse_cursor(list_name: Str, text: Str) -> Cursor? {
  [since, deadline, id] = (try text.strip_prefix("{list_name}.")).split('.').list() else return none
  Cursor { since, last: (try Date.parse(deadline), id) }
}

fn first_cursor(state: State, owner_id: Str) -> Cursor {
  latest = state.history.all_by(it => it.extensions).under(owner_id).reversed().limit(1)
  Cursor { since: latest.map(row => row.walk_key().1).first() else "", last: none }
}

// The places that follow the cursor, in order: those of the list's next `count` cases that haven't
// moved, and of every case at its address that has, whether or not it's in the selection.
fn next_places(
  state: State,
  viewer: Viewer,
  address_key: Str,
  selection: Selection,
  cursor: Cursor,
  count: Int,
  today: Date,
) -> List<Place> {
  (owner_id, name) = (viewer.listed_owner(), selection.name)
  moved = deadlines_before_moving(state, viewer, address_key, cursor.since)
  var rows = state.cases.all_by(it => it.listed).under((owner_id, address_key, name))
  if cursor.last is some((deadline, id)) {
    rows = rows.after((owner_id, address_key, name, deadline, id))
  }

  if selection is :overdue { rows = rows.before((owner_id, address_key, name, today)) }

  var places = List<Place>()
  for row in take rows {
    if places.size == count { break }
    (_, _, _, deadline, id) = row.walk_key()
    if not moved.has(id) { places.push((deadline, id)) }
  }

  for id, deadline in moved {
    place: Place = (deadline, id)
    if cursor.last is not some(last) or place > last { places.push(place) }
  }

  places.sort()
  places
}

// For each of the viewer's cases at this address that was extended after `since`, the deadline that
// it had before.
fn deadlines_before_moving(
  state: State,
  viewer: Viewer,
  address_key: Str,
  since: Str,
) -> Map<Text, Date> {
  var deadlines = Map<Text, Date>()
  for entry_key in extensions_after(state, viewer.listed_owner(), address_key, since) {
    (case_id, _) = entry_key
    stored = state.history.get(entry_key) else panic("an index has only rows that exist")
    some(:extended(days, _, deadline)) = access.read_row(viewer, stored)?.event
      else panic("these indexes have only extensions, under those who may read them")
    _ = deadlines.get_or_insert(case_id, violation.days_after(deadline, -days))
  }

  deadlines
}

// Where the history has the extensions that came after `since`, with each case's earliest first.
fn extensions_after(
  state: State,
  owner_id: Str,
  address_key: Str,
  since: Str,
) -> List<(Text, Int)> {
  everywhere = state.history.all_by(it => it.extensions).under(owner_id).after((owner_id, since))
  if address_key == listing.every_address { return everywhere.keys() }
  if everywhere.count() == 0 { return [] }

  // A history entry has no address. Going by the building's cases takes no longer however many
  // others were extended.
  case_ids =
    state.cases.all_by(it => it.listed).under((owner_id, address_key, Selection.all.name)).keys()
  case_ids.flat_map(id => {
    state.history.all_by(it => it.case_extensions).under(id).after((id, since)).keys()
  })
}
