// Reads a list of cases a page at a time, earliest deadline first.
//
// An extension moves a case down the index, perhaps past a reader who has already seen it. So until
// they reach the end, a case keeps the place that it had at their first page.
import codec
import json { Json }
import time { Date }
import server/store
import ./access { Viewer }
import ./address
import ./case_indexes { CaseIndexes, ListKey, Selection }
import ./paging { PageSize }
import ./state { State }
import ./views { CaseView }
import ./violation { Address, Case, Status }

// `citations_at_address` is left out unless an address was asked for, and is never null.
pub data CasesPage { cases: List<CaseView>, next: Text?, citations_at_address: Int?? = none }
pub CasesPage is Json { writes_null = true }

// A page ends early once its cases take this much JSON, so that long ones can't make it huge.
const full_page_bytes = 2_000_000

// Where a case comes in a list: its deadline at the first page, and then its id.
type Place = (Date, Text)

// What it takes to read one page of one list. `has_any_moved` is true if any case of `owner_id`'s
// has been extended since the first page.
type Reading {
  state: read State,
  viewer: read Viewer,
  owner_id: Str,
  selection: Selection,
  today: Date,
  cursor: Cursor,
  has_any_moved: Bool,
}

pub fn page(
  state: State,
  viewer: Viewer,
  at_address: Address?,
  selection: Selection,
  from: Str,
  limit: PageSize,
  today: Date,
) -> CasesPage {
  owner_id = viewer.listed_owner()
  address_key = at_address.map(typed => address.key(typed))
  list_name = name_of_list(owner_id, selection, address_key)
  latest = latest_extension(state, owner_id)
  cursor = parse_cursor(list_name, from) else Cursor { list_name, since: latest, last: none }
  has_any_moved = latest != cursor.since
  reading = Reading { state, viewer, owner_id, selection, today, cursor, has_any_moved }
  match address_key {
    some(key) => reading.page_at_address(key, limit)
    // One more than fits shows whether there's another page.
    none => reading.fill_page(reading.next_places(limit + 1), limit)
  }
}

// Shows as many of these places' cases as fit. It passes over those that aren't in the list, since
// a building's places are for all of its cases.
fn Reading.fill_page(self, places: [Place], limit: PageSize) -> CasesPage {
  var cases = List<CaseView>(), bytes = 0, last_shown: Place? = none
  for (deadline, id) in places {
    case = @case_in_list(id) else continue
    if cases.size == limit or bytes >= full_page_bytes {
      return CasesPage { cases, next: last_shown.map(place => @cursor.text_after(place)) }
    }

    view = views.of_case(id, case, @today)
    bytes += json.encode(view).size
    cases.push(view)
    last_shown = (deadline, id)
  }

  CasesPage { cases, next: none }
}

// Returns none if this case isn't in the list today.
fn Reading.case_in_list(self, id: Str) -> Case? {
  case = access.case(@state, @viewer, id)
  if @selection.includes(case, @today) { case } else { none }
}

// The deadline that a case had at the first page, given the one that it has now.
fn Reading.first_deadline(self, case_id: Str, deadline: Date) -> Date {
  if not @has_any_moved { return deadline }

  var days_added = 0
  for row in @state.history.all().under(case_id).reversed() {
    entry =
      access.read_row(@viewer, row.value()) else panic("whoever lists a case may read its history")
    if entry.id is not some(id) or id <= @cursor.since { break }
    if entry.event is :extended(days, _, _) { days_added += days }
  }

  violation.days_after(deadline, -days_added)
}

// ## Cursors

// `since` is the id of the latest extension at the first page, and `last` is the last place shown.
// Both are about the reader's own list, so a cursor tells an owner nothing of anyone else's cases.
data Cursor { list_name: Text, since: Text, last: Place? }

// An address is in hex, so that it has no dot and is safe in a URL.
fn name_of_list(owner_id: Str, selection: Selection, address_key: Str?) -> Text {
  name = "{owner_id}.{selection.name}"
  if address_key is some(key) { "{name}-{codec.hex(key)}" } else { name }
}

fn latest_extension(state: State, owner_id: Str) -> Text {
  latest = state.history.all_by(it => it.extensions).under(owner_id).reversed().limit(1)
  latest.map(row => row.walk_key().1).first() else ""
}

// The `next` of a page that ends at this place. A reader may keep one across an upgrade, so
// `parse_cursor` has to go on reading this form.
fn Cursor.text_after(self, place: Place) -> Text { "{@list_name}.{@since}.{place.0}.{place.1}" }

// Returns none unless this is a `next` from the same list.
fn parse_cursor(list_name: Str, text: Str) -> Cursor? {
  [since, deadline, id] = (try text.strip_prefix("{list_name}.")).split('.').list() else return none
  Cursor { list_name, since, last: (try Date.parse(deadline), id) }
}

// ## Lists without an address

// The places of the list's next `count` cases, in order. The indexes have a case under every
// deadline that it has had, and this passes over all but the one that it had at the first page. It
// stops once it has enough, so the pages of a list share that work between them.
fn Reading.next_places(self, count: Int) -> List<Place> {
  if not @has_any_moved { return @candidates_after(@cursor.last, count) }

  var places = List<Place>(), last = @cursor.last, first_deadlines = Map<Text, Date?>()
  while places.size < count {
    candidates = @candidates_after(last, count)
    last = candidates.last() else break
    for (deadline, id) in candidates {
      // A former deadline can lead to a case that's no longer overdue. If that were left for
      // `fill_page` to drop, it would count as one of the `count`, and the list could end early.
      first_deadline = first_deadlines.get_or_insert_by(id, () => {
        @case_in_list(id).map(case => @first_deadline(id, case.deadline))
      })

      if deadline == first_deadline { places.push((deadline, id)) }
    }
  }

  places.truncate(count)
  places
}

// The first `count` places after `last` that the indexes have for this list, in order. Those are
// its cases' current deadlines, and their former ones too once any case has moved.
fn Reading.candidates_after(self, last: Place?, count: Int) -> List<Place> {
  var places = List<Place>()
  for part in @selection.parts() {
    places.append(@read_index(it => it.listed, part, last, count))
    if @has_any_moved {
      places.append(@read_index(it => it.formerly_listed, part, last, count))
    }
  }

  places.sort()
  places.truncate(count)
  places
}

// The first `count` places after `last` that one index has for one part of the list.
fn Reading.read_index(
  self,
  index: pure fn(CaseIndexes) -> store.Index<ListKey>,
  part: Selection,
  last: Place?,
  count: Int,
) -> List<Place> {
  var rows = @state.cases.all_by(index).under((@owner_id, part.name))
  if last is some((deadline, id)) { rows = rows.after((@owner_id, part.name, deadline, id)) }
  if @selection is :overdue { rows = rows.before((@owner_id, part.name, @today)) }
  rows.limit(count).map(row => {
    (_, _, deadline, id) = row.walk_key()
    (deadline, id)
  })
}

// ## One building's lists

// What the index of addresses has of a case.
data BuildingCase { id: Text, deadline: Date, is_withdrawn: Bool }

fn Reading.page_at_address(self, address_key: Str, limit: PageSize) -> CasesPage {
  building = @cases_at(address_key)
  var filled = @fill_page(@places_in_building(building), limit)
  filled.citations_at_address = some(building.count(case => not case.is_withdrawn))
  filled
}

// An owner gets only their own cases, or the count would tell them that another's exist.
fn Reading.cases_at(self, address_key: Str) -> List<BuildingCase> {
  var rows = @state.cases.all_by(it => it.at_address).under(address_key)
  if @owner_id != case_indexes.every_owner { rows = rows.under((address_key, @owner_id)) }
  rows.map(row => {
    (_, _, status, deadline) = row.walk_key()
    BuildingCase { id: row.key(), deadline, is_withdrawn: status == Status.withdrawn.name }
  })
}

// The places that follow the cursor, in order, whether or not their cases are in this list. It
// reads only these cases' histories, so it takes no longer however many others were extended.
fn Reading.places_in_building(self, building: [BuildingCase]) -> List<Place> {
  var places = List<Place>()
  for case in building {
    place: Place = (@first_deadline(case.id, case.deadline), case.id)
    if @cursor.last is not some(last) or place > last { places.push(place) }
  }

  places.sort()
  places
}
