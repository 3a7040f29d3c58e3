// The indexes by which case_list.stet lists cases, earliest deadline first. Every list is drawn
// from one range of them, so it doesn't have to scan the office's other cases.
import time { Date }
import server/private_rows { Private }
import server/store
import ./address
import ./history { Entry }
import ./violation { Case }

pub type Selection = all | open | awaiting_reinspection | certified | withdrawn | appealed | overdue

pub fn Selection.includes(self, case: Case, today: Date) -> Bool {
  claim result == match self {
    :all => true
    :open => case.status is :open
    :awaiting_reinspection => case.status is :awaiting_reinspection
    :certified => case.certificate is not none
    :withdrawn => case.status is :withdrawn
    :appealed => case.appeal is :pending
    :overdue => case.certificate is none and case.status is not :withdrawn and today > case.deadline
  }

  if self is :overdue { case.is_overdue(today) } else { selections_of(case).has(self) }
}

// In place of an owner's id, this stands for all of them. No id is empty.
pub const every_owner = ""

pub data CaseIndexes {
  // A key is an owner, a Selection's name, the deadline and the case's id.
  listed: store.Index<(Text, Text, Date, Text)>,
  // A key is an `address.key`, the owner, the Status's name and the deadline. A building has few
  // cases, so each has just one key, which takes far less memory than one for every list.
  at_address: store.Index<(Text, Text, Text, Date)>,
}

pub CaseIndexes is store.Indexes<Text, Private<Case>> {
  fn add_keys(edit self, id: Text, stored: Private<Case>) {
    case = stored.read_for_index(@listed)
    (deadline, selections) = (case.deadline, selections_of(case))
    for owner_id in [stored.owner[..], every_owner] {
      for selection in selections { @listed.add((owner_id, selection.name, deadline, id)) }
    }

    @at_address.add((address.key(case.citation.address), stored.owner, case.status.name, deadline))
  }
}

// Finds extensions in the order that they were granted. A key is an owner and the entry's id.
pub data HistoryIndexes { extensions: store.Index<(Text, Text)> }

pub HistoryIndexes is store.Indexes<(Text, Int), Private<Entry>> {
  fn add_keys(edit self, _key: (Text, Int), stored: Private<Entry>) {
    entry = stored.read_for_index(@extensions)
    (:extended(_, _, _), some(id)) = (entry.event, entry.id) else return
    for owner_id in [stored.owner[..], every_owner] { @extensions.add((owner_id, id)) }
  }
}

// A case becomes overdue without being saved again. So every case that could be is filed under
// `overdue`, and a list of those stops before today.
fn selections_of(case: Case) -> List<Selection> {
  claim result.has(:all)
  claim result.has(:open) == (case.status is :open)
  claim result.has(:awaiting_reinspection) == (case.status is :awaiting_reinspection)
  claim result.has(:certified) == (case.certificate is not none)
  claim result.has(:withdrawn) == (case.status is :withdrawn)
  claim result.has(:appealed) == (case.appeal is :pending)
  claim result.has(:overdue) == (case.certificate is none and case.status is not :withdrawn)
  claim every selection in result { result.count(other => other == selection) == 1 }

  var selections: List<Selection> = match case.status {
    :open => [:all, :open, :overdue]
    :awaiting_reinspection => [:all, :awaiting_reinspection, :overdue]
    :certified => [:all, :certified]
    :withdrawn => [:all, :withdrawn]
  }

  if case.appeal is :pending { selections.push(:appealed) }
  selections
}
