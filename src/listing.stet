// The index by which cases are listed, earliest deadline first. Every list is one range of it, so
// no list scans cases that it won't show.
import time { Date }
import server/private_rows { Private }
import server/store
import ./violation { Case }

pub type Selection = all | open | awaiting_reinspection | certified | overdue

// In place of an owner's id, this stands for all of them. No id is empty.
pub const every_owner = ""

// A key is an owner, a Selection's name and the deadline.
pub data CaseIndexes { listed: store.Index<(Text, Text, Date)> }

pub CaseIndexes is store.Indexes<Text, Private<Case>> {
  fn add_keys(edit self, _id: Text, stored: Private<Case>) {
    case = stored.read_for_index(@listed)
    (deadline, selections) = (case.deadline, selections_of(case))
    for owner_id in [stored.owner[..], every_owner] {
      for selection in selections { @listed.add((owner_id, selection.name, deadline)) }
    }
  }
}

// A case becomes overdue without being saved again. So every case that could be is filed under
// `overdue`, and a list of those stops before today.
fn selections_of(case: Case) -> List<Selection> {
  claim result.has(:all)
  claim result.has(:open) == (case.status is :open)
  claim result.has(:awaiting_reinspection) == (case.status is :awaiting_reinspection)
  claim result.has(:certified) == (case.certificate is not none)
  claim result.has(:overdue) == (case.certificate is none)
  claim every selection in result { result.count(other => other == selection) == 1 }

  match case.status {
    :open => [:all, :open, :overdue]
    :awaiting_reinspection => [:all, :awaiting_reinspection, :overdue]
    :certified => [:all, :certified]
  }
}
