// The indexes by which case_list.stet lists cases, earliest deadline first. Every list is drawn
// from a few ranges of them, so it doesn't have to scan the office's other cases.
import time { Date }
import server/private_rows { Private }
import server/store
import ./address
import ./history { Entry }
import ./violation { Case }

pub type Selection = all | open | awaiting_reinspection | certified | withdrawn | appealed | overdue

pub fn Selection.includes(self, case: Case, today: Date) -> Bool {
  claim result == match self {
    :all => true
    :open => case.status is :open
    :awaiting_reinspection => case.status is :awaiting_reinspection
    :certified => case.certificate is not none
    :withdrawn => case.status is :withdrawn
    :appealed => case.appeal is :pending
    :overdue => case.certificate is none and case.status is not :withdrawn and today > case.deadline
  }

  // No case is in two parts of a list, or it would be shown twice.
  claim @parts().count(part => parts_with(case).has(part)) <= 1

  filed_under = parts_with(case)
  @parts().any(part => filed_under.has(part)) and (self is not :overdue or today > case.deadline)
}

// The lists that this one is merged from. `all` and `overdue` have no keys of their own, which
// saves memory. A case becomes overdue without being saved again, so that list stops before today.
pub fn Selection.parts(self) -> List<Selection> {
  match self {
    :all => [:open, :awaiting_reinspection, :certified, :withdrawn]
    :overdue => [:open, :awaiting_reinspection]
    else => [self]
  }
}

// In place of an owner's id, this stands for all of them. No id is empty.
pub const every_owner = ""

// An owner, the name of one of `Selection.parts`, a deadline and the case's id.
pub type ListKey = (Text, Text, Date, Text)

pub data CaseIndexes {
  // This has a case under its current deadline.
  listed: store.Index<ListKey>,
  // This has it under each deadline that it had before an extension.
  formerly_listed: store.Index<ListKey>,
  // A key is an `address.key`, the owner, the Status's name and the deadline. A building has few
  // cases, so each has just one key, which takes far less memory than one for every list.
  at_address: store.Index<(Text, Text, Text, Date)>,
}

pub CaseIndexes is store.Indexes<Text, Private<Case>> {
  fn add_keys(edit self, id: Text, stored: Private<Case>) {
    case = stored.read_for_index(@listed)
    (deadline, parts) = (case.deadline, parts_with(case))
    for owner_id in [stored.owner[..], every_owner] {
      for part in parts {
        var key: ListKey = (owner_id, part.name, copy deadline, id)
        @listed.add(key)
        for extension in reverse case.extensions {
          key.2 = violation.days_after(key.2, -extension.days)
          @formerly_listed.add(key)
        }
      }
    }

    @at_address.add((address.key(case.citation.address), stored.owner, case.status.name, deadline))
  }
}

// Finds extensions in the order that they were granted. A key is an owner and the entry's id.
pub data HistoryIndexes { extensions: store.Index<(Text, Text)> }

pub HistoryIndexes is store.Indexes<(Text, Int), Private<Entry>> {
  fn add_keys(edit self, _key: (Text, Int), stored: Private<Entry>) {
    entry = stored.read_for_index(@extensions)
    (:extended(_, _, _), some(id)) = (entry.event, entry.id) else return
    for owner_id in [stored.owner[..], every_owner] { @extensions.add((owner_id, id)) }
  }
}

// The lists that a case is filed under.
fn parts_with(case: Case) -> List<Selection> {
  by_status: Selection = match case.status {
    :open => :open
    :awaiting_reinspection => :awaiting_reinspection
    :certified => :certified
    :withdrawn => :withdrawn
  }

  if case.appeal is :pending { [by_status, :appealed] } else { [by_status] }
}
