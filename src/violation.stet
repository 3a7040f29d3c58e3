// A case, from its citation to its certificate. Only this module can make or change one, so Case's
// claims hold of every case that's stored.
import time { Date }
import server/store
import ./severity { Terms }

pub type Address = Text where not it.is_blank() and it.char_count() <= 300
pub type Statement = Text where not it.is_blank() and it.char_count() <= 10_000

// What the inspector cited. `terms` is the severity's row as it was that day, so that a later
// change to the table moves neither the deadline nor the cap.
pub data Citation {
  owner_id: Text,
  address: Address,
  description: Statement,
  severity: Text,
  terms: Terms,
  cited_by: Text,
  cited_on: Date,
}

// `deadline` is the last day on which the case isn't overdue.
pub type Case { pub readonly citation: Citation, pub readonly deadline: Date }
  claim time.days_between(@citation.cited_on, @deadline) == @citation.terms.correction_days

pub Case is store.Row

pub fn Case.new(citation: Citation) -> Case {
  claim result.citation == citation

  Case { citation, deadline: days_after(citation.cited_on, citation.terms.correction_days) }
}

pub fn Case.is_overdue(self, today: Date) -> Bool { today > @deadline }

fn days_after(date: Date, days: Int) -> Date {
  claim time.days_between(date, result) == days

  date.plus_days(days) else panic("the clock isn't near the year 9999")
}
