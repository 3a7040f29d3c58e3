// A case, from its citation to its certificate. Only this module can make or change one, so Case's
// claims hold of every case that's stored.
import time { Date }
import server/store
import ./severity { Days, Terms }

pub type Address = Text where not it.is_blank() and it.char_count() <= 300
pub type Statement = Text where not it.is_blank() and it.char_count() <= 10_000

// What the inspector cited. `terms` is the severity's row as it was that day, so that a later
// change to the table moves neither the deadline nor the cap.
pub data Citation {
  owner_id: Text,
  address: Address,
  description: Statement,
  severity: Text,
  terms: Terms,
  cited_by: Text,
  cited_on: Date,
}

pub type ExtraDays = Days where it >= 1
pub data Extension { granted_by: Text, days: ExtraDays }

// `deadline` is the last day on which the case isn't overdue.
pub type Case {
  pub readonly citation: Citation,
  pub readonly deadline: Date,
  pub readonly extensions: List<Extension> = [],
}
  // The deadline is the table's, plus the extensions.
  claim time.days_between(@citation.cited_on, @deadline)
    == @citation.terms.correction_days + @extensions.sum(extension => extension.days)
  // However it got there, the deadline isn't earlier than the table's, or later than the cap
  // allows.
  claim @citation.terms.correction_days
    <= time.days_between(@citation.cited_on, @deadline)
    <= @citation.terms.correction_days + @citation.terms.extension_cap_days

pub type Refusal = past_cap(days_left: Int)

pub Case is store.Row

pub fn Case.new(citation: Citation) -> Case {
  claim result.citation == citation and result.extensions.is_empty()

  Case { citation, deadline: days_after(citation.cited_on, citation.terms.correction_days) }
}

pub fn Case.is_overdue(self, today: Date) -> Bool { today > @deadline }

// The furthest that extensions can carry the deadline.
pub fn Case.latest_deadline(self) -> Date {
  terms = @citation.terms
  days_after(@citation.cited_on, terms.correction_days + terms.extension_cap_days)
}

pub fn Case.extension_days_left(self) -> Int { time.days_between(@deadline, @latest_deadline()) }

// Adds to the current deadline, even if that has passed. An extension that doesn't fit under the
// cap is refused whole, and not cut short.
pub fn Case.extend(edit self, granted_by: Str, days: ExtraDays) {
  claim succeeds
    == ((old @extensions).sum(extension => extension.days) + days
      <= @citation.terms.extension_cap_days)
  claim if succeeds {
    @extensions == old @extensions + [Extension { granted_by, days }]
  }

  claim @citation == old @citation
  claim if fails { identical(self, old self) }

  days_left = @extension_days_left()
  if days > days_left { fail Refusal.past_cap(days_left) }
  @deadline = days_after(@deadline, days)
  @extensions.push(Extension { granted_by, days })
}

fn days_after(date: Date, days: Int) -> Date {
  claim time.days_between(date, result) == days

  date.plus_days(days) else panic("the clock isn't near the year 9999")
}
