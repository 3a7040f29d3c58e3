// A case, from its citation to its certificate or its withdrawal. Only this module can make or
// change one, so Case's claims hold of every case that's stored.
import json { Json }
import time { Date }
import server/store
import ./severity { Days, Terms }

pub type Address = Text where not it.is_blank() and it.char_count() <= 300
pub type Statement = Text where not it.is_blank() and it.char_count() <= 10_000

// What the inspector cited. `terms` is the severity's row as it was that day, so that a later
// change to the table doesn't move the deadline, the cap or the last day to appeal.
pub data Citation {
  owner_id: Text,
  address: Address,
  description: Statement,
  severity: Text,
  terms: Terms,
  cited_by: Text,
  cited_on: Date,
}

pub type ExtraDays = Days where it >= 1
pub data Extension { granted_by: Text, days: ExtraDays }

pub type Status = open | awaiting_reinspection | certified | withdrawn
pub data Certificate { verified_by: Text, issued_on: Date }

// A case has one appeal at most, so it never returns to `not_filed`.
pub type Appeal = not_filed | pending | retracted | denied | granted
pub Appeal is Json { not_filed as "none" }

// `deadline` is the last day on which the case isn't overdue. Repairs are numbered from 1, so
// `repair_count` is also the number of the latest.
pub type Case {
  pub readonly citation: Citation,
  pub readonly deadline: Date,
  pub readonly extensions: List<Extension> = [],
  pub readonly repair_count: Size = 0,
  pub readonly status: Status = :open,
  pub readonly certificate: Certificate? = none,
  pub readonly appeal: Appeal = :not_filed,
}
  // The deadline is the table's, plus the extensions.
  claim time.days_between(@citation.cited_on, @deadline)
    == @citation.terms.correction_days + @extensions.sum(extension => extension.days)
  // However it got there, the deadline isn't earlier than the table's, or later than the cap
  // allows.
  claim @citation.terms.correction_days
    <= time.days_between(@citation.cited_on, @deadline)
    <= @citation.terms.correction_days + @citation.terms.extension_cap_days
  // A certified case has a certificate, and no other does.
  claim (@status is :certified) == (@certificate is not none)
  // Whoever verified the repair granted none of the extensions.
  claim if @certificate is some(certificate) {
    every extension in @extensions { extension.granted_by != certificate.verified_by }
  }
  // No case closes with its appeal unanswered.
  claim if @appeal is :pending { @status is :open | :awaiting_reinspection }
  // An owner who has won their appeal has no citation left to answer.
  claim if @appeal is :granted { @status is :withdrawn }

pub type Refusal =
  | past_cap(days_left: Int)
  | repair_pending
  | repair_not_pending
  | already_appealed
  | appeal_too_late
  | appeal_pending
  | appeal_not_pending
  | before_citation
  | not_independent_to_verify
  | not_independent_to_deny
  | not_independent_to_withdraw
  | already_certified
  | already_withdrawn

pub Case is store.Row

pub fn Case.new(citation: Citation) -> Case {
  claim result.citation == citation and result.extensions.is_empty()
  claim result.status is :open and result.repair_count == 0 and result.appeal is :not_filed

  Case { citation, deadline: days_after(citation.cited_on, citation.terms.correction_days) }
}

// A repair that awaits reinspection doesn't stop the clock.
pub fn Case.is_overdue(self, today: Date) -> Bool {
  @status is :open | :awaiting_reinspection and today > @deadline
}

// The furthest that extensions can carry the deadline.
pub fn Case.latest_deadline(self) -> Date {
  terms = @citation.terms
  days_after(@citation.cited_on, terms.correction_days + terms.extension_cap_days)
}

pub fn Case.extension_days_left(self) -> Int { time.days_between(@deadline, @latest_deadline()) }

// The last day on which the owner may appeal. Extensions don't move it.
pub fn Case.appeal_by(self) -> Date { days_after(@citation.cited_on, @citation.terms.appeal_days) }

// Adds to the current deadline, even if that has passed. An extension that doesn't fit under the
// cap is refused whole, and not cut short.
pub fn Case.extend(edit self, granted_by: Str, days: ExtraDays) {
  claim succeeds
    == (@status is :open | :awaiting_reinspection
      and (old @extensions).sum(extension => extension.days) + days
        <= @citation.terms.extension_cap_days)
  claim if succeeds {
    @extensions == old @extensions + [Extension { granted_by, days }]
      and time.days_between(old @deadline, @deadline) == days
      and @certificate is none
  }

  claim identical(self, Case { ..old self, deadline: @deadline, extensions: @extensions })
  claim if fails { identical(self, old self) }

  @check_not_closed()
  days_left = @extension_days_left()
  if days > days_left { fail Refusal.past_cap(days_left) }
  @deadline = days_after(@deadline, days)
  @extensions.push(Extension { granted_by, days })
}

// One repair waits at a time, so that the account can't change under whoever is reinspecting it.
pub fn Case.upload_repair(edit self) {
  claim succeeds == (old @status is :open)
  claim if succeeds {
    @status is :awaiting_reinspection and @repair_count == old @repair_count + 1
  }

  claim identical(self, Case { ..old self, status: @status, repair_count: @repair_count })
  claim if fails { identical(self, old self) }

  @check_not_closed()
  if @status is :awaiting_reinspection { fail Refusal.repair_pending }
  @repair_count += 1
  @status = :awaiting_reinspection
}

pub fn Case.reject(edit self, repair: Int) {
  claim succeeds == (old @status is :awaiting_reinspection and repair == @repair_count)
  claim identical(self, Case { ..old self, status: if succeeds { :open } else { old @status } })

  @check_repair_pending(repair)
  @status = :open
}

// Issues the certificate. This takes no role, since none is excused from being independent.
pub fn Case.verify(edit self, repair: Int, verified_by: Str, today: Date) {
  claim succeeds
    == (old @status is :awaiting_reinspection
      and repair == @repair_count
      and @appeal is not :pending
      and today >= @citation.cited_on
      and every extension in @extensions { extension.granted_by != verified_by })
  claim if succeeds {
    @certificate == Certificate { verified_by, issued_on: today }
  }

  claim identical(self, Case { ..old self, status: @status, certificate: @certificate })
  claim if fails { identical(self, old self) }

  @check_repair_pending(repair)
  if @was_extended_by(verified_by) { fail Refusal.not_independent_to_verify }

  if @appeal is :pending { fail Refusal.appeal_pending }

  // The office's date can go back, with its clock or with a change of zone.
  if today < @citation.cited_on { fail Refusal.before_citation }
  @status = :certified
  @certificate = Certificate { verified_by, issued_on: today }
}

pub fn Case.file_appeal(edit self, today: Date) {
  claim succeeds
    == (@status is :open | :awaiting_reinspection
      and old @appeal is :not_filed
      and time.days_between(@citation.cited_on, today) <= @citation.terms.appeal_days)
  claim identical(self, Case { ..old self, appeal: if succeeds { :pending } else { old @appeal } })

  @check_not_closed()
  if @appeal is not :not_filed { fail Refusal.already_appealed }
  if today > @appeal_by() { fail Refusal.appeal_too_late }
  @appeal = :pending
}

pub fn Case.retract_appeal(edit self) {
  claim succeeds == (old @appeal is :pending)
  claim identical(self, Case {
    ..old self,
    appeal: if succeeds { :retracted } else { old @appeal },
  })

  @check_appeal_pending()
  @appeal = :retracted
}

// Unlike a withdrawal, this is open to someone who extended the case.
pub fn Case.deny_appeal(edit self, denied_by: Str) {
  claim succeeds == (old @appeal is :pending and denied_by != @citation.cited_by)
  claim identical(self, Case { ..old self, appeal: if succeeds { :denied } else { old @appeal } })

  @check_appeal_pending()
  if denied_by == @citation.cited_by { fail Refusal.not_independent_to_deny }
  @appeal = :denied
}

// Closes the case without a certificate, which is the only way that an appeal is granted. A repair
// that's waiting gets no verdict.
pub fn Case.withdraw(edit self, withdrawn_by: Str) {
  claim succeeds
    == (old @status is :open | :awaiting_reinspection
      and withdrawn_by != @citation.cited_by
      and every extension in @extensions { extension.granted_by != withdrawn_by })
  claim if succeeds {
    @status is :withdrawn
      and @appeal == if old @appeal is :pending { :granted } else { old @appeal }
  }

  claim identical(self, Case { ..old self, status: @status, appeal: @appeal })
  claim if fails { identical(self, old self) }

  @check_not_closed()
  if withdrawn_by == @citation.cited_by or @was_extended_by(withdrawn_by) {
    fail Refusal.not_independent_to_withdraw
  }

  @status = :withdrawn
  if @appeal is :pending { @appeal = :granted }
}

fn Case.was_extended_by(self, person_id: Str) -> Bool {
  @extensions.any(extension => extension.granted_by == person_id)
}

// Every step asks this first, so that these refusals come before the others.
fn Case.check_not_closed(self) {
  match @status {
    :open | :awaiting_reinspection => {}
    :certified => fail Refusal.already_certified
    :withdrawn => fail Refusal.already_withdrawn
  }
}

// A verdict names its repair, so that one that arrives late can't land on a newer repair.
fn Case.check_repair_pending(self, repair: Int) {
  @check_not_closed()
  if @status is :open or repair != @repair_count { fail Refusal.repair_not_pending }
}

fn Case.check_appeal_pending(self) {
  @check_not_closed()
  if @appeal is not :pending { fail Refusal.appeal_not_pending }
}

pub fn days_after(date: Date, days: Int) -> Date {
  claim time.days_between(date, result) == days

  date.plus_days(days) else panic("the clock isn't near the year 9999")
}
