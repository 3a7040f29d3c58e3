// What has happened to a case. People's accounts and reasons are kept here and not in the case, so
// that a long history doesn't have to be saved again at every step.
import time { Date }
import ./violation { Case }

pub type Event =
  | cited(deadline: Date)
  | extended(days: Int, reason: Text, deadline: Date)
  | repair_uploaded(repair: Int, account: Text)
  | repair_rejected(repair: Int, findings: Text)
  | repair_verified(repair: Int, findings: Text)
  | withdrawn(reason: Text)
  | appealed(grounds: Text)
  | appeal_retracted(reason: Text)
  | appeal_denied(reason: Text)

// `id` puts the entries of all cases in order, which `at` can't, since a clock may stand still or
// go back. The oldest entries have none, and come before all the others.
pub data Entry { at: Moment, by: Text, event: Event, id: Text? = none }

// Returns true if this event is what took a case from `was` to `now`, and nothing else happened.
// `was` is none for a new case.
pub fn Event.describes(self, was: Case?, now: Case) -> Bool {
  earlier = was
    else return self == :cited(now.deadline)
      and now.extensions.is_empty()
      and now.repair_count == 0
      and now.appeal is :not_filed

  has_same_deadline = now.deadline == earlier.deadline
  has_same_repairs = now.repair_count == earlier.repair_count
  has_same_appeal = now.appeal == earlier.appeal
  has_same_status = now.status == earlier.status
  is_only_appeal = has_same_deadline and has_same_repairs and has_same_status
  match self {
    :cited(_) => false
    :extended(days, _, deadline) => deadline == now.deadline
      and days == time.days_between(earlier.deadline, now.deadline)
      and days > 0
      and has_same_repairs
      and has_same_appeal
      and has_same_status
    :repair_uploaded(repair, _) => repair == now.repair_count
      and repair == earlier.repair_count + 1
      and has_same_deadline
      and has_same_appeal
      and (earlier.status, now.status) is (:open, :awaiting_reinspection)
    :repair_rejected(repair, _) => repair == now.repair_count
      and has_same_repairs
      and has_same_deadline
      and has_same_appeal
      and (earlier.status, now.status) is (:awaiting_reinspection, :open)
    :repair_verified(repair, _) => repair == now.repair_count
      and has_same_repairs
      and has_same_deadline
      and has_same_appeal
      and (earlier.status, now.status) is (:awaiting_reinspection, :certified)
    :withdrawn(_) => has_same_repairs
      and has_same_deadline
      and (has_same_appeal or (earlier.appeal, now.appeal) is (:pending, :granted))
      and (earlier.status, now.status) is (:open | :awaiting_reinspection, :withdrawn)
    :appealed(_) => is_only_appeal and (earlier.appeal, now.appeal) is (:not_filed, :pending)
    :appeal_retracted(_) =>
      is_only_appeal and (earlier.appeal, now.appeal) is (:pending, :retracted)
    :appeal_denied(_) => is_only_appeal and (earlier.appeal, now.appeal) is (:pending, :denied)
  }
}
