// What has happened to a case. People's accounts and reasons are kept here and not in the case, so
// that a long history doesn't have to be saved again at every step.
import time { Date }

pub type Event =
  | cited(deadline: Date)
  | extended(days: Int, reason: Text, deadline: Date)
  | repair_uploaded(repair: Int, account: Text)
  | repair_rejected(repair: Int, findings: Text)
  | repair_verified(repair: Int, findings: Text)

pub data Entry { at: Moment, by: Text, event: Event }
