// Proves that asking about a case tells nobody but the staff anything of another owner's, not even
// that it exists. Nothing calls this code. Lists walk an index, which a proof can't compare, so
// scenes/privacy.tests tests those instead.
import error
import time { Date }
import server/http { SignedIn }
import server/saved_state { Tx }
import ./access { Action }
import ./case_routes
import ./paging { PageWanted }
import ./state { State }

type Outcome<T> = replied(T) | refused(error.Error)

fn outcome<T>(reply: fn() -> T fails error.Error) -> Outcome<T> {
  :replied(reply() catch refusal { return :refused(refusal) })
}

// This doesn't ask access.stet, or a mistake there would change the rule along with the code.
fn is_hidden(state: State, user_id: Str, case_id: Str) -> Bool {
  state.people.get(user_id)?.role is not some(:inspector | :supervisor)
    and state.cases.get(case_id) is some(stored)
    and stored.owner != user_id
}

// Leaves no trace of a case. The history becomes that of `other`, which may be any state at all.
inline fn erase(edit state: State, case_id: Str, other: State) {
  state.cases.remove(case_id)
  state.history = copy other.history
}

// Each function below asks twice, once with a hidden case and once without it. That covers what's
// in the case too, since the second answer can't depend on it.
pub fn case_shows_nothing_hidden(
  edit state: State,
  caller: SignedIn<Text>,
  asked_id: Str,
  today: Date,
  hidden_id: Str,
  other: State,
) -> ProofOnly<Bool> fails nothing {
  claim result

  if not is_hidden(state, caller.id, hidden_id) { return proof_only(true) }
  before = outcome(() => case_routes.case_for(state, caller, asked_id, today))
  erase(edit state, hidden_id, other)
  after = outcome(() => case_routes.case_for(state, caller, asked_id, today))
  proof_only(identical(before, after))
}

pub fn certificate_shows_nothing_hidden(
  edit state: State,
  caller: SignedIn<Text>,
  asked_id: Str,
  hidden_id: Str,
  other: State,
) -> ProofOnly<Bool> fails nothing {
  claim result

  if not is_hidden(state, caller.id, hidden_id) { return proof_only(true) }
  before = outcome(() => case_routes.certificate_for(state, caller, asked_id))
  erase(edit state, hidden_id, other)
  after = outcome(() => case_routes.certificate_for(state, caller, asked_id))
  proof_only(identical(before, after))
}

// This one only asks for the hidden case's own history, since the caller's are replaced too.
pub fn history_shows_nothing_hidden(
  edit state: State,
  caller: SignedIn<Text>,
  wanted: PageWanted,
  hidden_id: Str,
  other: State,
) -> ProofOnly<Bool> fails nothing {
  claim result

  if not is_hidden(state, caller.id, hidden_id) { return proof_only(true) }
  before = outcome(() => case_routes.history_for(state, caller, hidden_id, wanted))
  erase(edit state, hidden_id, other)
  after = outcome(() => case_routes.history_for(state, caller, hidden_id, wanted))
  proof_only(identical(before, after))
}

// Every step begins with this lookup.
pub fn step_finds_nothing_hidden(
  edit state: State,
  tx: Tx,
  asked_id: Str,
  action: Action,
  hidden_id: Str,
  other: State,
) -> ProofOnly<Bool> fails nothing {
  claim result

  if not is_hidden(state, tx.user_id, hidden_id) { return proof_only(true) }
  before = outcome(() => access.case_to_change(state, tx, asked_id, action))
  erase(edit state, hidden_id, other)
  after = outcome(() => access.case_to_change(state, tx, asked_id, action))
  proof_only(identical(before, after))
}
