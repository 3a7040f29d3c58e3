// Who may do what. Handlers ask here, and don't test the caller themselves.
import error
import server/http
import server/private_rows { Private }
import server/saved_state { Tx }
import ./case_indexes
import ./person { Role }
import ./state { administrator_role, State }
import ./violation { Case }

// A handler that takes this is for the administrator alone. The server library calls its privileged
// caller Staff, but the office's staff, its inspectors and supervisors, aren't that.
pub type Administrator = http.Staff<Text>

// Who is asking. The administrator isn't one of the office's people, and so has no `role`.
pub check Viewer { pub readonly id: Text, role: Role?, is_administrator: Bool }

pub fn viewer_for(state: State, caller: http.SignedIn<Text>) -> Viewer {
  claim result.id == caller.id and result.role == state.role_of(caller.id)

  Viewer {
    id: caller.id,
    role: state.role_of(caller.id),
    is_administrator: caller.role >= administrator_role,
  }
}

// Who a change is for. Use this inside a change, so that a proof of the rules knows it too.
pub fn writer_for(state: State, tx: Tx) -> Viewer {
  claim result.id == tx.user_id and result.role == state.role_of(tx.user_id)

  Viewer {
    id: tx.user_id,
    role: state.role_of(tx.user_id),
    is_administrator: tx.role >= administrator_role,
  }
}

// `appeal` covers retracting one too.
pub type Action =
  | see_people
  | see_every_case
  | cite
  | extend
  | upload_repair
  | reinspect
  | appeal
  | deny_appeal
  | withdraw

table may(role: Role?, is_administrator: Bool, action: Action) -> Bool {
  _                                     | true | :see_people                    => true
  some(:inspector)                      | _    | :cite                          => true
  some(:inspector) or some(:supervisor) | _    | :see_people or :see_every_case => true
  some(:inspector) or some(:supervisor) | _    | :extend or :reinspect          => true
  some(:supervisor)                     | _    | :deny_appeal or :withdraw      => true
  some(:owner)                          | _    | :upload_repair or :appeal      => true
  _                                     | _    | _                              => false
}

pub fn Viewer.permit(self, action: Action) {
  if not may(@role, @is_administrator, action) {
    fail error.forbidden("your role may not do that", code: "not_allowed")
  }
}

// Whose cases the viewer's lists are drawn from.
pub fn Viewer.listed_owner(self) -> Text {
  claim result
    == if @role is some(:inspector | :supervisor) { case_indexes.every_owner } else { @id }

  if may(@role, @is_administrator, :see_every_case) { case_indexes.every_owner } else { @id }
}

// Returns none if the viewer may not see this case, or this entry of a case's history.
pub fn read_row<T: Copy + Owned>(viewer: Viewer, stored: Private<T>) -> T? {
  claim (result is not none)
    == (viewer.role == :inspector or viewer.role == :supervisor or viewer.id == stored.owner)

  sees_all = may(viewer.role, viewer.is_administrator, :see_every_case)
  stored.read(private_rows.read_as(if sees_all { stored.owner } else { viewer.id }))
}

// Another owner's case gets 404, as if it didn't exist.
pub fn case(state: State, viewer: Viewer, id: Str) -> Case {
  error.found(read_row(viewer, error.found(state.cases.get(id))))
}

pub fn case_to_change(state: State, tx: Tx, id: Str, action: Action) -> Case {
  writer = writer_for(state, tx)
  writer.permit(action)
  case(state, writer, id)
}
