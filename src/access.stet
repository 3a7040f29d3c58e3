// Who may do what. Handlers ask here, and don't test the caller themselves.
import error
import server/http
import server/saved_state { Tx }
import ./person { Role }
import ./state { administrator_role, State }

// Who is asking. The administrator isn't one of the office's people, and so has no `role`.
pub check Viewer { pub readonly id: Text, role: Role?, is_administrator: Bool }

pub fn viewer_for(state: State, caller: http.SignedIn<Text>) -> Viewer {
  Viewer {
    id: caller.id,
    role: state.role_of(caller.id),
    is_administrator: caller.role >= administrator_role,
  }
}

// Who a change is for. Use this inside a change, so that a proof of the rules knows it too.
pub fn writer_for(state: State, tx: Tx) -> Viewer {
  Viewer {
    id: tx.user_id,
    role: state.role_of(tx.user_id),
    is_administrator: tx.role >= administrator_role,
  }
}

pub type Action = see_people

table may(role: Role?, is_administrator: Bool, action: Action) -> Bool {
  _                                     | true | :see_people => true
  some(:inspector) or some(:supervisor) | _    | :see_people => true
  _                                     | _    | _           => false
}

pub fn Viewer.permit(self, action: Action) {
  if not may(@role, @is_administrator, action) {
    fail error.forbidden("your role may not do that", code: "not_allowed")
  }
}
