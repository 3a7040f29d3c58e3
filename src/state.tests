// These tests break each rule in `State.rules` on purpose. The routes never do, so nothing else
// would notice if a rule were weakened or removed.

const administrator = "ADMIN_TOKEN"

// Returns the name of the rule that `user_id` would break by making this edit.
fn broken_rule(user_id: Str, before: State, make_edit: fn(edit State)) -> Text? {
  role = if user_id == administrator { administrator_role } else { 0 }
  var after = copy before, tx = saved_state.fake_tx(user_id, Moment.epoch(), role)
  make_edit(edit after)
  saved_state.run_rules(before, after, edit tx)
  tx.broken_rule.map(rule => "{rule.text()}")
}

const hazardous = Terms { correction_days: 30, extension_cap_days: 20 }

test "only the administrator changes the table of severities" {
  expect broken_rule(administrator, State {}, state => state.severities.put("a", hazardous)) is none
  expect broken_rule("sue", State {}, state => state.severities.put("a", hazardous))
    == "only the administrator changes the table of severities"
}
