// These tests break each rule in `State.rules` on purpose. The routes never do, so nothing else
// would notice if a rule were weakened or removed.

// Returns whether the rules let `user_id` make this edit, when Ann is in the red team.
fn is_allowed(user_id: Str, make_edit: fn(edit State)) -> Bool {
  var before = State {}
  before.memberships.put("ann", Membership { team: "red" })
  var after = copy before, tx = saved_state.fake_tx(user_id, Moment.epoch())
  make_edit(edit after)
  saved_state.run_rules(before, after, edit tx)
  tx.broken_rule is none
}

test "an engineer can change only their own membership" {
  expect is_allowed("ann", state => state.memberships.remove("ann"))
  expect not is_allowed("bo", state => state.memberships.remove("ann"))
}
