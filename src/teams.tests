import server/saved_state
import ./state { empty_state, save_sample }

test "cleaning up a team's last account removes all of its rows, and no other team's" {
  var state = empty_state(), tx = saved_state.fake_tx("ann", Moment.epoch())
  for (id, team) in [("ann", "red"), ("wu", "red"), ("bo", "blue")] {
    state.memberships.put(id, Membership { team, is_admitted: id != "wu" })
  }

  for (team, name) in [("red", "boot"), ("red", "build"), ("blue", "boot")] {
    save_sample(edit state, team, name, "r 1")
  }

  while clean_up_account(edit state, edit tx, "ann") {}
  expect state.memberships.all().keys() == ["bo"]
  expect state.traces.all().keys() == [("blue", "boot")]
  expect state.parts.all().keys() == [("blue", "boot", 0)]
}
