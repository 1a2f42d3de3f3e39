// What can happen between a worker's read and the saving of its result. A race on the whole server
// only reaches some of these.
import server/saved_state
import ./outcome
import ./state { empty_state, Membership, save_sample }

type Meanwhile = nothing | teammate_saved | amended | amended_back | deleted | removed | moved

test "a replay is kept only if its trace and its caller's team are still the same" {
  (meanwhile, status, code) = each(
    (Meanwhile.nothing, 200, ""),
    (:teammate_saved, 200, ""),
    (:amended, 409, "amended"),
    (:amended_back, 409, "amended"),
    (:deleted, 404, ""),
    (:removed, 403, "no_team"),
    (:moved, 403, "changed_team"),
  )

  var state = empty_state()
  state.memberships.put("ann", Membership { team: "red", is_admitted: true })
  boot = save_sample(edit state, "red", "boot", "r 1\nw 2")
  save_sample(edit state, "blue", "boot", "r 1\nw 2")
  setting = Setting { memory: 2, min: 0, low: 0, high: 0 }
  replayed = outcome.work_out(access.packed_parts(state, boot), setting)
  match meanwhile {
    :nothing => {}
    :teammate_saved => state.save_result(replayed)
    :amended => save_sample(edit state, "red", "boot", "r 3", 2)
    :amended_back => save_sample(edit state, "red", "boot", "r 1\nw 2", 3)
    :deleted => state.remove_trace("red", "boot")
    :removed => state.memberships.remove("ann")
    :moved => state.memberships.put("ann", Membership { team: "blue", is_admitted: true })
  }

  tx = saved_state.fake_tx("ann", Moment.epoch())
  if status == 200 {
    save_outcome(edit state, tx, replayed)
    expect state.results.all().keys() == [("red", "boot", setting)]
  } else {
    expect save_outcome(edit state, tx, replayed) fails refusal
      and Int(refusal.status) == status
      and refusal.client_code() == code
    expect state.results.size() == 0
  }
}
