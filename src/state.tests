// These tests break each rule in `State.rules` on purpose. The routes never do, so nothing else
// would notice if a rule were weakened or removed.
import server/members
import ./reclaimer { Access, Reclaimer }

// Ann is in the red team, which Wu has asked to join, and Bo is in the blue team. The red team has
// a trace called boot, with one result.
fn sample_state() -> State {
  var state = State {}
  enroll(edit state, "ann", "red", true)
  enroll(edit state, "wu", "red", false)
  enroll(edit state, "bo", "blue", true)
  put_trace(edit state, "boot")
  put_result(edit state, "boot", 1)
  state
}

// Returns whether the rules let `user_id` make this edit to the sample.
fn is_allowed(user_id: Str, make_edit: fn(edit State)) -> Bool {
  var after = sample_state(), tx = saved_state.fake_tx(user_id, Moment.epoch())
  make_edit(edit after)
  saved_state.run_rules(sample_state(), after, edit tx)
  tx.broken_rule is none
}

fn enroll(edit state: State, id: Str, team: Str, is_admitted: Bool) {
  state.memberships.put(id, Membership { team, is_admitted })
}

fn sample_trace(name: Str) -> Trace {
  file = attachments.fake_file("r 1")
  Trace { name, version: 1, file, accesses: 1, uploaded_at: Moment.epoch() }
}

fn put_trace(edit state: State, id: Str) {
  state.traces.put(("red", id), Private("red", sample_trace(id)))
}

fn result_key(id: Str, memory: Size) -> (Text, Text, Setting) {
  ("red", id, Setting { memory, min: 0, low: 0, high: 0 })
}

fn sample_result(version: Int) -> Result {
  Result { version, counts: Reclaimer(result_key("", 1).2).counts }
}

fn put_result(edit state: State, id: Str, memory: Size, version: Int = 1) {
  state.results.put(result_key(id, memory), Private("red", sample_result(version)))
}

test "joining a team takes both a request and a member's consent" {
  expect is_allowed("cy", state => enroll(edit state, "cy", "green", true))
  expect is_allowed("cy", state => enroll(edit state, "cy", "red", false))
  expect is_allowed("ann", state => enroll(edit state, "wu", "red", true))
  expect not is_allowed("cy", state => enroll(edit state, "cy", "red", true))
  expect not is_allowed(each("wu", "bo", ""), state => enroll(edit state, "wu", "red", true))
  expect not is_allowed("ann", state => enroll(edit state, each("cy", "bo"), "red", true))
}

test "only an engineer or their team can end their membership" {
  expect is_allowed(each("ann", "wu"), state => state.memberships.remove("wu"))
  expect not is_allowed(each("bo", "wu", ""), state => state.memberships.remove("ann"))

  // Ann has traces to look after, so another rule refuses that too. Bo has none.
  expect not is_allowed(each("ann", "wu", ""), state => state.memberships.remove("bo"))
}

test "nobody leaves a team's traces without a member" {
  (has_traces, is_admitted, has_account) = (each(false, true), each(false, true), each(false, true))
  var before = sample_state(), tx = saved_state.fake_tx("ann", Moment.epoch())
  other = if has_account {
    members.add_account(edit tx, "cy", members.no_password(), database).id
  } else {
    "deleted"
  }

  enroll(edit before, other, "red", is_admitted)
  if not has_traces { before.remove_trace("red", "boot") }
  var after = copy before
  after.memberships.remove("ann")
  saved_state.run_rules(before, after, edit tx)
  expect (tx.broken_rule is none) == (not has_traces or (is_admitted and has_account))
}

test "a team has at most 1,000 members and requests" {
  var before = sample_state()
  size = each(1_000, 1_001)
  for i in 3..size { enroll(edit before, "{i}", "red", false) }
  var after = copy before, tx = saved_state.fake_tx("cy", Moment.epoch())
  enroll(edit after, "cy", "red", false)
  saved_state.run_rules(before, after, edit tx)
  expect (tx.broken_rule is none) == (size == 1_000)
}

test "only its team can change a trace" {
  user = each("ann", "wu", "bo", "")
  expect is_allowed(user, state => put_trace(edit state, "build")) == (user == "ann")
  expect is_allowed(user, state => state.remove_trace("red", "boot")) == (user == "ann")

  given_away = Private("blue", sample_trace("build"))
  expect not is_allowed(user, state => state.traces.put(("red", "build"), given_away))
}

test "a team has at most 1,000 traces" {
  expect is_allowed("ann", state => for i in 1..1_000 { put_trace(edit state, "{i}") })
  expect not is_allowed("ann", state => for i in 1..1_001 { put_trace(edit state, "{i}") })
}

test "a trace's accesses change only along with the trace" {
  expect not is_allowed("ann", state => state.parts.put(("red", "boot", 0), Private("red", [1])))

  owner = each("red", "blue")
  allowed = is_allowed("ann", state => {
    put_trace(edit state, "build")
    state.parts.put(("red", "build", 0), Private(owner, [1]))
  })

  expect allowed == (owner == "red")
}

test "nothing is left of a trace's earlier version, or of a deleted trace" {
  var state = sample_state()
  save_sample(edit state, "red", "boot", "r 1\nr 2\nr 3")
  expect state.parts.size() == 3
  save_sample(edit state, "red", "boot", "w 4")
  expect state.parts.all().values() == [Private("red", ['w', 4])] and state.results.size() == 0
  state.remove_trace("red", "boot")
  expect state.parts.size() == 0
}

test "only its team can change a result" {
  user = each("ann", "wu", "bo", "")
  expect is_allowed(user, state => put_result(edit state, "boot", 2)) == (user == "ann")

  given_away = Private("blue", sample_result(1))
  expect not is_allowed(user, state => state.results.put(result_key("boot", 2), given_away))
}

test "anyone may forget an outdated result, but only until the upgrade is done" {
  (min, low, high, is_affected) =
    each((1, 1, 2, true), (0, 0, 4, true), (1, 1, 1, false), (0, 1, 2, false), (0, 1, 1, false))
  key: (Text, Text, Setting) = ("red", "boot", Setting { memory: 4, min, low, high })
  (is_upgraded, removes) = (each(false, true), each(false, true))
  var before = sample_state()
  before.may_have_outdated_results = not is_upgraded
  if removes { before.results.put(key, Private("red", sample_result(1))) }

  var after = copy before, tx = saved_state.fake_tx(each("", "bo"), Moment.epoch())
  if removes {
    after.results.remove(key)
  } else {
    after.results.put(key, Private("red", sample_result(1)))
  }

  saved_state.run_rules(before, after, edit tx)
  expect (tx.broken_rule is none) == (removes and is_affected and not is_upgraded)
}

test "not even its team can remove or alter a result while its trace stays the same" {
  key = result_key("boot", 1)
  expect not is_allowed("ann", state => state.forget_result(key))

  var reclaimer = Reclaimer(key.2)
  reclaimer.replay(Access { page: 1, is_write: false })
  altered = Private("red", Result { version: 1, counts: reclaimer.counts })
  expect not is_allowed("ann", state => state.results.put(key, altered))
}

test "outdated results are forgotten only once" {
  upgraded = State { ..sample_state(), may_have_outdated_results: false }
  var tx = saved_state.fake_tx(each("", "ann"), Moment.epoch())
  saved_state.run_rules(upgraded, sample_state(), edit tx)
  expect tx.broken_rule is not none
}

test "a result is saved only for its trace's current version" {
  version = each(0, 1, 2)
  expect is_allowed("ann", state => put_result(edit state, "boot", 2, version)) == (version == 1)
  expect not is_allowed("ann", state => put_result(edit state, "missing", 2, version))
}

fn amend_boot(edit state: State, version: Int) {
  amended = Trace { ..sample_trace("boot"), version, file: attachments.fake_file("w 2") }
  state.traces.put(("red", "boot"), Private("red", amended))
}

test "amending or deleting a trace forgets its results" {
  expect not is_allowed("ann", state => amend_boot(edit state, 2))
  expect not is_allowed("ann", state => state.traces.remove(("red", "boot")))
}

test "each amendment has a later version" {
  version = each(0, 1, 2)
  allowed = is_allowed("ann", state => {
    state.remove_trace("red", "boot")
    amend_boot(edit state, version)
  })

  expect allowed == (version == 2)
}

test "a trace has at most 10,000 results, and a team 100,000" {
  set_time_limit(120s)
  (others, on_boot, fits) =
    each((0, 9_999, true), (0, 10_000, false), (99_998, 1, true), (99_999, 1, false))
  var before = sample_state()
  for memory in 1..=others { put_result(edit before, "other-{memory % 20}", memory) }
  for memory in 1..=on_boot { put_result(edit before, "boot", memory) }

  var after = copy before, tx = saved_state.fake_tx("ann", Moment.epoch())
  put_result(edit after, "boot", on_boot + 1)
  saved_state.run_rules(before, after, edit tx)
  expect (tx.broken_rule is none) == fits
}
