// The life of a *call*, which is a grid or a search. It plans its replays, holds a place while the
// workers do them, and saves their results. It ends early if it's *overtaken*, which is when one of
// its traces is amended or deleted, or its caller leaves the team.
import error
import tasks
import server/http { Request, SignedIn }
import server/rules
import server/saved_state { Tx }
import server/slots
import ./access { Viewer }
import ./outcome { Outcome }
import ./reclaimer { Setting }
import ./replays { Place }
import ./schedule { Order, Plan }
import ./state { database, max_results_per_team, max_results_per_trace, State }

pub const route_options = http.Options { max_body: 1 << 20, time_limit: 2h }

// ## Planning

// Planning a large search is a long read, and the library cancels those with 504 if many are
// waiting.
const max_plans_at_once = 4

pub fn read_plans(
  caller: SignedIn<Text>,
  request: Request,
  ids: [Text],
  settings: [Setting],
  most_kept: Int,
) -> List<Plan> {
  claim if succeeds {
    result.size == ids.size and every i, plan in result { plan.trace.id == ids[i] }
  }

  slots.run_when_free("plans", () => max_plans_at_once, 30s, () => {
    database.read(
      request,
      state => make_plans(state, access.viewer_for(state, caller), ids, settings, most_kept),
    )
  }) else fail replays.busy()
}

// Plans the same settings on each of these traces, or fails if their results wouldn't fit. The call
// will keep no more than `most_kept` on each.
fn make_plans(
  state: State,
  viewer: Viewer,
  ids: [Text],
  settings: [Setting],
  most_kept: Int,
) -> List<Plan> {
  claim if succeeds {
    result.size == ids.size and every i, plan in result { plan.trace.id == ids[i] }
  }

  plans = ids.map(id => make_plan(state, viewer, id, settings))

  // `State.rules` enforces these limits. Testing them here refuses a call before any of its work.
  overfills_trace = plans.any(plan => {
    state.results.count_under((plan.trace.team, plan.trace.id)) + room_for(plan, most_kept)
      > max_results_per_trace
  })

  room_needed = plans.sum(plan => room_for(plan, most_kept))
  if overfills_trace
      or state.results.count_under(viewer.team()) + room_needed > max_results_per_team {
    fail error.conflict("there's no room for that many more results", code: "too_many_results")
  }

  plans
}

fn room_for(plan: Plan, most_kept: Int) -> Int { min(plan.missing.size, most_kept) }

pub fn count_missing(plans: [Plan]) -> Int { plans.sum(plan => plan.missing.size) }

fn make_plan(state: State, viewer: Viewer, id: Str, settings: [Setting]) -> Plan {
  // A call replays just those of its settings that have no result.
  claim if succeeds {
    result.trace.id == id and every setting: Setting {
      result.missing.has(setting)
        == (settings.has(setting) and state.results.row((viewer.team(), id, setting)) is none)
    }
  }

  trace = access.current_version(state, viewer, id)
  team = viewer.team()
  missing = Set.of(settings).keys().filter(setting => not state.results.has((team, id, setting)))
  Plan { trace, missing: Frozen.of(missing) }
}

// ## While it's open

// Runs `work` in the single place that one call's plans take, unless they have nothing to replay.
pub fn while_open(
  caller: SignedIn<Text>,
  plans: [Plan],
  order: Order,
  work: fn(Place) fails error.Error,
) {
  if count_missing(plans) == 0 { return }
  replays.with_place(plans[0].trace.team, order, plans, place => {
    run_until_overtaken(caller, plans, () => work(place))
  })
}

// This ends at once if any of the plans is overtaken, even one that has nothing left to replay.
// Otherwise the call would keep its place, and its replays their turns, until a worker got to it.
fn run_until_overtaken(caller: SignedIn<Text>, plans: [Plan], work: fn() fails error.Error) {
  tasks.cancel_when(work, () => watch_plans(caller, plans)) catch failure {
    // A replay that was canceled doesn't know why.
    check_still_current(database.state(), caller, plans)
    fail failure
  }
}

// Returns as soon as the call is overtaken, or this is canceled.
fn watch_plans(caller: SignedIn<Text>, plans: [Plan]) {
  loop {
    news = database.watch(state => {
      check_still_current(state, caller, plans)
      false
    }) catch _ {
      return
    }

    if not news.key.wait_until(forever, () => news.is_due()) { return }
  }
}

// If the call has been overtaken in this state, fails with the answer that it gets.
pub fn check_still_current(state: State, caller: SignedIn<Text>, plans: [Plan]) {
  viewer = access.viewer_for(state, caller)
  for plan in plans { _ = access.trace_at(state, viewer, plan.trace) }
}

// ## Saving

// How many of its replays a call collects at once. After each it makes a change to the store, to
// save the result or to check its session, and changes that are made together share one wait for
// the disk. The schedule starts the replays, so this doesn't limit how many of them run.
pub const collected_at_once = 4

// Replays what's missing from one call's plans, and saves each result as it's ready.
pub fn replay_and_save(caller: SignedIn<Text>, plans: [Plan]) {
  while_open(caller, plans, :at_once, place => {
    for plan in plans {
      tasks.each_index(plan.missing.size, collected_at_once, at => {
        outcome = place.wait_for(plan.trace.id, plan.missing[at]) else return
        database.change(rules.caller(caller), (state, tx) => save_outcome(edit state, tx, outcome))
      })
    }
  })
}

// Fails, and saves nothing, if the trace or the caller's team has changed since the replay.
pub fn save_outcome(edit state: State, tx: Tx, outcome: Outcome) {
  viewer = access.writer_in(state, tx, outcome.trace.team)
  _ = access.trace_at(state, viewer, outcome.trace)
  state.save_result(outcome)
}
