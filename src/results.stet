// The routes that try settings on a trace, and list what's been worked out for it.
part privacy, searches

import error
import json { Json }
import tasks
import server/http { Request, SignedIn }
import server/rules
import server/saved_state { Tx }
import server/slots
import server/verbs { Verbs }
import ./access { Viewer }
import ./candidates { Space, Values }
import ./outcome { are_right, Outcome, Outcomes }
import ./ranking { Budget, Choice, is_ahead, Measure, qualifies, Trial }
import ./reclaimer { Counts, Setting }
import ./replays { Place }
import ./schedule { Order, TraceVersion }
import ./state { database, max_results_per_team, max_results_per_trace, row_in, State, Trace }

pub fn add_routes(edit router: http.Router<Text>) {
  router.read("GET /traces/:id/results", list)
  router.with(http.Options { max_body: 1 << 20, time_limit: 2h }, group => {
    // allow(mass-assignment): the sender chooses all of a Setting.
    group.write("POST /traces/:id/replays", try_grid)
    group.write("POST /searches", run_search)
  })
}

data ResultResponse is Json { setting: Setting, counts: Counts }

data ResultPage { name: Text, version: Int, results: List<ResultResponse>, next: Text? }
ResultPage is Json { writes_null = true }

type PageSize = Int where 1 <= it <= 1_000
data Wanted is http.Query { from: Text = "", limit: PageSize = 100 }

fn list(caller: SignedIn<Text>, request: Request, id: Str, wanted: Wanted) -> ResultPage {
  claim if succeeds {
    any result_page(_, _, asked, _) returned page { asked == id and identical(page, result) }
  }

  database.read(request, state => result_page(state, access.viewer_for(state, caller), id, wanted))
}

fn result_page(state: State, viewer: Viewer, id: Str, wanted: Wanted) -> ResultPage {
  claim succeeds == (state.traces.row((viewer.team(), id)) is not none)
  claim if succeeds {
    is_current(state, viewer.team(), id, result.version, result.results)
  }

  Trace { name, version, .. } = access.trace(state, viewer, id)
  rows = state.results.all().under((viewer.team(), id))
  page = rows.page(wanted.from, wanted.limit, ((_, _, setting), _) => some(setting))
  results = page.items.map(setting => kept_result(state, viewer, id, setting))
  ResultPage { name, version, results, next: page.next }
}

// A reply names the trace's current version, and has only results that are stored for that trace.
// So their counts are those of a fresh replay of its current file.
spec fn is_current(
  state: State,
  team: Str,
  id: Str,
  version: Int,
  shown: [ResultResponse],
) -> Bool {
  row = state.traces.row((team, id)) else return false
  trace = row_in(row)
  version == trace.version and every item in shown {
    state.results.row((team, id, item.setting)) is some(stored)
      and item.counts == row_in(stored).counts
      and (if state.has_only_current_results() { row_in(stored).version == version })
      and (if state.has_right_counts() { are_right(item.counts, trace.file.sha256, item.setting) })
  }
}

fn kept_result(state: State, viewer: Viewer, id: Str, setting: Setting) -> ResultResponse {
  kept = access.result_for(state, viewer, id, setting)
    else panic("results last as long as their version")
  ResultResponse { setting, counts: kept.counts }
}

// ## Trying a grid

type Settings = List<Setting> where 1 <= it.size <= 1_000, "has to list 1 to 1,000 settings"
data Grid is Json { settings: Settings }

// `replayed` is how many different settings had no result when the request arrived.
data GridResponse is Json { name: Text, version: Int, replayed: Int, results: List<ResultResponse> }

// The version of a trace that a request began with, and the settings that it had no results for.
data Plan { team: Text, id: Text, trace: Trace, missing: Frozen<List<Setting>> }

// This doesn't use `database.write`, which would store the response for an idempotency key, and
// send it again after an amendment. Each result is saved as it's ready, so a retry carries on.
fn try_grid(caller: SignedIn<Text>, request: Request, id: Str, grid: Grid) -> GridResponse {
  claim if succeeds {
    any grid_response(_, _, planned, asked) returned response {
      planned.id == id and asked == grid and identical(response, result)
    }
  }

  // A busy server refuses long reads, which is only right for a call that hasn't begun.
  claim never uses saved_state.Database.read except [read_plans]

  plans = read_plans(caller, request, [id], grid, grid.settings.size)
  plan = plans[0]
  carry_out(caller, plans)
  state = database.state()
  grid_response(state, access.viewer_for(state, caller), plan, grid)
}

fn grid_response(state: State, viewer: Viewer, plan: Plan, grid: Grid) -> GridResponse {
  claim succeeds
    == (state.traces.row((viewer.team(), plan.id)) is some(stored)
      and row_in(stored).version == plan.trace.version)
  claim if succeeds {
    is_current(state, viewer.team(), plan.id, result.version, result.results)
  }

  claim if succeeds { result.results.map(item => item.setting) == grid.settings }

  Trace { name, version, .. } = access.trace_at(state, viewer, plan.id, plan.trace.version)
  results = grid.settings.map(setting => kept_result(state, viewer, plan.id, setting))
  GridResponse { name, version, replayed: plan.missing.size, results }
}

// Planning a large search is a long read, and the library cancels those with 504 if many are
// waiting.
const max_plans_at_once = 4

fn read_plans(
  caller: SignedIn<Text>,
  request: Request,
  ids: [Text],
  grid: Grid,
  most_kept: Int,
) -> List<Plan> {
  claim if succeeds {
    result.size == ids.size and every i, plan in result { plan.id == ids[i] }
  }

  slots.run_when_free("plans", () => max_plans_at_once, 30s, () => {
    database.read(
      request,
      state => make_plans(state, access.viewer_for(state, caller), ids, grid, most_kept),
    )
  }) else fail replays.busy()
}

// Plans the same grid on each of these traces, or fails if their results wouldn't fit. The call
// will keep no more than `most_kept` on each.
fn make_plans(state: State, viewer: Viewer, ids: [Text], grid: Grid, most_kept: Int) -> List<Plan> {
  claim if succeeds {
    result.size == ids.size and every i, plan in result { plan.id == ids[i] }
  }

  plans = ids.map(id => make_plan(state, viewer, id, grid))

  // `State.rules` enforces these limits. Testing them here refuses a call before any of its work.
  overfills_trace = plans.any(plan => {
    state.results.count_under((plan.team, plan.id)) + plan.room_needed(most_kept)
      > max_results_per_trace
  })

  room_needed = plans.sum(plan => plan.room_needed(most_kept))
  if overfills_trace
      or state.results.count_under(viewer.team()) + room_needed > max_results_per_team {
    fail error.conflict("there's no room for that many more results", code: "too_many_results")
  }

  plans
}

fn Plan.room_needed(self, most_kept: Int) -> Int { min(@missing.size, most_kept) }

fn count_missing(plans: [Plan]) -> Int { plans.sum(plan => plan.missing.size) }

fn make_plan(state: State, viewer: Viewer, id: Str, grid: Grid) -> Plan {
  // A grid replays just those of its settings that have no result.
  claim if succeeds {
    result.id == id and every setting: Setting {
      result.missing.has(setting)
        == (grid.settings.has(setting) and state.results.row((viewer.team(), id, setting)) is none)
    }
  }

  trace = access.trace(state, viewer, id)
  team = viewer.team()
  missing =
    Set.of(grid.settings).keys().filter(setting => not state.results.has((team, id, setting)))
  Plan { team, id, trace, missing: Frozen.of(missing) }
}

// Replays what's missing from one call's plans, and saves each result as it's ready.
fn carry_out(caller: SignedIn<Text>, plans: [Plan]) {
  while_open(
    caller,
    plans,
    :at_once,
    place => for plan in plans {
      tasks.each_index(plan.missing.size, replays.worker_count, at => {
        outcome = place.wait_for(plan.id, plan.missing[at]) else return
        database.change(rules.caller(caller), (state, tx) => keep(edit state, tx, outcome))
      })
    },
  )
}

// Runs `work` in the single place that one call's plans take, unless they have nothing to replay.
fn while_open(
  caller: SignedIn<Text>,
  plans: [Plan],
  order: Order,
  work: fn(Place) fails error.Error,
) {
  if count_missing(plans) == 0 { return }
  wanted = plans.map(plan => schedule.Wanted {
    trace: Frozen.of(TraceVersion { team: plan.team, id: plan.id, version: plan.trace.version }),
    settings: plan.missing,
  })

  replays.with_place(
    plans[0].team,
    order,
    wanted,
    place => until_overtaken(caller, plans, () => work(place)),
  )
}

// This ends at once if any of the plans is overtaken, even one that has nothing left to replay.
// Otherwise the call would keep its place, and its replays their turns, until a worker got to it.
fn until_overtaken(caller: SignedIn<Text>, plans: [Plan], work: fn() fails error.Error) {
  tasks.cancel_when(work, () => fail_once_overtaken(caller, plans) catch _ {}) catch failure {
    // A replay that was canceled doesn't know why.
    for plan in plans { fail_if_overtaken(database.state(), caller, plan) }
    fail failure
  }
}

// A plan is overtaken when its trace is amended or deleted, or its caller leaves the team.
fn fail_if_overtaken(state: State, caller: SignedIn<Text>, plan: Plan) {
  _ = access.trace_at(state, access.viewer_for(state, caller), plan.id, plan.trace.version)
}

// This returns only if it's canceled.
fn fail_once_overtaken(caller: SignedIn<Text>, plans: [Plan]) {
  loop {
    news = database.watch(state => {
      for plan in plans { fail_if_overtaken(state, caller, plan) }
      false
    })

    if not news.key.wait_until(forever, () => news.is_due()) { return }
  }
}

fn keep(edit state: State, tx: Tx, outcome: Outcome) {
  viewer = access.writer_in(state, tx, outcome.team)
  current = access.trace_at(state, viewer, outcome.id, outcome.version)
  if current.file.sha256 != outcome.sha256 { panic("a version of a trace has one file") }
  state.save_result(outcome)
}
