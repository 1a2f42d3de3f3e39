// The routes that try settings on a trace, and list what's been worked out for it.
part privacy, searches

import error
import json { Json }
import tasks
import server/http { Request, SignedIn }
import server/rules
import server/saved_state { Tx }
import server/verbs { Verbs }
import ./access { Viewer }
import ./candidates { Space, Values }
import ./open_calls { Plan }
import ./outcome { are_right, Outcome, Outcomes }
import ./ranking { Budget, Choice, is_ahead, Measure, qualifies, Trial }
import ./reclaimer { Counts, Setting }
import ./replays { Place }
import ./schedule { Order }
import ./state { database, row_in, State, Trace }

pub fn add_routes(edit router: http.Router<Text>) {
  router.read("GET /traces/:id/results", list)
  router.with(http.Options { max_body: 1 << 20, time_limit: 2h }, group => {
    // allow(mass-assignment): the sender chooses all of a Setting.
    group.write("POST /traces/:id/replays", try_grid)
    group.write("POST /searches", run_search)
  })
}

data ResultResponse is Json { setting: Setting, counts: Counts }

data ResultPage { name: Text, version: Int, results: List<ResultResponse>, next: Text? }
ResultPage is Json { writes_null = true }

type PageSize = Int where 1 <= it <= 1_000
data Wanted is http.Query { from: Text = "", limit: PageSize = 100 }

fn list(caller: SignedIn<Text>, request: Request, id: Str, wanted: Wanted) -> ResultPage {
  claim if succeeds {
    any result_page(_, _, asked, _) returned page { asked == id and identical(page, result) }
  }

  database.read(request, state => result_page(state, access.viewer_for(state, caller), id, wanted))
}

fn result_page(state: State, viewer: Viewer, id: Str, wanted: Wanted) -> ResultPage {
  claim succeeds == (state.traces.row((viewer.team(), id)) is not none)
  claim if succeeds {
    is_current(state, viewer.team(), id, result.version, result.results)
  }

  Trace { name, version, .. } = access.trace(state, viewer, id)
  rows = state.results.all().under((viewer.team(), id))
  page = rows.page(wanted.from, wanted.limit, ((_, _, setting), _) => some(setting))
  results = page.items.map(setting => kept_result(state, viewer, id, setting))
  ResultPage { name, version, results, next: page.next }
}

// A reply names the trace's current version, and has only results that are stored for that trace.
// So their counts are those of a fresh replay of its current file.
spec fn is_current(
  state: State,
  team: Str,
  id: Str,
  version: Int,
  shown: [ResultResponse],
) -> Bool {
  row = state.traces.row((team, id)) else return false
  trace = row_in(row)
  version == trace.version and every item in shown {
    state.results.row((team, id, item.setting)) is some(stored)
      and item.counts == row_in(stored).counts
      and (if state.has_only_current_results() { row_in(stored).version == version })
      and (if state.has_right_counts() { are_right(item.counts, trace.file.sha256, item.setting) })
  }
}

fn kept_result(state: State, viewer: Viewer, id: Str, setting: Setting) -> ResultResponse {
  kept = access.result_for(state, viewer, id, setting)
    else panic("results last as long as their version")
  ResultResponse { setting, counts: kept.counts }
}

// ## Trying a grid

type Settings = List<Setting> where 1 <= it.size <= 1_000, "has to list 1 to 1,000 settings"
data Grid is Json { settings: Settings }

// `replayed` is how many different settings had no result when the request arrived.
data GridResponse is Json { name: Text, version: Int, replayed: Int, results: List<ResultResponse> }

// This doesn't use `database.write`, which would store the response for an idempotency key, and
// send it again after an amendment. Each result is saved as it's ready, so a retry carries on.
fn try_grid(caller: SignedIn<Text>, request: Request, id: Str, grid: Grid) -> GridResponse {
  claim if succeeds {
    any grid_response(_, _, planned, asked) returned response {
      planned.id == id and asked == grid and identical(response, result)
    }
  }

  // A busy server refuses long reads, which is only right for a call that hasn't begun.
  claim never uses saved_state.Database.read except [open_calls.read_plans]

  plans = open_calls.read_plans(caller, request, [id], grid.settings, grid.settings.size)
  plan = plans[0]
  open_calls.replay_and_save(caller, plans)
  state = database.state()
  grid_response(state, access.viewer_for(state, caller), plan, grid)
}

fn grid_response(state: State, viewer: Viewer, plan: Plan, grid: Grid) -> GridResponse {
  claim succeeds
    == (state.traces.row((viewer.team(), plan.id)) is some(stored)
      and row_in(stored).version == plan.trace.version)
  claim if succeeds {
    is_current(state, viewer.team(), plan.id, result.version, result.results)
  }

  claim if succeeds { result.results.map(item => item.setting) == grid.settings }

  Trace { name, version, .. } = access.trace_at(state, viewer, plan.id, plan.trace.version)
  results = grid.settings.map(setting => kept_result(state, viewer, plan.id, setting))
  GridResponse { name, version, replayed: plan.missing.size, results }
}
