// The route that tries a grid of settings on one trace. It's one call (open_calls.stet).
import json { Json }
import server/http { Request, SignedIn }
import server/saved_state
import server/verbs { Verbs }
import ./access { Viewer }
import ./open_calls
import ./reclaimer { Setting }
import ./results { is_current, kept_result, ResultResponse }
import ./schedule { Plan }
import ./state { database, row_in, State, Trace }

pub fn add_routes(edit router: http.Router<Text>) {
  router.with(open_calls.route_options, group => {
    // allow(mass-assignment): the sender chooses all of a Setting.
    group.write("POST /traces/:id/replays", try_grid)
  })
}

pub type Settings = List<Setting> where 1 <= it.size <= 1_000, "has to list 1 to 1,000 settings"
pub data Grid is Json { settings: Settings }

// `replayed` is how many different settings had no result when the request arrived.
pub data GridResponse is Json {
  name: Text,
  version: Int,
  replayed: Int,
  results: List<ResultResponse>,
}

// This doesn't use `database.write`, which would store the response for an idempotency key, and
// send it again after an amendment. Each result is saved as it's ready, so a retry carries on.
fn try_grid(caller: SignedIn<Text>, request: Request, id: Str, grid: Grid) -> GridResponse {
  claim if succeeds {
    any grid_response(_, _, planned, asked) returned response {
      planned.trace.id == id and asked == grid and identical(response, result)
    }
  }

  // A busy server refuses long reads, which is only right for a call that hasn't begun.
  claim never uses saved_state.Database.read except [open_calls.read_plans]

  plans = open_calls.read_plans(caller, request, [id], grid.settings, grid.settings.size)
  plan = plans[0]
  open_calls.replay_and_save(caller, plans)
  state = database.state()
  grid_response(state, access.viewer_for(state, caller), plan, grid)
}

pub fn grid_response(state: State, viewer: Viewer, plan: Plan, grid: Grid) -> GridResponse {
  claim succeeds
    == (state.traces.row((viewer.team(), plan.trace.id)) is some(stored)
      and row_in(stored).version == plan.trace.version)
  claim if succeeds {
    is_current(state, viewer.team(), plan.trace.id, result.version, result.results)
  }

  claim if succeeds { result.results.map(item => item.setting) == grid.settings }

  Trace { name, version, .. } = access.trace_at(state, viewer, plan.trace)
  results = grid.settings.map(setting => kept_result(state, viewer, plan.trace.id, setting))
  GridResponse { name, version, replayed: plan.missing.size, results }
}
