// The route that finds the best settings across several traces. It runs one grid on each of them,
// and ranks the results.
part of results

type TraceIds = List<Text>
  where 1 <= it.size <= 20 and Set.of(it).size == it.size, "has to list 1 to 20 different ids"

type Measures = List<Measure>
  where it.size >= 1 and Set.of(it).size == it.size, "has to list one or more different names"

type Top = Int where 1 <= it <= 1_000

data Search is Json {
  traces: TraceIds,
  memory: Values,
  min: Values,
  low: Values,
  high: Values,
  budget: Budget = Budget {},
  minimize: Measures,
  top: Top = 10,
}

fn Search.space(self) -> Space { Space { memory: @memory, min: @min, low: @low, high: @high } }

data SearchedTrace { id: Text, name: Text, version: Int }

// `replayed` is how many pairs of trace and candidate had no result when the request arrived.
data SearchResponse is Json {
  traces: List<SearchedTrace>,
  candidates: Int,
  qualified: Int,
  replayed: Int,
  best: List<Trial>,
}

fn run_search(caller: SignedIn<Text>, request: Request, search: Search) -> SearchResponse {
  grid = Grid { settings: search.space().candidates() }
  plans = database.read(request, state => {
    make_plans(state, access.viewer_for(state, caller), search.traces, grid)
  })

  carry_out(caller, request, plans)

  // This has to be one read, so that the versions which the reply names were current together.
  database.read(request, state => {
    search_response(state, access.viewer_for(state, caller), plans, grid, search)
  })
}

fn search_response(
  state: State,
  viewer: Viewer,
  plans: [Plan],
  grid: Grid,
  search: Search,
) -> SearchResponse {
  traces = plans.map(plan => {
    Trace { name, version, .. } = access.trace_at(state, viewer, plan.id, plan.trace.version)
    SearchedTrace { id: plan.id, name, version }
  })

  trials = grid.settings.map(setting => {
    Trial(setting, traces.map(trace => kept_result(state, viewer, trace.id, setting).counts))
  })

  Choice { qualified, best } = ranking.choose(trials, search.budget, search.minimize, search.top)
  SearchResponse {
    traces,
    candidates: trials.size,
    qualified,
    replayed: count_missing(plans),
    best,
  }
}
