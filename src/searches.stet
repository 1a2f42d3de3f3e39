// The route that finds the best settings across several traces. It runs one grid on each of them,
// and ranks the results.
part of results

type TraceIds = List<Text>
  where 1 <= it.size <= 20 and Set.of(it).size == it.size, "has to list 1 to 20 different ids"

type Measures = List<Measure>
  where it.size >= 1 and Set.of(it).size == it.size, "has to list one or more different names"

type Top = Int where 1 <= it <= 1_000

data Search is Json {
  traces: TraceIds,
  memory: Values,
  min: Values,
  low: Values,
  high: Values,
  budget: Budget = Budget {},
  minimize: Measures,
  top: Top = 10,
}

fn Search.space(self) -> Space { Space { memory: @memory, min: @min, low: @low, high: @high } }

data SearchedTrace { id: Text, name: Text, version: Int }

// `replayed` is how many pairs of trace and candidate had no result when the request arrived.
data SearchResponse is Json {
  traces: List<SearchedTrace>,
  candidates: Int,
  qualified: Int,
  replayed: Int,
  best: List<Trial>,
}

fn run_search(caller: SignedIn<Text>, request: Request, search: Search) -> SearchResponse {
  claim if succeeds {
    any search_response(_, _, planned, tried, asked) returned response {
      asked == search
        and planned.map(plan => plan.id) == search.traces
        and (every setting: Setting { tried.settings.has(setting) == search.space().has(setting) })
        and tried.settings.all_distinct(setting => setting)
        and identical(response, result)
    }
  }

  grid = Grid { settings: search.space().candidates() }
  plans = read_plans(caller, request, search.traces, grid)
  carry_out(caller, request, plans)

  // This has to be one read, so that the versions which the reply names were current together.
  database.read(request, state => {
    search_response(state, access.viewer_for(state, caller), plans, grid, search)
  })
}

fn search_response(
  state: State,
  viewer: Viewer,
  plans: [Plan],
  grid: Grid,
  search: Search,
) -> SearchResponse {
  spec team = viewer.team()
  claim succeeds == every plan in plans {
    state.traces.row((team, plan.id)) is some(stored)
      and row_in(stored).version == plan.trace.version
  }

  claim if succeeds {
    result.traces.map(trace => trace.id) == plans.map(plan => plan.id)
  }

  // Every version and count comes from this one state, even if no candidate qualifies.
  claim if succeeds {
    every trace in result.traces { is_current(state, team, trace.id, trace.version, []) }
  }

  claim if succeeds {
    every chosen in result.best {
      chosen.counts.size == result.traces.size and every i, trace in result.traces {
        is_current(state, team, trace.id, trace.version, [
          ResultResponse { setting: chosen.setting, counts: chosen.counts[i] },
        ])
      }
    }
  }

  // It returns only candidates that are within the budget, and as many as it can, in order.
  claim if succeeds {
    every chosen in result.best {
      grid.settings.has(chosen.setting) and qualifies(chosen.counts, search.budget)
    }
  }

  claim if succeeds { result.candidates == grid.settings.size }
  claim if succeeds {
    result.qualified == grid.settings.count(
      setting => qualifies(kept_counts(state, team, plans, setting), search.budget)
    )
      and result.best.size == min(search.top, result.qualified)
      and result.best.sorted((a, b) => a.is_ahead_of(b, search.minimize))
  }

  claim if succeeds and grid.settings.all_distinct(it => it) {
    result.best.all_distinct(it => it.setting)
  }

  // No qualifying candidate that it leaves out ranks ahead of one that it returns.
  claim if succeeds {
    every other in grid.settings {
      if qualifies(kept_counts(state, team, plans, other), search.budget)
          and not result.best.any(it => it.setting == other) {
        every chosen in result.best {
          not is_ahead(
            other,
            kept_counts(state, team, plans, other),
            chosen.setting,
            chosen.counts,
            search.minimize,
          )
        }
      }
    }
  }

  traces = plans.map(plan => {
    Trace { name, version, .. } = access.trace_at(state, viewer, plan.id, plan.trace.version)
    SearchedTrace { id: plan.id, name, version }
  })

  trials = kept_trials(state, viewer, plans, grid)
  prove every i, trial in trials {
    trial.setting == grid.settings[i]
      and trial.counts == kept_counts(state, team, plans, trial.setting)
      and every plan in plans {
        state.results.row((team, plan.id, trial.setting)) is not none
      }
  }

  Choice { qualified, best } = ranking.choose(trials, search.budget, search.minimize, search.top)
  SearchResponse {
    traces,
    candidates: trials.size,
    qualified,
    replayed: count_missing(plans),
    best,
  }
}

fn kept_trials(state: State, viewer: Viewer, plans: [Plan], grid: Grid) -> List<Trial> {
  grid.settings.map(setting => kept_trial(state, viewer, plans, setting))
}

fn kept_trial(state: State, viewer: Viewer, plans: [Plan], setting: Setting) -> Trial {
  claim every plan in plans {
    state.results.row((viewer.team(), plan.id, setting)) is not none
  }

  claim result.setting == setting
    and result.counts == kept_counts(state, viewer.team(), plans, setting)

  Trial(setting, plans.map(plan => kept_result(state, viewer, plan.id, setting).counts))
}

// A setting's stored counts on each of these traces. A search's candidates have them on all.
spec fn kept_counts(state: State, team: Str, plans: [Plan], setting: Setting) -> [Counts] {
  plans.map(plan => {
    if state.results.row((team, plan.id, setting)) is some(stored) {
      row_in(stored).counts
    } else {
      reclaimer.Reclaimer(setting).counts
    }
  })
}
