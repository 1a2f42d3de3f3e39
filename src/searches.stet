// The route that finds the best settings across several traces. It's one call (open_calls.stet),
// which replays its candidates on each trace where they have no result, and then ranks them.
import json { Json }
import tasks
import server/http { Request, SignedIn }
import server/rules
import server/saved_state { Tx }
import server/verbs { Verbs }
import ./access { Viewer }
import ./candidates { Space, Values }
import ./open_calls
import ./outcome { are_right, Outcome, Outcomes }
import ./ranking { Budget, Choice, is_ahead, Measure, qualifies, Trial }
import ./reclaimer { Counts, Setting }
import ./replays { Place }
import ./results { is_current, ResultResponse }
import ./schedule { Order, Plan }
import ./state { database, row_in, State, Trace }

pub fn add_routes(edit router: http.Router<Text>) {
  router.with(open_calls.route_options, group => group.write("POST /searches", run_search))
}

type TraceIds = List<Text>
  where 1 <= it.size <= 20 and Set.of(it).size == it.size, "has to list 1 to 20 different ids"

type Measures = List<Measure>
  where it.size >= 1 and Set.of(it).size == it.size, "has to list one or more different names"

type Top = Int where 1 <= it <= 1_000

// Whose results a search leaves behind.
type Keep = all | best

data Search is Json {
  traces: TraceIds,
  memory: Values,
  min: Values,
  low: Values,
  high: Values,
  budget: Budget = Budget {},
  minimize: Measures,
  top: Top = 10,
  keep: Keep = :all,
}

fn Search.space(self) -> Space { Space { memory: @memory, min: @min, low: @low, high: @high } }

// What a search that keeps only its best has replayed, by trace id. No other call sees these.
pub type Held = Map<Text, Outcomes>

data SearchedTrace { id: Text, name: Text, version: Int }

// `replayed` is how many pairs of trace and candidate had no result when the request arrived.
data SearchResponse is Json {
  traces: List<SearchedTrace>,
  candidates: Int,
  qualified: Int,
  replayed: Int,
  best: List<Trial>,
}

fn run_search(caller: SignedIn<Text>, request: Request, search: Search) -> SearchResponse {
  claim if succeeds {
    any search_response(_, _, planned, _, tried, asked) returned response {
      asked == search
        and planned.map(plan => plan.trace.id) == search.traces
        and (every setting: Setting { tried.has(setting) == search.space().has(setting) })
        and tried.all_distinct(setting => setting)
        and identical(response, result)
    }
  }

  // As in `grids.try_grid`, a busy server can only refuse it before it has begun.
  claim never uses saved_state.Database.read except [open_calls.read_plans]

  // With "best", it only saves through one call of `save_best`, of at most `top` settings.
  claim never uses State.save_result except [open_calls.replay_and_save, save_best]
  claim if search.keep is :best { open_calls.replay_and_save never called }
  claim save_best.calls.size <= 1
  claim before save_best(_, _, best) { best.size <= search.top }

  settings = search.space().candidates()
  most_kept = if search.keep is :best { search.top } else { settings.size }
  plans = open_calls.read_plans(caller, request, search.traces, settings, most_kept)
  var held = Held()
  match search.keep {
    :all => open_calls.replay_and_save(caller, plans)
    :best => open_calls.while_open(caller, plans, order_for_best(plans), place => {
      place.wait_in_line(() => fail_if_logged_out(caller))
      for plan in plans { held[plan.trace.id] = replay_and_hold(caller, place, plan) }

      best = best_settings(database.state(), caller, plans, held, settings, search)
      save_best(caller, held, best)
    })
  }

  // This has to be one state, so that the versions which the reply names were current together.
  state = database.state()
  search_response(state, access.viewer_for(state, caller), plans, held, settings, search)
}

const max_replays_out_of_line = 50

// A search for the best keeps nothing until it ends, so large ones that shared the workers could
// all run out of time together.
fn order_for_best(plans: [Plan]) -> Order {
  if open_calls.count_missing(plans) > max_replays_out_of_line { :in_line } else { :at_once }
}

// A change is refused once its caller's session has ended, which is what stops a grid.
fn fail_if_logged_out(caller: SignedIn<Text>) {
  database.change(rules.caller(caller), (_, _) => {})
}

// Replays what's missing from this plan, and saves none of it.
fn replay_and_hold(caller: SignedIn<Text>, place: Place, plan: Plan) -> Outcomes {
  replayed = tasks.map(plan.missing, open_calls.collected_at_once, setting => {
    outcome = try place.wait_for(plan.trace.id, setting)
    fail_if_logged_out(caller)
    some(outcome)
  })

  var held = Outcomes(plan.trace)
  for outcome in replayed { held.add(outcome else continue) }
  held
}

fn best_settings(
  state: State,
  caller: SignedIn<Text>,
  plans: [Plan],
  held: Held,
  settings: [Setting],
  search: Search,
) -> List<Setting> {
  open_calls.check_still_current(state, caller, plans)
  trials = known_trials(state, access.viewer_for(state, caller), plans, held, settings)
  ranking.choose(trials, search.budget, search.minimize, search.top).best
    .map(trial => trial.setting)
}

// Other writers wait for a change, and the store refuses one that takes too long.
const max_results_per_change = 1_000

fn save_best(caller: SignedIn<Text>, held: Held, best: [Setting]) {
  claim before State.save_result(_, outcome) { best.has(outcome.setting) }

  // Where one of the best isn't held, it has a result already.
  for ids in held.keys().chunks(max_results_per_change / max(best.size, 1)) {
    outcomes = ids.flat_map(id => best.filter_map(setting => held[id].get(setting)))
    database.change(rules.caller(caller), (state, tx) => save_outcomes(edit state, tx, outcomes))
  }
}

fn save_outcomes(edit state: State, tx: Tx, outcomes: [Outcome]) {
  for outcome in outcomes {
    // It only adds results, for the current versions of the caller's team's traces. The prover
    // needs that spelled out to follow `State.rules` through the loop.
    invariant every team: Text, id: Text, setting: Setting {
      identical(
        state.results.row((team, id, setting)),
        (old state).results.row((team, id, setting)),
      )
        or ((old state).results.row((team, id, setting)) is none
          and state.memberships.row(tx.user_id) is some(own)
          and own.is_admitted
          and own.team == team
          and state.results.row((team, id, setting)) is some(added)
          and added.owner == team
          and state.traces.row((team, id)) is some(trace)
          and row_in(added).version == row_in(trace).version)
    }

    open_calls.save_outcome(edit state, tx, outcome)
  }
}

fn search_response(
  state: State,
  viewer: Viewer,
  plans: [Plan],
  held: Held,
  settings: [Setting],
  search: Search,
) -> SearchResponse {
  spec team = viewer.team()
  claim succeeds == every plan in plans {
    state.traces.row((team, plan.trace.id)) is some(stored)
      and row_in(stored).version == plan.trace.version
  }

  claim if succeeds {
    result.traces.map(trace => trace.id) == plans.map(plan => plan.trace.id)
  }

  // Every version and count comes from this one state, even if no candidate qualifies.
  claim if succeeds {
    every trace in result.traces { is_current(state, team, trace.id, trace.version, []) }
  }

  claim if succeeds {
    every chosen in result.best {
      chosen.counts.size == result.traces.size and every i, trace in result.traces {
        is_current(state, team, trace.id, trace.version, [
          ResultResponse { setting: chosen.setting, counts: chosen.counts[i] },
        ])
      }
    }
  }

  // Whether they're stored or held, the counts that it ranks are those of the current files.
  claim if succeeds
      and state.has_right_counts()
      and (every _, outcomes in held { outcomes.had_right_parts }) {
    every setting in settings {
      every i, plan in plans {
        state.traces.row((team, plan.trace.id)) is some(stored)
          and are_right(
            known_counts(state, team, plans, held, setting)[i],
            row_in(stored).file.sha256,
            setting,
          )
      }
    }
  }

  // It returns only candidates that are within the budget, and as many as it can, in order.
  claim if succeeds {
    every chosen in result.best {
      settings.has(chosen.setting) and qualifies(chosen.counts, search.budget)
    }
  }

  claim if succeeds { result.candidates == settings.size }
  claim if succeeds {
    result.qualified == settings.count(
      setting => qualifies(known_counts(state, team, plans, held, setting), search.budget)
    )
      and result.best.size == min(search.top, result.qualified)
      and result.best.sorted((a, b) => a.is_ahead_of(b, search.minimize))
  }

  claim if succeeds and settings.all_distinct(it => it) {
    result.best.all_distinct(it => it.setting)
  }

  // No qualifying candidate that it leaves out ranks ahead of one that it returns.
  claim if succeeds {
    every other in settings {
      if qualifies(known_counts(state, team, plans, held, other), search.budget)
          and not result.best.any(it => it.setting == other) {
        every chosen in result.best {
          not is_ahead(
            other,
            known_counts(state, team, plans, held, other),
            chosen.setting,
            chosen.counts,
            search.minimize,
          )
        }
      }
    }
  }

  traces = plans.map(plan => {
    Trace { name, version, .. } = access.trace_at(state, viewer, plan.trace)
    if held.get(plan.trace.id) is some(outcomes) and outcomes.trace != plan.trace {
      panic("a search holds replays of the version that it planned")
    }

    SearchedTrace { id: plan.trace.id, name, version }
  })

  trials = known_trials(state, viewer, plans, held, settings)
  prove every i, trial in trials {
    trial.setting == settings[i]
      and trial.counts == known_counts(state, team, plans, held, trial.setting)
      and every plan in plans { is_known(state, team, held, plan.trace.id, trial.setting) }
  }

  Choice { qualified, best } = ranking.choose(trials, search.budget, search.minimize, search.top)
  if not best.all(
    trial => plans.all(plan => state.results.has((viewer.team(), plan.trace.id, trial.setting)))
  ) {
    panic("a search's best are saved before it answers")
  }

  SearchResponse {
    traces,
    candidates: trials.size,
    qualified,
    replayed: open_calls.count_missing(plans),
    best,
  }
}

pub fn known_trials(
  state: State,
  viewer: Viewer,
  plans: [Plan],
  held: Held,
  settings: [Setting],
) -> List<Trial> {
  settings.map(setting => known_trial(state, viewer, plans, held, setting))
}

fn known_trial(state: State, viewer: Viewer, plans: [Plan], held: Held, setting: Setting) -> Trial {
  claim every plan in plans { is_known(state, viewer.team(), held, plan.trace.id, setting) }
  claim result.setting == setting
    and result.counts == known_counts(state, viewer.team(), plans, held, setting)

  Trial(setting, plans.map(plan => {
    access.result_for(state, viewer, plan.trace.id, setting)?.counts
      else held.get(plan.trace.id)?.counts.get(setting)
      else panic("a candidate is held, or has a result that lasts as long as its version")
  }))
}

spec fn is_known(state: State, team: Str, held: Held, id: Str, setting: Setting) -> Bool {
  state.results.row((team, id, setting)) is not none
    or (held.get(id) is some(outcomes) and outcomes.counts.has(setting))
}

// A setting's stored counts on each of these traces, or else those that are held. A search's
// candidates have one or the other on all.
spec fn known_counts(
  state: State,
  team: Str,
  plans: [Plan],
  held: Held,
  setting: Setting,
) -> [Counts] {
  plans.map(plan => {
    if state.results.row((team, plan.trace.id, setting)) is some(stored) {
      row_in(stored).counts
    } else if held.get(plan.trace.id) is some(outcomes)
        and outcomes.counts.get(setting) is some(counts) {
      counts
    } else {
      reclaimer.Reclaimer(setting).counts
    }
  })
}
