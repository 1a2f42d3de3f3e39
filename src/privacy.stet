// Proves that some replies don't depend on other teams' rows. Nothing runs this.
import error
import server/http { SignedIn }
import ./access
import ./grids { Grid, grid_response, GridResponse }
import ./reclaimer { Setting }
import ./schedule { Plan }
import ./searches { Held, known_trials }
import ./state { State, Trace }

type Answer<T> = replied(T) | refused(error.Error)

fn answer<T>(reply: fn() -> T fails error.Error) -> Answer<T> {
  :replied(reply() catch refusal { return :refused(refusal) })
}

// Showing and downloading a trace both start from this.
fn trace_answer(state: State, caller: SignedIn<Text>, id: Str) -> Answer<Trace> {
  answer(() => access.trace(state, access.viewer_for(state, caller), id))
}

fn grid_answer(
  state: State,
  caller: SignedIn<Text>,
  plan: Plan,
  grid: Grid,
) -> Answer<GridResponse> {
  answer(() => grid_response(state, access.viewer_for(state, caller), plan, grid))
}

// The two may differ in any way, except in the caller's own membership and the rows of a team that
// has admitted them.
spec fn look_alike(a: State, b: State, account_id: Str) -> Bool {
  identical(a.memberships.row(account_id), b.memberships.row(account_id))
    and if a.memberships.row(account_id) is some(own) and own.is_admitted {
      (every id: Text {
        identical(a.traces.row((own.team, id)), b.traces.row((own.team, id)))
      })
        and every id: Text, setting: Setting {
          identical(a.results.row((own.team, id, setting)), b.results.row((own.team, id, setting)))
        }
    }
}

pub fn other_teams_change_no_trace(
  a: State,
  b: State,
  caller: SignedIn<Text>,
  id: Str,
) -> ProofOnly<Bool> fails nothing {
  claim result

  (in_a, in_b) = (trace_answer(a, caller, id), trace_answer(b, caller, id))
  proof_only(not look_alike(a, b, caller.id) or identical(in_a, in_b))
}

pub fn other_teams_change_no_grid(
  a: State,
  b: State,
  caller: SignedIn<Text>,
  plan: Plan,
  grid: Grid,
) -> ProofOnly<Bool> fails nothing {
  claim result

  (in_a, in_b) = (grid_answer(a, caller, plan, grid), grid_answer(b, caller, plan, grid))
  proof_only(not look_alike(a, b, caller.id) or identical(in_a, in_b))
}

// Besides these counts, a search's reply only reads what looking up each trace does.
pub fn other_teams_change_no_trials(
  a: State,
  b: State,
  caller: SignedIn<Text>,
  plans: [Plan],
  held: Held,
  settings: [Setting],
) -> ProofOnly<Bool> fails nothing {
  claim result

  in_a = answer(() => known_trials(a, access.viewer_for(a, caller), plans, held, settings))
  in_b = answer(() => known_trials(b, access.viewer_for(b, caller), plans, held, settings))
  proof_only(not look_alike(a, b, caller.id) or identical(in_a, in_b))
}
