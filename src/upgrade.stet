// Brings the data that an earlier release saved up to date, before any of it is served.
import server/rules
import ./reclaimer { Setting }
import ./state { database, State }

// Forgets the results that were worked out before a stall woke the sweep, where that changes them.
// They may not fit in one change, so only the last records that it's done. If the server is stopped
// before that, its next start goes through them again.
pub fn forget_outdated_results() {
  if not database.state().may_have_outdated_results { return }
  for batch in database.state().results.split(:all) {
    database.change(rules.no_caller(), (state, tx) => {
      tx.allow_when_full()
      forget_among(edit state, state.results.keys_in(batch))
    })
  }

  database.change(rules.no_caller(), (state, tx) => {
    tx.allow_when_full()
    state.may_have_outdated_results = false
  })
}

fn forget_among(edit state: State, keys: [(Text, Text, Setting)]) {
  require state.may_have_outdated_results

  for key in keys {
    invariant every other: (Text, Text, Setting) {
      identical(state.results.row(other), (old state).results.row(other))
        or (state.results.row(other) is none and other.2.relies_on_stall_to_wake())
    }

    if key.2.relies_on_stall_to_wake() { state.forget_result(key) }
  }
}
