// The rules that every change to the stored data has to follow.
part of state

pub State is saved_state.Stored {
  keeps_members = true
  keeps_files = true

  fn rules(before: State, after: State, edit tx: Tx) {
    // A new table won't compile until it's listed here.
    State { memberships: _, traces: _, parts: _, results: _, may_have_outdated_results: _ } = after

    member_rules(before, after, edit tx)
    trace_rules(before, after, edit tx)
    result_rules(before, after, edit tx)
    version_rules(before, after, edit tx)
    if not tx.skips_proof {
      proved require if before.has_only_current_results() { after.has_only_current_results() }
      proved require if before.has_right_parts() { after.has_right_parts() }
    }
  }
}

fn member_rules(before: State, after: State, edit tx: Tx) {
  own_team = before.team_of(tx.user_id)
  by_team_or_self = after.memberships.all_changes(before.memberships, (id, was, now) => {
    (was is not some(left) or own_team == some(left.team) or id == tx.user_id)
      and (now is not some(joined)
        or (own_team == some(joined.team) and was?.team == own_team)
        or (id == tx.user_id and (not joined.is_admitted or before.team_size(joined.team) == 0)))
  })

  kept_by_team_or_self =
    tx.keeps_rule("joining a team takes both a request and a member's consent", by_team_or_self)
  proved require kept_by_team_or_self

  has_room = after.memberships.all_new_values(
    before.memberships,
    membership => membership.team,
    team => after.team_size(team) <= max_team_size,
  )
  tx.guard_rule("a team has a limited size", has_room, message: "That team is full.")

  // A deleted account can't look after traces, though it may still have its membership.
  someone_stays = after.memberships.all_old_rows(before.memberships, left => {
    not left.is_admitted
      or after.traces.count_under(left.team) == 0
      or after.memberships
        .all_with_key(it => it.team, left.team)
        .to_list()
        .any(((id, staying)) => { staying.is_admitted and tx.members.get(id) is not none })
  })

  tx.guard_rule("nobody leaves a team's traces without a member", someone_stays)
}

fn trace_rules(before: State, after: State, edit tx: Tx) {
  own_team = before.team_of(tx.user_id)
  own_traces = after.traces.all_changes(before.traces, ((team, _), _, now) => {
    own_team == some(team) and (now is not some(stored) or stored.owner == team)
  })

  kept_own_traces = tx.keeps_rule("only its team can change a trace", own_traces)
  proved require kept_own_traces

  few_traces = after.traces.all_changes(before.traces, ((team, _), _, _) => {
    after.traces.count_under(team) <= max_traces_per_team
  })

  tx.guard_rule(
    "a team has a limited number of traces",
    few_traces,
    message: "Your team has too many traces.",
  )

  // With the rule above, this also means that only its team can change a part.
  parts_follow = after.parts.all_changes(before.parts, ((team, id, _), _, now) => {
    after.traces.get((team, id)) != before.traces.get((team, id))
      and (now is not some(stored) or stored.owner == team)
  })

  kept_parts_follow =
    tx.keeps_rule("a trace's accesses change only along with the trace", parts_follow)
  proved require kept_parts_follow
}

fn result_rules(before: State, after: State, edit tx: Tx) {
  own_team = before.team_of(tx.user_id)
  own_results = all_but_upgrades(before, after, ((team, _, _), _, now) => {
    own_team == some(team) and (now is not some(stored) or stored.owner == team)
  })

  kept_own_results = tx.keeps_rule(
    "only its team can change a result, except to forget an outdated one",
    own_results,
  )
  proved require kept_own_results

  results_last = all_but_upgrades(before, after, ((team, id, _), was, _) => {
    was is none or after.traces.get((team, id)) != before.traces.get((team, id))
  })

  kept_results_last = tx.keeps_rule(
    "a result stays as it is until its trace is amended or deleted, or it's outdated",
    results_last,
  )
  proved require kept_results_last

  only_once = before.may_have_outdated_results or not after.may_have_outdated_results
  kept_only_once = tx.keeps_rule("outdated results are forgotten only once", only_once)
  proved require kept_only_once

  few_results = after.results.all_changes(before.results, ((team, id, _), _, now) => {
    now is none
      or (after.results.count_under((team, id)) <= max_results_per_trace
        and after.results.count_under(team) <= max_results_per_team)
  })

  tx.guard_rule(
    "a team has a limited number of results",
    few_results,
    message: "There's no room for more results.",
  )
}

// Tests each change to a result, apart from those that the upgrade makes: until it's done, anyone
// may remove a result whose setting is outdated.
fn all_but_upgrades(
  before: State,
  after: State,
  is_allowed: fn((Text, Text, Setting), Private<Result>?, Private<Result>?) -> Bool,
) -> Bool {
  after.results.all_changes(before.results, (key, was, now) => {
    is_outdated = before.may_have_outdated_results and key.2.relies_on_stall_to_wake()
    (is_outdated and now is none) or is_allowed(key, was, now)
  })
}

// Together these keep every stored result at its trace's current version.
fn version_rules(before: State, after: State, edit tx: Tx) {
  saved_for_current = after.results.all_changes(before.results, ((team, id, _), _, now) => {
    now is not some(stored)
      or (after.traces.get((team, id)) is some(trace)
        and open(stored).version == open(trace).version)
  })

  kept_saved_for_current =
    tx.keeps_rule("a result is saved only for its trace's current version", saved_for_current)
  proved require kept_saved_for_current

  forgets = after.traces.all_changes(before.traces, (key, was, _) => {
    was is none or after.results.count_under(key) == 0
  })

  kept_forgets = tx.keeps_rule("amending or deleting a trace forgets its results", forgets)
  proved require kept_forgets

  counts_up = after.traces.all_changes(before.traces, (_, was, now) => {
    was is not some(earlier)
      or now is not some(later)
      or open(later).version > open(earlier).version
  })

  kept_counts_up = tx.keeps_rule("each amendment has a later version", counts_up)
  proved require kept_counts_up
}
