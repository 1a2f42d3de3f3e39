// The stored data, and the methods that edit it.
part state_rules

import server/attachments
import server/private_rows { Private }
import server/saved_state { Tx }
import server/store
import ./outcome { are_right, Outcome }
import ./packing { Packed }
import ./reclaimer { Counts, Setting }

// This counts those who are waiting to be admitted too.
const max_team_size = 1_000
const max_traces_per_team = 1_000
pub const max_results_per_team = 100_000

// A trace's results are removed in one change, which other writers wait for.
pub const max_results_per_trace = 10_000

// A team is just the memberships that have its id. One that isn't admitted is a request to join.
pub data Membership { team: Text, is_admitted: Bool }

pub data MembershipIndexes { team: store.Index<Text> }

pub MembershipIndexes is store.Indexes<Text, Membership> {
  fn add_keys(edit self, _account_id: Text, membership: Membership) { @team.add(membership.team) }
}

pub type TraceName = Text
  where not it.is_blank() and it.size <= 200, "can't be blank, or longer than 200 bytes"

pub data Trace {
  name: TraceName,
  version: Int,
  file: attachments.File,
  accesses: Int,
  uploaded_at: Moment,
}

// Names one version of a trace, and that version's file. It goes with a replay from the call's plan
// to the saving of its result, and isn't stored.
pub data TraceVersion { team: Text, id: Text, version: Int, sha256: Text }

pub data TraceIndexes { name: store.Index<(Text, Text)> }

pub TraceIndexes is store.Indexes<(Text, Text), Private<Trace>> {
  fn add_keys(edit self, _key: (Text, Text), stored: Private<Trace>) {
    @name.add_unique((stored.owner, stored.read_for_index(@name).name))
  }
}

// `version` is that of the trace which was replayed.
pub data Result { version: Int, counts: Counts }

pub type Traces = store.Table<(Text, Text), Private<Trace>, store.InMemory, TraceIndexes>
pub type Parts = store.Table<(Text, Text, Int), Private<List<u8>>, store.OnDisk>

pub type State {
  // By account id.
  pub memberships: store.Table<Text, Membership, store.InMemory, MembershipIndexes> = store.Table(),

  // By team and id.
  pub readonly traces: Traces = store.Table(),

  // Each trace's accesses, as packing.stet has them, by team, trace id and position. Replays read
  // these, and the trace's file is only for downloads.
  pub readonly parts: Parts = store.Table(),

  // By team, trace id and setting.
  pub readonly results: store.Table<(Text, Text, Setting), Private<Result>> = store.Table(),

  // An earlier release's data reads as true, and so does a new store's, until upgrade.stet has run.
  pub may_have_outdated_results: Bool = true,
}

pub State is store.Tables

pub const database = saved_state.Database<State>.new()

// Returns the team that has admitted this account.
pub fn State.team_of(self, account_id: Str) -> Text? {
  membership = try @memberships.get(account_id)
  if membership.is_admitted { membership.team } else { none }
}

// How many are in this team or waiting to join it.
pub fn State.team_size(self, team: Str) -> Int { @memberships.count_by(it => it.team, team) }

// Saves a new trace, or a new version of one. All that came from an earlier version goes in the
// same change, so there's no time when it outlives that version.
pub fn State.save_trace(edit self, team: Str, id: Str, trace: Trace, packed: Packed) {
  require trace.file.sha256 == packed.sha256 and trace.accesses == packed.accesses
  claim if (old self).has_right_parts() { @has_right_parts() }
  claim if (old self).has_right_counts() { @has_right_counts() }
  claim @traces.row((team, id)) is some(stored) and stored.owner == team and open(stored) == trace
  claim every key: (Text, Text, Int) {
    if key.0 == team and key.1 == id {
      @parts.row(key) is not some(stored) or stored.owner == team
    } else {
      identical(@parts.row(key), (old @parts).row(key))
    }
  }

  @remove_trace(team, id)
  @traces.insert((team, id), Private(team, trace))
  for position, part in packed.parts {
    invariant every i in 0..position {
      @parts.row((team, id, i)) is some(stored)
        and stored.owner == team
        and open(stored) == packed.parts[i]
    }

    @parts.put((team, id, position), Private(team, part))
  }

  proof changing_one_trace(old self, self, team, id, packed)
}

pub fn State.remove_trace(edit self, team: Str, id: Str) {
  claim if (old self).has_right_parts() { @has_right_parts() }
  claim if (old self).has_right_counts() { @has_right_counts() }
  claim every position: Int { @parts.row((team, id, position)) is none }

  @traces.remove((team, id))
  _ = @parts.remove_range(:under((team, id)))
  _ = @results.remove_range(:under((team, id)))
  proof changing_one_trace(old self, self, team, id, none)
}

// This is the only way to add a result. If a teammate's grid got there first, that one stays.
pub fn State.save_result(edit self, outcome: Outcome) {
  spec key = (outcome.trace.team, outcome.trace.id, outcome.setting)
  proved require @traces.row((outcome.trace.team, outcome.trace.id)) is some(trace)
    and row_in(trace).file.sha256 == outcome.trace.sha256
  claim @results.row(key) is not none and @results.differs_only_at(old @results, key)
  claim if (old self).has_right_counts() and outcome.had_right_parts { @has_right_counts() }

  TraceVersion { team, id, version, .. } = outcome.trace
  Outcome { setting, counts, .. } = outcome
  if @results.has((team, id, setting)) { return }
  @results.insert((team, id, setting), Private(team, Result { version, counts }))
}

pub fn State.forget_result(edit self, key: (Text, Text, Setting)) {
  claim if (old self).has_right_counts() { @has_right_counts() }

  @results.remove(key)
}

// No stored result comes from an earlier version of its trace, or from one that's been deleted. A
// new store starts out like this, and `State.rules` requires every change to keep it so.
pub spec fn State.has_only_current_results(self) -> Bool {
  every team: Text, id: Text, setting: Setting {
    if @results.row((team, id, setting)) is some(stored) {
      @traces.row((team, id)) is some(trace) and open(stored).version == open(trace).version
    }
  }
}

// Each trace's stored parts have just the accesses of its current file. This too is true of a new
// store, and `State.rules` requires every change to keep it so.
pub spec fn State.has_right_parts(self) -> Bool { parts_match_files(@traces, @parts) }

// This takes the two tables, and not a State, so the prover sees that editing another can't break
// it.
spec fn parts_match_files(traces: Traces, parts: Parts) -> Bool {
  opaque

  every team: Text, id: Text {
    if traces.row((team, id)) is some(trace) {
      any list: List<List<u8>> {
        are_stored(list, parts, team, id) and packing.are_from_file(list, open(trace).file.sha256)
      }
    }
  }
}

// `list` is this trace's rows, from position 0 to the first that's missing.
pub spec fn are_stored(list: [List<u8>], parts: Parts, team: Str, id: Str) -> Bool {
  opaque

  parts.row((team, id, list.size)) is none and every i in 0..list.size {
    parts.row((team, id, i)) is some(stored) and open(stored) == list[i]
  }
}

// A change to one trace leaves every trace's parts right if it leaves that one's.
proof fn changing_one_trace(was: State, now: State, team: Str, id: Str, packed: Packed?) {
  require every key: (Text, Text) {
    (key.0 == team and key.1 == id) or identical(now.traces.row(key), was.traces.row(key))
  }

  require every key: (Text, Text, Int) {
    (key.0 == team and key.1 == id) or identical(now.parts.row(key), was.parts.row(key))
  }

  require if now.traces.row((team, id)) is some(trace) {
    packed is some(saved)
      and saved.sha256 == open(trace).file.sha256
      and are_stored(saved.parts, now.parts, team, id)
  }

  claim if was.has_right_parts() { now.has_right_parts() }

  // Each other trace still has the list that it had.
  prove every other_team: Text, other_id: Text, other: List<List<u8>> {
    if (other_team != team or other_id != id)
        and are_stored(other, was.parts, other_team, other_id) {
      are_stored(other, now.parts, other_team, other_id)
    }
  }
}

// Only one list can be a trace's rows, so whichever a worker read is the one from the file.
pub proof fn stored_parts_are_right(state: State, list: [List<u8>], team: Str, id: Str) {
  require are_stored(list, state.parts, team, id)
  claim if state.has_right_parts() and state.traces.row((team, id)) is some(trace) {
    packing.are_from_file(list, row_in(trace).file.sha256)
  }

  prove every other: List<List<u8>> {
    if are_stored(other, state.parts, team, id) { other == list }
  }
}

// Each stored result has the counts of a fresh replay of its trace's current file. Only the methods
// above can edit these tables, and each of them claims to keep this true.
pub spec fn State.has_right_counts(self) -> Bool {
  every team: Text, id: Text, setting: Setting {
    if @results.row((team, id, setting)) is some(stored) {
      @traces.row((team, id)) is some(trace)
        and are_right(row_in(stored).counts, row_in(trace).file.sha256, setting)
    }
  }
}

pub proof fn new_state_is_right() {
  claim State {}.has_only_current_results()
    and State {}.has_right_parts()
    and State {}.has_right_counts()
}

// What a row holds, for claims.
pub spec fn row_in<T: Copy>(stored: Private<T>) -> T { open(stored) }

// This reads any team's row, so only `State.rules` and claims may call it. main.stet sees to that.
fn open<T: Copy>(stored: Private<T>) -> T {
  stored.read(private_rows.read_as(stored.owner)) else panic("a row's owner can read it")
}
