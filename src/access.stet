// Who may do what. A team's admitted members may do anything with its rows, and nobody else may.
import error
import server/http
import server/private_rows { Reader }
import server/saved_state { Tx }
import ./packing
import ./reclaimer { Setting }
import ./state { are_stored, row_in, Result, State, stored_parts_are_right, Trace, TraceVersion }

// A current member of a team. Each read or change makes its own, so it can't outlast a membership.
pub check Viewer { reader: Reader }

pub fn viewer_for(state: State, caller: http.SignedIn<Text>) -> Viewer {
  claim succeeds == (state.memberships.row(caller.id) is some(own) and own.is_admitted)
  claim if succeeds { is_admitted(state, caller.id, result.reader.owner) }

  Viewer { reader: private_rows.read_as(state.team_of(caller.id) else fail no_team()) }
}

// Use this inside a change, since a proof of the rules only knows the caller as `tx.user_id`.
pub fn writer_for(state: State, tx: Tx) -> Viewer {
  claim succeeds == (state.memberships.row(tx.user_id) is some(own) and own.is_admitted)
  claim if succeeds { is_admitted(state, tx.user_id, result.reader.owner) }

  Viewer { reader: private_rows.read_as(state.team_of(tx.user_id) else fail no_team()) }
}

// For a change that ends work which began while the caller was in `team`.
pub fn writer_in(state: State, tx: Tx, team: Str) -> Viewer {
  viewer = writer_for(state, tx)
  if viewer.team() != team {
    fail error.forbidden("you've changed teams", code: "changed_team")
  }

  viewer
}

spec fn is_admitted(state: State, account_id: Str, team: Str) -> Bool {
  state.memberships.row(account_id) is some(row) and row.is_admitted and row.team == team
}

fn no_team() -> error.Error {
  error.forbidden("create a team, or be admitted to one, first", code: "no_team")
}

pub fn Viewer.team(self) -> Str { @reader.owner }

// Fails with 404 unless this account exists, and is in the viewer's team or has asked to be.
pub fn check_on_roster(state: State, tx: Tx, viewer: Viewer, account_id: Str) {
  if tx.members.get(account_id) is none { fail error.not_found() }
  if state.memberships.get(account_id)?.team != some(viewer.team()) { fail error.not_found() }
}

// Another team's trace gets 404, as if it didn't exist.
pub fn trace(state: State, viewer: Viewer, id: Str) -> Trace {
  claim succeeds == (state.traces.row((viewer.reader.owner, id)) is not none)
  claim if succeeds {
    state.traces.row((viewer.reader.owner, id))?.owner == viewer.reader.owner
  }

  stored = error.found(state.traces.get((viewer.team(), id)))
  stored.read(viewer.reader) else panic("a trace is stored under the team that owns it")
}

// Like `trace`, but names the version that's current.
pub fn current_version(state: State, viewer: Viewer, id: Str) -> Frozen<TraceVersion> {
  Trace { version, file, .. } = trace(state, viewer, id)
  Frozen.of(TraceVersion { team: viewer.team(), id, version, sha256: file.sha256 })
}

// Returns the viewer's trace with this id, and fails unless it's still at this version.
pub fn trace_at(state: State, viewer: Viewer, expected: TraceVersion) -> Trace {
  current = trace(state, viewer, expected.id)
  if current.version != expected.version {
    fail error.conflict("the trace was amended meanwhile, so ask again", code: "amended")
  }

  // The proofs need this fact, and can't carry it over from the state that `expected` came from.
  if current.file.sha256 != expected.sha256 { panic("a version of a trace has one file") }
  current
}

// One version of a trace, as a worker read it.
pub type Source {
  pub readonly trace: Frozen<TraceVersion>,
  pub readonly parts: List<List<u8>>,

  // Whether `has_right_parts` was true of the state that it was read from. It's true of every state
  // that the store has held, but a proof about one read doesn't know that.
  pub readonly had_right_parts: ProofOnly<Bool>,
}
  claim if @had_right_parts { packing.are_from_file(@parts, @trace.sha256) }

// Returns the accesses of this version, which has to be the current one. It's only for the workers,
// whose replay may be shared by several of the team. Each of those is checked before it's served.
pub fn packed_parts(state: State, wanted: Frozen<TraceVersion>) -> Source {
  claim if succeeds { result.had_right_parts == state.has_right_parts() }
  claim if succeeds { result.trace == wanted }

  TraceVersion { team, id, .. } = wanted
  viewer = Viewer { reader: private_rows.read_as(team) }
  _ = trace_at(state, viewer, wanted)
  var parts = List<List<u8>>()
  while state.parts.get((team, id, parts.size)) is some(stored) {
    parts.push(
      stored.read(viewer.reader) else panic("a part is stored under the team that owns it")
    )
  }

  proof stored_parts_are_right(state, parts, team, id)
  Source { trace: wanted, parts, had_right_parts: proof_only(state.has_right_parts()) }
}

// Returns the result that's kept for this setting. All that are served come from here.
pub fn result_for(state: State, viewer: Viewer, id: Str, setting: Setting) -> Result? {
  claim if state.has_only_current_results() and result is some(served) {
    state.traces.row((viewer.reader.owner, id)) is some(stored)
      and (stored.read(viewer.reader) is not some(current) or served.version == current.version)
  }

  stored = try state.results.get((viewer.team(), id, setting))
  stored.read(viewer.reader) else panic("a result is stored under the team that owns it")
}
