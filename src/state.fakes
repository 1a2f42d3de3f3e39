// Helpers for tests that build a State themselves.

pub fn empty_state() -> State { State {} }

// Saves a trace whose name is its id, with a part for each access.
pub fn save_sample(
  edit state: State,
  team: Str,
  id: Str,
  contents: Str,
  version: Int = 1,
) -> ignorable Frozen<TraceVersion> {
  packed = packing.pack(contents, 1) catch _ { panic("a sample is a trace") }
  file = attachments.fake_file(contents)
  trace = Trace { name: id, version, file, accesses: packed.accesses, uploaded_at: Moment.epoch() }
  state.save_trace(team, id, trace, packed)
  Frozen.of(TraceVersion { team, id, version, sha256: packed.sha256 })
}

// Stores a trace, and leaves its accesses as they were.
pub fn put_unchecked_trace(edit state: State, key: (Text, Text), trace: Trace) {
  state.traces.put(key, Private(key.0, trace))
}

// Stores a result that no replay gave.
pub fn put_unchecked_result(edit state: State, key: (Text, Text, Setting), result: Result) {
  state.results.put(key, Private(key.0, result))
}
