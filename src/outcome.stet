// Works out the counts for one setting. No other module can make an Outcome, and a result can only
// be saved from one.
import cursor
import ./access { Source }
import ./meaning
import ./packing { is_whole, unpacked }
import ./reclaimer { Access, Counts, Reclaimer, Setting }
import ./state { TraceVersion }
import ./trace_format

// It says what was replayed, so it can't be filed under another trace or setting on its way back
// from a worker.
pub type Outcome {
  pub readonly trace: Frozen<TraceVersion>,
  pub readonly setting: Setting,
  pub readonly counts: Counts,
  pub readonly had_right_parts: ProofOnly<Bool>,  // from its Source
}
  claim if @had_right_parts { are_right(@counts, @trace.sha256, @setting) }

// Outcomes for one version of a trace. Each open search may hold 20,000, so what they have in
// common is stored once.
pub type Outcomes {
  pub readonly trace: Frozen<TraceVersion>,
  pub readonly counts: Map<Setting, Counts> = Map(),
  pub readonly had_right_parts: ProofOnly<Bool>,  // of them all
}
  claim if @had_right_parts {
    every setting, counts in @counts { are_right(counts, @trace.sha256, setting) }
  }

pub fn Outcomes.new(trace: Frozen<TraceVersion>) -> Outcomes {
  Outcomes { trace, had_right_parts: proof_only(true) }
}

pub fn Outcomes.add(edit self, outcome: Outcome) {
  require outcome.trace == @trace
  claim @had_right_parts == (old @had_right_parts and outcome.had_right_parts)

  @had_right_parts = proof_only(@had_right_parts and outcome.had_right_parts)
  @counts[outcome.setting] = outcome.counts
}

pub fn Outcomes.get(self, setting: Setting) -> Outcome? {
  claim if result is some(found) { found.had_right_parts == @had_right_parts }

  Outcomes { trace, had_right_parts, .. } = self
  Outcome { trace, setting, counts: try @counts.get(setting), had_right_parts }
}

// These are the counts that README.md's reclaimer gives for the file that has this SHA-256.
pub spec fn are_right(counts: Counts, sha256: Str, setting: Setting) -> Bool {
  opaque

  any contents: List<u8> {
    trace_format.is_trace_with(sha256, contents)
      and meaning.totals_in(counts)
        == meaning.replayed(setting, trace_format.accesses_of(contents)).totals
  }
}

pub fn work_out(source: Source, setting: Setting) -> Outcome {
  claim if source.had_right_parts { succeeds and result.had_right_parts }
  claim if succeeds { result.trace == source.trace and result.setting == setting }

  Source { trace, parts, had_right_parts } = source
  counts = replay(parts, setting)
  Outcome { trace, setting, counts, had_right_parts }
}

fn replay(parts: [List<u8>], setting: Setting) -> Counts {
  spec accesses = parts.flat_map(unpacked)
  claim if succeeds { result.peak_resident <= setting.memory }
  claim if succeeds { result.accesses == accesses.size }
  claim if succeeds {
    meaning.totals_in(result) == meaning.replayed(setting, accesses).totals
  }

  claim if every part in parts { is_whole(part) } { succeeds }
  claim terminates

  var reclaimer = Reclaimer(setting)
  spec var done = List<Access>()
  for at, part in parts {
    invariant done == parts[..at].flat_map(unpacked)
    invariant reclaimer.setting == setting and reclaimer.counts.accesses == done.size
    invariant reclaimer.meaning() == meaning.replayed(setting, done)

    var reader = cursor.new(part)
    while not reader.is_at_end() {
      invariant done + unpacked(reader.rest) == parts[..at + 1].flat_map(unpacked)
      invariant if is_whole(part) { is_whole(reader.rest) }

      next = packing.read_access(edit reader)
      reclaimer.replay(next)
      spec done = done + [next]
    }
  }

  reclaimer.counts
}
