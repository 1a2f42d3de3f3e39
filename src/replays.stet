// Replays stored traces on a few background workers, at which teams take turns.
import cores
import cursor
import error
import tasks
import server/http
import server/store
import server/work_queue
import ./access
import ./meaning
import ./packing { is_whole, unpacked }
import ./reclaimer { Access, Counts, Reclaimer, Setting }
import ./state { database, Result }

pub const worker_count = 4

// A job is one setting, so a team with a large grid gives up its workers after each one.
pub data Job { team: Text, id: Text, version: Int, setting: Setting }

pub locked port Queue = work_queue.Queue<Job, Result>

pub fn add_workers(edit router: http.Router<Text>) {
  router.background(() => tasks.each_index(worker_count, _ => work_queue.worker(Queue, work)))
}

// Waits for the current team's turn, and returns the result. Callers who ask for the same version
// and setting meanwhile share one replay.
pub fn run(job: Job) -> Result {
  work_queue.call(Queue, job, key: "{job.id} {job.version} {job.setting}")
}

fn work(job: Job) -> Result {
  parts = store.read_state(database.state(), state => {
    access.packed_parts(state, job.team, job.id, job.version)
  })

  finished = cores.compute(() => replay(parts, job.setting)) catch damage {
    fail error.other("a stored trace is damaged: {damage}")
  }

  counts = finished else fail error.unavailable("the replay was stopped")
  Result { version: job.version, counts }
}

fn replay(parts: [List<u8>], setting: Setting) -> Counts {
  spec accesses = parts.flat_map(unpacked)
  claim if succeeds { result.peak_resident <= setting.memory }
  claim if succeeds { result.accesses == accesses.size }
  claim if succeeds {
    meaning.totals_in(result) == meaning.replayed(setting, accesses).totals
  }

  claim if every part in parts { is_whole(part) } { succeeds }
  claim terminates

  var reclaimer = Reclaimer(setting)
  spec var done = List<Access>()
  for at, part in parts {
    invariant done == parts[..at].flat_map(unpacked)
    invariant reclaimer.setting == setting and reclaimer.counts.accesses == done.size
    invariant reclaimer.meaning() == meaning.replayed(setting, done)

    var reader = cursor.new(part)
    while not reader.is_at_end() {
      invariant done + unpacked(reader.rest) == parts[..at + 1].flat_map(unpacked)
      invariant if is_whole(part) { is_whole(reader.rest) }
      invariant reclaimer.setting == setting and reclaimer.counts.accesses == done.size
      invariant reclaimer.meaning() == meaning.replayed(setting, done)

      next = packing.read_access(edit reader)
      reclaimer.replay(next)
      spec done = done + [next]
    }
  }

  reclaimer.counts
}
