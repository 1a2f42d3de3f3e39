// Replays stored traces on a few background workers, at which teams take turns.
import cores
import error
import tasks
import server/attachments
import server/blobs
import server/http
import server/work_queue
import ./reclaimer { Counts, Reclaimer, Setting }
import ./state { database, Result, Trace }
import ./trace_format

pub const worker_count = 4

// A job is one setting, so a team with a large grid gives up its workers after each one.
pub data Job { trace: Trace, setting: Setting }

pub locked port Queue = work_queue.Queue<Job, Result>

pub fn add_workers(edit router: http.Router<Text>) {
  router.background(() => tasks.each_index(worker_count, _ => work_queue.worker(Queue, work)))
}

// Waits for the current team's turn, and returns the result. Callers who ask for the same version
// and setting meanwhile share one replay.
pub fn run(trace_id: Str, trace: Trace, setting: Setting) -> Result {
  work_queue.call(Queue, Job { trace, setting }, key: "{trace_id} {trace.version} {setting}")
}

fn work(job: Job) -> Result {
  Job { trace, setting } = job
  contents = read_file(trace.file)
  finished = cores.compute(() => replay(contents, setting)) catch bad {
    fail error.other("a stored trace is damaged at line {bad.number}")
  }

  counts = finished else fail error.unavailable("the replay was stopped")
  Result { version: trace.version, counts }
}

fn read_file(file: attachments.File) -> List<u8> {
  var contents = List<u8>()
  contents.reserve(file.blob.size)
  blobs.read(
    database.upload_folder(),
    file.blob,
    0,
    file.blob.size,
    chunk => contents.extend(chunk),
  )
  if contents.size != file.blob.size { fail error.other("a stored trace is cut short") }
  contents
}

fn replay(contents: [u8], setting: Setting) -> Counts {
  claim if succeeds { result.peak_resident <= setting.memory }

  var reclaimer = Reclaimer(setting)
  trace_format.each_access(contents, access => reclaimer.replay(access))
  reclaimer.counts
}
