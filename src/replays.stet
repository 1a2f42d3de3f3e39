// Replays stored traces on a few background workers, at which teams take turns.
import cores
import error
import tasks
import server/http
import server/store
import server/work_queue
import ./access
import ./outcome { Outcome }
import ./reclaimer { Setting }
import ./state { database }

pub const worker_count = 4

// A job is one setting, so a team with a large grid gives up its workers after each one.
pub data Job { team: Text, id: Text, version: Int, setting: Setting }

pub locked port Queue = work_queue.Queue<Job, Outcome>

pub fn add_workers(edit router: http.Router<Text>) {
  router.background(() => tasks.each_index(worker_count, _ => work_queue.worker(Queue, work)))
}

// Waits for the current team's turn, and returns the result. Callers who ask for the same version
// and setting meanwhile share one replay.
pub fn run(job: Job) -> Outcome {
  work_queue.call(Queue, job, key: "{job.id} {job.version} {job.setting}")
}

fn work(job: Job) -> Outcome {
  claim if succeeds {
    result.team == job.team and result.id == job.id and result.version == job.version
  }

  claim if succeeds { result.setting == job.setting }
  claim if succeeds {
    any access.packed_parts(state, _, _, _) returned _ {
      if state.has_right_parts() { result.had_right_parts }
    }
  }

  source = store.read_state(database.state(), state => {
    access.packed_parts(state, job.team, job.id, job.version)
  })

  finished = cores.compute(() => outcome.work_out(source, job.setting)) catch damage {
    fail error.other("a stored trace is damaged: {damage}")
  }

  finished else fail error.unavailable("the replay was stopped")
}
