// Replays stored traces on a few background workers, at which teams take turns.
import cores
import error
import tasks
import server/http
import server/slots
import server/store
import server/work_queue
import ./access
import ./outcome { Outcome }
import ./reclaimer { Setting }
import ./state { database }

pub const worker_count = 4

// A job is one setting, so a team with a large grid gives up its workers after each one.
pub data Job { team: Text, id: Text, version: Int, setting: Setting }

pub locked port Queue = work_queue.Queue<Job, Outcome>

pub fn add_workers(edit router: http.Router<Text>) {
  router.background(() => tasks.each_index(worker_count, _ => work_queue.worker(Queue, work)))
}

// A grid keeps one of its team's 200 calls until it ends, even if its caller has hung up. This
// leaves the team half of them for everything else.
const places = slots.Limit { name: "grids", max_per_key: 100 }

// Once the shared places are taken, a team can still have one call open.
const spare_place = slots.Limit { name: "spare grid", max_per_key: 1 }

// The places that all teams share are half of the server's slots for long calls. Uploads, downloads
// and spare places need the rest.
fn shared_places() -> slots.Limit {
  capacity = http.capacity() else panic("a handler runs once the server has started")
  slots.Limit { name: "all grids", max_per_key: capacity.max_long_running / 2 }
}

// One of a team's places for open grids. No call can wait for a replay without one.
pub check Place { team: Text }

// Holds a place for as long as `replay` runs, or fails at once if the team or the server has none
// free. That's the only time that a call is refused for what else is open.
pub fn with_place(team: Str, replay: fn(Place) fails error.Error) {
  slots.try_run(places, team, () => {
    slots.try_run(shared_places(), "", () => replay(Place { team }))
      else slots.try_run(spare_place, team, () => replay(Place { team }))
      else fail error.unavailable("the server has all the grids that it can take", code: "busy")
  })
    else fail error.new(
      429,
      "your team has {places.max_per_key} grids open already",
      code: "too_many_grids",
    )
}

// Waits for the current team's turn, and returns the result. Callers who ask for the same version
// and setting meanwhile share one replay.
pub fn run(place: Place, id: Str, version: Int, setting: Setting) -> Outcome {
  job = Job { team: place.team, id, version, setting }
  work_queue.call(Queue, job, key: "{job.id} {job.version} {job.setting}")
}

fn work(job: Job) -> Outcome {
  claim if succeeds {
    result.team == job.team and result.id == job.id and result.version == job.version
  }

  claim if succeeds { result.setting == job.setting }
  claim if succeeds {
    any access.packed_parts(state, _, _, _) returned _ {
      if state.has_right_parts() { result.had_right_parts }
    }
  }

  source = store.read_state(database.state(), state => {
    access.packed_parts(state, job.team, job.id, job.version)
  })

  finished = cores.compute(() => outcome.work_out(source, job.setting)) catch damage {
    fail error.other("a stored trace is damaged: {damage}")
  }

  finished else fail error.unavailable("the replay was stopped")
}
