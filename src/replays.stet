// The two sides of the schedule. Each open call holds a place, of which a team and the server have
// only so many, and a few background workers replay what those calls have planned.
import cores
import error
import tasks { Notify }
import server/http
import server/slots
import server/store
import ./access
import ./outcome { Outcome }
import ./reclaimer { Setting }
import ./schedule { Answer, Job, Order, Plan }
import ./state { database }

const worker_count = 4

pub locked port Schedule = schedule.Schedule

const may_have_job = Notify.new()

// ## Places

// A grid or search keeps one of its account's 200 requests until it ends, even if its caller has
// hung up. This leaves each member at least half of theirs for everything else.
const places = slots.Limit { name: "grids", max_per_key: 100 }

// Once the shared places are taken, a team can still have one call open.
const spare_place = slots.Limit { name: "spare grid", max_per_key: 1 }

// The places that all teams share are half of the server's slots for long calls. Uploads, downloads
// and spare places need the rest.
fn shared_places() -> slots.Limit {
  capacity = http.capacity() else panic("a handler runs once the server has started")
  slots.Limit { name: "all grids", max_per_key: capacity.max_long_running / 2 }
}

// One of a team's places for open calls. No call can wait for a replay without one.
pub unique type Place { team: Text, key: Notify } cleanup close(team, key)

// Holds a place for as long as `collect` runs, and has the workers replay what's planned meanwhile.
// Fails at once if the team or the server has no place free. That's the only time that a call is
// refused for what else is open.
pub fn with_place(team: Str, order: Order, plans: [Plan], collect: fn(Place) fails error.Error) {
  slots.try_run(places, team, () => {
    with_shared_or_spare_place(team, () => collect(open(team, order, plans)))
  })
    else fail error.new(
      429,
      "your team has {places.max_per_key} grids open already",
      code: "too_many_grids",
    )
}

fn with_shared_or_spare_place(team: Str, run: fn() fails error.Error) {
  slots.try_run(shared_places(), "", run)
    else slots.try_run(spare_place, team, run)
    else fail busy()
}

pub fn busy() -> error.Error {
  error.unavailable("the server has all the grids that it can take", code: "busy")
}

fn open(team: Str, order: Order, plans: [Plan]) -> Place {
  place = Place { team, key: Notify.new() }
  Schedule.open(team, place.key, order, plans)
  may_have_job.wake_all()
  place
}

fn close(team: Str, key: Notify) {
  Schedule.close(team, key)
  may_have_job.wake_all()
}

// Waits until no older call is ahead of this one, and calls `check` once a second meanwhile.
pub fn Place.wait_in_line(self, check: fn() fails error.Error) {
  while not @key.wait_until(1s, () => not Schedule.is_behind(@team, @key)) {
    if not tasks.may_wait() { fail stopped() }
    check()
  }
}

// Waits for one of the replays that this call planned, which it can ask for only once. Returns none
// if the setting had a result by its turn, since a teammate's grid may have got there first.
pub fn Place.wait_for(self, id: Str, setting: Setting) -> Outcome? {
  :ok(answer) =
    @key.wait_for_item(() => Schedule.collect(@team, @key, id, setting)) else fail stopped()
  may_have_job.wake_all()
  match take answer {
    :replayed(replayed) => replayed
    :kept => none
    :failed(failure) => fail failure
  }
}

fn stopped() -> error.Error { error.unavailable("the replay was stopped") }

// ## Workers

pub fn add_workers(edit router: http.Router<Text>) { router.background(() => run_workers(work)) }

// The cleanup answers the job's callers if its worker panics or runs out of memory.
unique type Turn { key: Notify, job: Job }
  cleanup finish(key, :failed(error.other("a replay's worker was stopped")), 0s)

fn run_workers(replay: concurrent fn(Job) -> Outcome fails error.Error) {
  tasks.workers(
    max_tasks: worker_count,
    () => may_have_job.wait_for_item(next_turn),
    turn => {
      began = Clock.monotonic()
      answer: Answer = if is_kept(turn.job) {
        :kept
      } else {
        Answer.replayed(replay(turn.job)) catch failure { :failed(failure) }
      }

      finish(turn.key, answer, Clock.monotonic() - began)
      turn.cancel_cleanup()
    },
  )
}

fn next_turn() -> Turn? {
  key = Notify.new()
  Turn { key, job: try Schedule.start(key) }
}

fn finish(key: Notify, answer: Answer, took: Duration) {
  for call in Schedule.finish(key, answer, took) { call.wake_all() }
}

fn is_kept(job: Job) -> Bool {
  database.state().results.has((job.trace.team, job.trace.id, job.setting))
}

fn work(job: Job) -> Outcome {
  claim if succeeds { result.trace == job.trace }
  claim if succeeds { result.setting == job.setting }
  claim if succeeds {
    any access.packed_parts(state, _) returned _ {
      if state.has_right_parts() { result.had_right_parts }
    }
  }

  source = store.read_state(database.state(), state => access.packed_parts(state, job.trace))

  finished = cores.compute(() => outcome.work_out(source, job.setting)) catch damage {
    fail error.other("a stored trace is damaged: {damage}")
  }

  finished else fail stopped()
}
