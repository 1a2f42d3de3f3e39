// These run a schedule by hand, with four workers and no clock.

fn jobs_for(team: Str, first: Int, count: Int) -> List<Job> {
  trace = Frozen.of(TraceVersion { team, id: "P", version: 1, sha256: "" })
  List.filled_by(count, i => {
    Job { setting: Setting { memory: first + i, min: 0, low: 0, high: 0 }, trace }
  })
}

type Working { key: Notify, job: Job, took: Duration, ends: Duration }

// A job takes as many milliseconds as its memory size has millions.
type Workers { now: Duration = 0s, busy: List<Working> = [], started: Int = 0 }

// Gives each free worker a job, and then finishes the one that ends first.
fn Workers.step(edit self, edit schedule: Schedule) -> Working? {
  while @busy.size < 4 {
    key = Notify.new()
    job = schedule.start(key) else break
    took = Duration.from_ms(job.setting.memory / million)
    @busy.push(Working { key, job, took, ends: @now + took })
    @started += 1
  }

  done = @busy.remove(try @busy.find_min_by(it => it.ends))
  @now = done.ends
  _ = schedule.finish(done.key, :kept, done.took)
  done
}

const million = 1_000_000

fn open_call(
  edit schedule: Schedule,
  team: Str,
  first: Int,
  count: Int,
  order: Order = :at_once,
) -> Notify {
  key = Notify.new()
  jobs = jobs_for(team, first, count)

  // A call's jobs come in several lists, and some may be empty.
  plans = [jobs[..0], jobs[..count / 2], jobs[count / 2..]].map(part => {
    Plan { trace: jobs[0].trace, missing: Frozen.of(part.map(job => job.setting)) }
  })

  schedule.open(team, key, order, plans)
  key
}

type Few = Int where 1 <= it <= 6
type Step = open(is_red: Bool, first: Few, count: Few) | close(Few) | work

test "each open call gets each of its answers once, whatever the others do" (steps: List<Step>) {
  var schedule = Schedule(), workers = Workers {}, open = List<(Notify, List<Job>)>()
  for step in steps {
    match step {
      :open(is_red, first, count) => {
        team = if is_red { "red" } else { "blue" }
        open.push((open_call(edit schedule, team, first, count), jobs_for(team, first, count)))
      }
      :close(which) => if not open.is_empty() {
        (key, jobs) = open.remove(which % open.size)
        schedule.close(jobs[0].trace.team, key)
      }
      :work => _ = workers.step(edit schedule)
    }

    expect workers.busy.all(one => workers.busy.count(other => other.job == one.job) == 1)
  }

  while workers.step(edit schedule) is not none {}
  for (key, jobs) in open {
    team = jobs[0].trace.team
    for job in jobs {
      expect schedule.collect(team, key, "P", job.setting) is some(:kept)
      expect schedule.collect(team, key, "P", job.setting) is none
    }

    schedule.close(team, key)
  }

  expect schedule.teams.members.is_empty() and schedule.runs.is_empty()
}

test "calls for the same settings share their replays" {
  var schedule = Schedule(), workers = Workers {}
  for _ in 0..100 { _ = open_call(edit schedule, "red", million, 50) }
  while workers.step(edit schedule) is not none {}
  expect workers.started == 50
}

test "a call in line shares no replay until the one ahead has closed" {
  var schedule = Schedule(), workers = Workers {}
  ahead = open_call(edit schedule, "red", 1, 3, :in_line)
  behind = open_call(edit schedule, "red", 1, 3, :in_line)
  while workers.step(edit schedule) is not none {}
  expect workers.started == 3 and schedule.is_behind("red", behind)

  schedule.close("red", ahead)
  while workers.step(edit schedule) is not none {}
  expect workers.started == 6 and not schedule.is_behind("red", behind)
}

// Each team has this many calls open, whose replays take this many milliseconds.
type ReplayMs = Int where 10 <= it <= 200
type BusyTeams = List<(Few, ReplayMs)> where 1 <= it.size <= 9

test "busy teams get about the same time, however many calls and however long their replays" (
  teams: BusyTeams,
) {
  var schedule = Schedule(), workers = Workers {}, used = Map<Text, Duration>()
  for team, (calls, ms) in teams {
    for call in 0..calls {
      _ = open_call(edit schedule, "{team}", ms * million + call * 3_000, 30_000 / ms)
    }
  }

  while workers.now < 5s {
    done = workers.step(edit schedule) else panic("the teams have more than 5 s of work")
    used.get_or_insert(done.job.trace.team, 0s) += done.took
  }

  expect used.size == teams.size
  expect used.all((_, time) => (time - 20s / teams.size).abs() <= 1s)
}

test "a stream of new calls doesn't starve an old one" {
  is_same_team = each(true, false)
  var schedule = Schedule(), workers = Workers {}, old_done = 0
  var fresh = Map<Int, (Text, Notify)>()
  _ = open_call(edit schedule, "red", 10 * million, 1_000)
  for i in 1_000..2_000 {
    while fresh.size < 9 {
      memory = 10 * million + i * 10 + fresh.size
      team: Text = if is_same_team { "red" } else { "{memory}" }
      fresh[memory] = (team, open_call(edit schedule, team, memory, 1))
    }

    done = workers.step(edit schedule) else panic("there's always a call open")
    match fresh.swap_remove(done.job.setting.memory) {
      some((team, key)) => schedule.close(team, key)
      none => old_done += 1
    }
  }

  expect old_done >= 90  // An even share would be 100.
}

test "backlogs gain no head start while a stream of small calls has the last worker" {
  is_same_team = each(true, false)
  var schedule = Schedule(), workers = Workers {}
  teams = List.filled_by(9, i => if is_same_team { Text("red") } else { "{i}" })
  for i in 0..3 {
    _ = open_call(edit schedule, teams[i], (10 + i) * million, 2_000)
  }

  for i in 0..500 {
    key = open_call(edit schedule, teams[8], 20 * million + i, 1)
    while workers.step(edit schedule)?.job.setting.memory != some(20 * million + i) {}
    schedule.close(teams[8], key)
  }

  // Five more backlogs arrive, so the first three should get 3/8 of the next 4 s of work.
  for i in 3..8 {
    _ = open_call(edit schedule, teams[i], (10 + i) * million, 2_000)
  }

  var by_first_three = 0s
  until = workers.now + 1s
  while workers.now < until {
    done = workers.step(edit schedule) else panic("the backlogs aren't done")
    if done.took < 13ms { by_first_three += done.took }
  }

  expect (by_first_three - 1_500ms).abs() <= 100ms
}

test "a team's uncollected answers are limited, but don't hold up its other calls" {
  var schedule = Schedule(), workers = Workers {}
  large = open_call(edit schedule, "red", 1, max_uncollected + 100)
  while workers.step(edit schedule) is not none {}
  expect max_uncollected <= workers.started < max_uncollected + 4

  _ = open_call(edit schedule, "red", million, 1)
  expect workers.step(edit schedule)?.job.setting.memory == million
  for job in jobs_for("red", 1, 200) { _ = schedule.collect("red", large, "P", job.setting) }
  while workers.step(edit schedule) is not none {}
  expect workers.started == max_uncollected + 101
}
