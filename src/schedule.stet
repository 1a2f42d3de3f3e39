// Decides which replay a free worker runs next. Teams share the workers evenly, and a team's open
// calls share its part in the same way.
//
// A call lists all of its replays as it opens. If it asked for each in turn, it would lose its
// worker in between, and wait for another team's long replay every time.

// It's kept under a lock, where a panic would end the server.
must only panic explicitly

import error
import tasks { Notify }
import ./outcome { Outcome }
import ./reclaimer { Setting }
import ./state { TraceVersion }

// The version of a trace that a call began with, and the settings that it had no results for. The
// call and the schedule share them, since thousands of calls may be open, with 20,000 settings
// each.
pub data Plan { trace: Frozen<TraceVersion>, missing: Frozen<List<Setting>> }

// A job is one setting, so a team with a large grid gives up its workers after each one.
pub data Job { setting: Setting, trace: Frozen<TraceVersion> }

// `:kept` means that the setting had a result by the time of its turn.
pub type Answer = replayed(Outcome) | kept | failed(error.Error)

// A team's calls that are `:in_line` run one at a time, oldest first, and its others run beside
// them.
pub type Order = in_line | at_once

// The workers can get ahead of a slow disk. This many answers are enough for the largest search,
// and past it, a team's calls get more only as they collect the ones that they have.
const max_uncollected = 20_000

// ## Fair shares
// The same rule applies among teams, and among a team's calls. Each group has a *level*, which is
// how much time a member would have had by now with an even share. A newcomer starts there.

// The workers' time that a member has had, and how much of it went on its last replay.
type Share { used: Duration, last: Duration = 0s }

// The lowest goes next. That's whoever has the fewest workers, and then whoever would have had the
// least time after one more replay, so a run of short replays goes ahead of a long one.
fn Share.rank(self, workers: Int) -> (Int, Duration) { (workers, @used + @last) }

fn Share.charge(edit self, took: Duration) {
  @used += took
  @last = took
}

// A member who has no use for a worker can't save up its share for later.
fn Share.keep_up(edit self, level: Duration) { @used = max(@used, level) }

// A replay's time is shared among the `busy` members, who have a worker or want one. `ready` has
// the time that's been used by each who wants one.
fn level_after(level: Duration, took: Duration, busy: Size, ready: [Duration]) -> Duration {
  even = level + took / max(busy, 1)
  max(even, ready.min() else even)
}

// ## Calls and teams

type Call {
  key: Notify,
  order: Order,
  share: Share,
  waiting: Deque<Plan>,
  started: Int = 0,                               // how many of the first's settings
  answers: Map<(Text, Setting), Answer> = Map(),  // by trace id
}

fn Call.next_job(self) -> Job? {
  plan = try @waiting.first()
  Job { setting: try plan.missing.get(@started), trace: plan.trace }
}

fn Call.is_next(self, job: Job) -> Bool {
  @waiting.first() is some(plan)
    and plan.missing.get(@started) == some(job.setting)
    and plan.trace == job.trace
}

fn Call.advance(edit self) {
  @started += 1
  if @waiting.first()?.missing.size == some(@started) {
    @waiting.pop_front()
    @started = 0
  }
}

type Team {
  share: Share,
  level: Duration = 0s,
  calls: List<Call> = [],   // oldest first
  line: List<Notify> = [],  // the keys of those that are in line, in the same order
  uncollected: Int = 0,
}

fn Team.is_behind(self, call: Call) -> Bool {
  call.order is :in_line and @line.first() != some(call.key)
}

fn Team.can_run(self, call: Call) -> Bool {
  not call.waiting.is_empty()
    and not @is_behind(call)
    and (call.answers.is_empty() or @uncollected < max_uncollected)
}

fn Team.is_ready(self) -> Bool { @calls.any(call => @can_run(call)) }

// Takes this job from each call that would run it next, and returns their keys. So calls that ask
// for the same settings share their replays.
fn Team.take_job(edit self, job: Job) -> List<Notify> {
  var keys = List<Notify>()
  for at in 0..@calls.size {
    if @can_run(@calls[at]) and @calls[at].is_next(job) {
      @calls[at].advance()
      keys.push(@calls[at].key)
    }
  }

  keys
}

fn Team.finish(edit self, run: Run, runs: [Run], answer: Answer, took: Duration) {
  @share.charge(took)
  for edit call in @calls {
    if not run.calls.has(call.key) { continue }
    call.share.charge(took)
    call.answers[(run.job.trace.id, run.job.setting)] = answer
    @uncollected += 1
  }

  ready = @calls.filter_map(call => if @can_run(call) { call.share.used } else { none })
  busy = @calls.count(call => @can_run(call) or workers_for_call(runs, call.key) > 0)
  @level = level_after(@level, took, busy, ready)
  for at in 0..@calls.size {
    if not @can_run(@calls[at]) { @calls[at].share.keep_up(@level) }
  }
}

// ## The schedule

// A job that a worker has, and the keys of the calls that want its answer.
type Run { key: Notify, job: Job, calls: List<Notify> }

fn workers_for_call(runs: [Run], key: Notify) -> Int { runs.count(run => run.calls.has(key)) }

fn workers_for_team(runs: [Run], id: Str) -> Int { runs.count(run => run.job.trace.team == id) }

// It has just the teams that have a call open.
pub port type Schedule {
  teams: Map<Text, Team> = Map(),
  level: Duration = 0s,
  runs: List<Run> = [],
}

pub fn Schedule.new() -> Schedule { Schedule {} }

// A call's jobs are started in order, and have to be different from one another.
pub fn Schedule.open(edit self, team_id: Str, key: Notify, order: Order, plans: [Plan]) {
  edit team = @teams.get_or_insert(team_id, Team { share: Share { used: @level } })
  waiting = Deque.of(plans.filter(plan => not plan.missing.is_empty()))
  team.calls.push(Call { key, order, share: Share { used: team.level }, waiting })
  if order is :in_line { team.line.push(key) }
}

// Drops the jobs of this call's that haven't started, and any answers that it hasn't collected.
pub fn Schedule.close(edit self, team_id: Str, key: Notify) {
  edit team = @teams.get(team_id) else return
  call = team.calls.remove(team.calls.find_where(it => it.key == key) else return)
  team.line.retain(other => other != key)
  team.uncollected =
    team.uncollected.checked_sub(call.answers.size) else panic("each answer was counted")
  if team.calls.is_empty() { @teams.swap_remove(team_id) }
}

// Whether this call is waiting for an older one to close.
pub fn Schedule.is_behind(self, team_id: Str, key: Notify) -> Bool {
  team = @teams.get(team_id) else return false
  team.calls.any(call => call.key == key and team.is_behind(call))
}

// Returns the answer to one of this call's jobs, once, if it's ready.
pub fn Schedule.collect(
  edit self,
  team_id: Str,
  key: Notify,
  id: Str,
  setting: Setting,
) -> Answer? {
  edit team = try @teams.get(team_id)
  edit call = try team.calls.first_where(call => call.key == key)
  answer = try call.answers.swap_remove((id, setting))
  team.uncollected -= 1
  answer
}

// Returns the job whose turn it is, if there's any. `key` names this run of it, for `finish`.
pub fn Schedule.start(edit self, key: Notify) -> Job? {
  loop {
    job = try @next_job()
    edit team = try @teams.get(job.trace.team)
    calls = team.take_job(job)
    edit same = @runs.first_where(run => run.job == job) else {
      @runs.push(Run { key, job, calls })
      return job
    }

    same.calls.append(calls)
  }
}

fn Schedule.next_job(self) -> Job? {
  teams = @teams.filter_map((id, team) => {
    if not team.is_ready() { return none }
    (team.share.rank(workers_for_team(@runs, id)), id[..])
  })

  team = try @teams.get((try teams.min_by(((rank, _)) => rank)).1)
  call = try team.calls.min_by(call => {
    (not team.can_run(call), call.share.rank(workers_for_call(@runs, call.key)))
  })

  call.next_job()
}

// Gives a run's answer to the calls that want it, and returns their keys. It does nothing if that
// run has finished already.
pub fn Schedule.finish(edit self, key: Notify, answer: Answer, took: Duration) -> List<Notify> {
  at = @runs.find_where(run => run.key == key) else return []
  if edit @teams.get(@runs[at].job.trace.team) is some(team) {
    team.finish(@runs[at], @runs, answer, took)
  }

  ready = @teams.filter_map((_, team) => if team.is_ready() { team.share.used } else { none })
  busy = @teams.count((id, team) => team.is_ready() or workers_for_team(@runs, id) > 0)
  @level = level_after(@level, took, busy, ready)
  for _, edit team in @teams {
    if not team.is_ready() { team.share.keep_up(@level) }
  }

  @runs.remove(at).calls
}
