// Decides which replay a free worker runs next. Teams share the workers evenly, and a team's open
// calls share its part, both by the rule in fair_shares.stet.
//
// A call lists all of its replays as it opens. If it asked for each in turn, it would lose its
// worker in between, and wait for another team's long replay every time.

// It's kept under a lock, where a panic would end the server.
must only panic explicitly

import error
import tasks { Notify }
import ./fair_shares { Group, Member, Share }
import ./outcome { Outcome }
import ./reclaimer { Setting }
import ./state { TraceVersion }

// The version of a trace that a call began with, and the settings that it had no results for. The
// call and the schedule share them, since thousands of calls may be open, with 20,000 settings
// each.
pub data Plan { trace: Frozen<TraceVersion>, missing: Frozen<List<Setting>> }

// A job is one setting, so a team with a large grid gives up its workers after each one.
pub data Job { setting: Setting, trace: Frozen<TraceVersion> }

// `:kept` means that the setting had a result by the time of its turn.
pub type Answer = replayed(Outcome) | kept | failed(error.Error)

// A team's calls that are `:in_line` run one at a time, oldest first, and its others run beside
// them.
pub type Order = in_line | at_once

// The workers can get ahead of a slow disk. This many answers are enough for the largest search,
// and past it, a team's calls get more only as they collect the ones that they have.
const max_uncollected = 20_000

// ## Calls and teams

type Call {
  key: Notify,
  order: Order,
  share: Share,
  waiting: Deque<Plan>,
  started: Int = 0,                               // how many of the first's settings
  answers: Map<(Text, Setting), Answer> = Map(),  // by trace id
}

Call is Member {
  fn get_share(self) -> Share { @share }
  fn set_share(edit self, share: Share) { @share = share }
}

fn Call.next_job(self) -> Job? {
  plan = try @waiting.first()
  Job { setting: try plan.missing.get(@started), trace: plan.trace }
}

fn Call.is_next(self, job: Job) -> Bool {
  @waiting.first() is some(plan)
    and plan.missing.get(@started) == some(job.setting)
    and plan.trace == job.trace
}

fn Call.advance(edit self) {
  @started += 1
  if @waiting.first()?.missing.size == some(@started) {
    @waiting.pop_front()
    @started = 0
  }
}

// What can hold a team's calls back, apart from their turns.
type Gate {
  // The oldest of its calls that are in line. It could be found among them, but every call is
  // compared with it on every turn.
  first_in_line: Notify? = none,
  uncollected: Int = 0,
}

fn Gate.is_behind(self, call: Call) -> Bool {
  call.order is :in_line and @first_in_line != some(call.key)
}

fn Gate.lets_run(self, call: Call) -> Bool {
  not call.waiting.is_empty()
    and not @is_behind(call)
    and (call.answers.is_empty() or @uncollected < max_uncollected)
}

// Its calls are kept oldest first.
type Team { share: Share, calls: Group<Notify, Call> = Group(), gate: Gate = Gate {} }

Team is Member {
  fn get_share(self) -> Share { @share }
  fn set_share(edit self, share: Share) { @share = share }
}

fn Team.is_ready(self) -> Bool { @calls.members.any((_, call) => @gate.lets_run(call)) }

// Takes this job from each call that would run it next, and returns their keys. So calls that ask
// for the same settings share their replays.
fn Team.take_job(edit self, job: Job) -> List<Notify> {
  var keys = List<Notify>()
  for key, edit call in @calls.members {
    if @gate.lets_run(call) and call.is_next(job) {
      call.advance()
      keys.push(key)
    }
  }

  keys
}

fn Team.finish(edit self, run: Run, runs: [Run], answer: Answer, took: Duration) {
  @share.charge(took)
  for key in run.calls {
    edit call = @calls.members.get(key) else continue
    call.share.charge(took)
    call.answers[(run.job.trace.id, run.job.setting)] = answer
    @gate.uncollected += 1
  }

  @calls.settle(took, call => @gate.lets_run(call), key => workers_for_call(runs, key))
}

fn Team.close(edit self, key: Notify) {
  dropped = @calls.members.get(key)?.answers.size else return
  @gate.uncollected = @gate.uncollected.checked_sub(dropped) else panic("each answer was counted")
  @calls.members.retain((other, _) => other != key)
  line =
    @calls.members.filter_map((other, call) => if call.order is :in_line { other } else { none })
  @gate.first_in_line = line.first()
}

// ## The schedule

// A job that a worker has, and the keys of the calls that want its answer.
type Run { key: Notify, job: Job, calls: List<Notify> }

fn workers_for_call(runs: [Run], key: Notify) -> Int { runs.count(run => run.calls.has(key)) }

fn workers_for_team(runs: [Run], id: Str) -> Int { runs.count(run => run.job.trace.team == id) }

// It has just the teams that have a call open.
pub port type Schedule { teams: Group<Text, Team> = Group(), runs: List<Run> = [] }

pub fn Schedule.new() -> Schedule { Schedule {} }

// A call's jobs are started in order, and have to be different from one another.
pub fn Schedule.open(edit self, team_id: Str, key: Notify, order: Order, plans: [Plan]) {
  edit team = @teams.members.get_or_insert(team_id, Team { share: @teams.newcomers_share() })
  waiting = Deque.of(plans.filter(plan => not plan.missing.is_empty()))
  team.calls.members[key] = Call { key, order, share: team.calls.newcomers_share(), waiting }
  if order is :in_line and team.gate.first_in_line is none { team.gate.first_in_line = key }
}

// Drops the jobs of this call's that haven't started, and any answers that it hasn't collected.
pub fn Schedule.close(edit self, team_id: Str, key: Notify) {
  edit team = @teams.members.get(team_id) else return
  team.close(key)
  if team.calls.members.is_empty() { @teams.members.swap_remove(team_id) }
}

// Whether this call is waiting for an older one to close.
pub fn Schedule.is_behind(self, team_id: Str, key: Notify) -> Bool {
  team = @teams.members.get(team_id) else return false
  team.calls.members.get(key) is some(call) and team.gate.is_behind(call)
}

// Returns the answer to one of this call's jobs, once, if it's ready.
pub fn Schedule.collect(
  edit self,
  team_id: Str,
  key: Notify,
  id: Str,
  setting: Setting,
) -> Answer? {
  edit team = try @teams.members.get(team_id)
  edit call = try team.calls.members.get(key)
  answer = try call.answers.swap_remove((id, setting))
  team.gate.uncollected -= 1
  answer
}

// Returns the job whose turn it is, if there's any. `key` names this run of it, for `finish`.
pub fn Schedule.start(edit self, key: Notify) -> Job? {
  loop {
    job = try @next_job()
    edit team = try @teams.members.get(job.trace.team)
    calls = team.take_job(job)
    edit same = @runs.first_where(run => run.job == job) else {
      @runs.push(Run { key, job, calls })
      return job
    }

    // A worker has this job already, for another of the team's calls. These calls will share its
    // answer, so this worker is still free, and goes round for the next job.
    same.calls.append(calls)
  }
}

fn Schedule.next_job(self) -> Job? {
  team = try @teams.next(team => team.is_ready(), id => workers_for_team(@runs, id))
  call = try team.calls.next(call => team.gate.lets_run(call), key => workers_for_call(@runs, key))
  call.next_job()
}

// Gives a run's answer to the calls that want it, and returns their keys. It does nothing if that
// run has finished already.
pub fn Schedule.finish(edit self, key: Notify, answer: Answer, took: Duration) -> List<Notify> {
  at = @runs.find_where(run => run.key == key) else return []
  team_id = @runs[at].job.trace.team
  if edit @teams.members.get(team_id) is some(team) { team.finish(@runs[at], @runs, answer, took) }
  @teams.settle(took, team => team.is_ready(), id => workers_for_team(@runs, id))
  @runs.remove(at).calls
}
