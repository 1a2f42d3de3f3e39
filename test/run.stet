// Checks the built server, for what a simulation can't show: the largest inputs, and real turns at
// the workers.
import exec
import json { Json }
import settings
import tasks
import web

data Login is Json { name: Text, password: Text }
data Account is Json { id: Text, token: Text }
data Created is Json { id: Text }
data Setting is Json { memory: Int, min: Int = 1, low: Int = 2, high: Int = 3 }
data Grid is Json { settings: List<Setting> }
data Counts is Json { accesses: Int, faults: Int, peak_resident: Int }
data Result is Json { counts: Counts }
data Results is Json { results: List<Result>, replayed: Int = 0 }
data Ranked is Json { setting: Setting, counts: List<Counts> }
data Found is Json { candidates: Int, replayed: Int, best: List<Ranked> }

const max_trace_bytes = 64 << 20
const trace_p = "r 1\nr 2\nr 3\nr 4\nr 5\nr 6\nr 1\n"

// Starts the server, and waits until it says that it's ready.
fn start() -> exec.Child {
  program = settings.program("PROGRAM") else panic("PROGRAM isn't set")
  options = exec.Start { output: :pipe, error: :inherit, overrides: exec.any_environment() }
  :started(server) = exec.start(program, options) else panic("the server didn't start")
  if Exec.stream(server, :output)?.next() is none { panic("the server didn't start") }
  server
}

// Returns a client for a new account, and the account's id.
fn sign_up(name: Str) -> (web.Client, Text) {
  url = settings.url("URL") else panic("URL isn't set")
  var api = web.Client { site: web.site(url), timeout: 5m }
  account =
    api.post_json<Account>("/join", json.encode(Login { name, password: "a long password" }))
  api.auth = web.bearer_from_secret(copy account.token, url)
  (api, account.id)
}

fn new_team(names: [Str]) -> List<web.Client> {
  accounts = names.map(name => sign_up(name))
  founder = accounts[0].0
  team = founder.post_json<Created>("/teams", "\{}").id
  for (api, id) in accounts[1..] {
    _ = api.post("/teams/{team}/requests", :empty)
    _ = founder.request("/team/members/{id}", web.Request { method: "PUT" })
  }

  accounts.map(((api, _)) => api)
}

// Each line takes 10 bytes, and has a page of its own, which is what costs a replay most.
fn distinct_pages(count: Int) -> Text {
  var contents = ""
  for page in 0..count { contents.add("w {page.zero_pad(7)}\n") }
  contents
}

fn upload(api: web.Client, name: Str, contents: Str) -> Text {
  api.post("/traces?name={name}", :bytes("text/plain", contents.bytes)).parse_json<Created>().id
}

// A grid of `count` memory sizes, starting at `first`.
fn grid_of(first: Int, count: Int) -> Text {
  json.encode(Grid { settings: List.filled_by(count, i => Setting { memory: first + i }) })
}

fn try_sizes(api: web.Client, trace: Str, first: Int, count: Int) -> Results {
  api.post_json<Results>("/traces/{trace}/replays", grid_of(first, count))
}

// Like `try_sizes`, for a grid that may be refused or stopped.
fn status_of_grid(api: web.Client, trace: Str, first: Int, count: Int) -> Int? {
  request = web.Request { method: "POST", body: :json(grid_of(first, count)) }
  try api.send("/traces/{trace}/replays", request).status()
}

fn kept_results(api: web.Client, trace: Str) -> Int {
  api.get_json<Results>("/traces/{trace}/results?limit=1000").results.size
}

// Replaces the trace's first version.
fn amend(api: web.Client, trace: Str, contents: Str) {
  amendment = web.Request { method: "PUT", body: :bytes("text/plain", contents.bytes) }
  _ = api.request("/traces/{trace}/file?replaces=1", amendment)
  if kept_results(api, trace) != 0 { panic("an amendment left results behind") }
}

// The shortest lines make for the most accesses.
fn check_largest_amendment(api: web.Client, trace: Str) {
  accesses = max_trace_bytes / 4
  amend(api, trace, "r 1\n".repeat(accesses))
  counts = try_sizes(api, trace, 1_000, 1).results[0].counts
  if counts != Counts { accesses, faults: 1, peak_resident: 1 } { panic("wrong counts") }
}

// Returns the id of the largest trace, which has a result at a memory of 1,000.
fn check_largest_trace(api: web.Client) -> Text {
  pages = max_trace_bytes / 10
  contents = distinct_pages(pages).pad_end(max_trace_bytes)
  trace = upload(api, "largest", contents)
  for (memory, peak_resident) in [(1_000, 999), (1 << 40, pages)] {
    counts = try_sizes(api, trace, memory, 1).results[0].counts
    if counts != Counts { accesses: pages, faults: pages, peak_resident } { panic("wrong counts") }
  }

  download = api.request("/traces/{trace}/file", web.Request { max_body: max_trace_bytes })
  if download.text() != contents { panic("the download differs") }
  trace
}

fn check_too_large_trace() {
  api = new_team(["t0"])[0]
  trace = upload(api, "P", trace_p)
  _ = try_sizes(api, trace, 5, 1)
  listed = api.request("/traces", web.Request {}).text()
  contents = trace_p.pad_end(max_trace_bytes + 1)
  post = web.Request { method: "POST", body: :bytes("text/plain", contents.bytes) }
  uploaded = api.send("/traces?name=over", post)
  amended = api.send("/traces/{trace}/file?replaces=1", web.Request { ..post, method: "PUT" })
  if uploaded.status() != some(413) or amended.status() != some(413) {
    panic("a file of over 64 MiB wasn't refused")
  }

  if api.request("/traces", web.Request {}).text() != listed or kept_results(api, trace) != 1 {
    panic("a refused file changed something")
  }
}

fn check_most_results(api: web.Client) {
  trace = upload(api, "small", "r 1\n")
  for grid in 0..10 { _ = try_sizes(api, trace, 10 + grid * 1_000, 1_000) }
  if status_of_grid(api, trace, 9, 1) != some(409) {
    panic("a trace took more than 10,000 results")
  }

  amend(api, trace, "r 2\n")
}

// Eight members of one team keep the workers busy, while the only member of another asks for 20
// replays of the same size. With turns between teams, the first gets about 20 done meanwhile. With
// turns between accounts, or none, it would get about 160.
fn check_turns(alone: web.Client) {
  crowd = new_team(["c0", "c1", "c2", "c3", "c4", "c5", "c6", "c7"])
  contents = distinct_pages(300_000)
  (crowds_trace, own_trace) =
    (upload(crowd[0], "turns", contents), upload(alone, "turns", contents))
  (_, done_meanwhile) = tasks.all(
    () => tasks.each_index(crowd.size, i => {
      _ = try_sizes(crowd[i], crowds_trace, 100 * (i + 1), 25)
    }),
    () => {
      while kept_results(crowd[0], crowds_trace) < 8 { _ = tasks.sleep(10ms) }
      before = kept_results(crowd[0], crowds_trace)
      _ = try_sizes(alone, own_trace, 100, 20)
      kept_results(crowd[0], crowds_trace) - before
    },
  )

  Console.print("the crowd finished {done_meanwhile} replays while the other team finished 20")
  if done_meanwhile > 60 { panic("the teams didn't get equal turns") }
}

// While one team's long replays have every worker, another sends searches of 1,000 short ones. In
// the time that five long replays take, the four workers would finish 20.
fn check_short_turns() {
  (ann, cy) = (new_team(["s0"])[0], new_team(["s1"])[0])
  (short, long) = (upload(ann, "P", trace_p), upload(cy, "long", distinct_pages(3_000_000)))
  _ = tasks.all(
    () => {
      if status_of_grid(cy, long, 1_000, 1_000) != some(409) {
        panic("the long grid didn't last until its amendment")
      }
    },
    () => {
      while kept_results(cy, long) == 0 { _ = tasks.sleep(10ms) }
      for memory in 8_192..8_197 {
        before = kept_results(cy, long)
        search_thousand(ann, short, memory)
        if kept_results(cy, long) - before > 20 { panic("short replays waited again and again") }
      }

      amend(cy, long, "r 1\n")
    },
  )
}

// One member sends 101 long grids at once, over connections that reach every core. When one of them
// is refused, a teammate amends the trace, which ends the rest.
fn check_open_grids() {
  team = new_team(["g0", "g1"])
  trace = upload(team[0], "long", distinct_pages(2_000_000))
  statuses = tasks.map_index(101, _ => {
    status = status_of_grid(team[1], trace, 10, 1_000)
    if status == some(429) { amend(team[0], trace, "r 1\n") }
    status
  })

  if statuses.count(it => it == some(429)) != 1 or statuses.count(it => it == some(409)) != 100 {
    panic("the team didn't have just 100 places")
  }

  if try_sizes(team[0], trace, 10, 1).replayed != 1 { panic("the places weren't given up") }
}

// Thirty teams each send 100 long grids, one team after another. Once a further team has had its
// turn, each amends its trace, and nothing else may end a grid that has begun.
fn check_backlogs() {
  contents = distinct_pages(200_000)
  teams = List.filled_by(30, i => {
    api = new_team(["b{i}"])[0]
    (api, upload(api, "M", contents))
  })

  (statuses, _) = tasks.all(
    () => tasks.map_index(teams.size * 100, i => {
      (api, trace) = teams[i / 100]
      _ = tasks.sleep(1ms * i)
      status_of_grid(api, trace, 10 + i * 100, 100)
    }),
    () => {
      _ = tasks.sleep(6s)
      last = new_team(["b30"])[0]
      if try_sizes(last, upload(last, "P", trace_p), 5, 1).results[0].counts.accesses != 7 {
        panic("wrong counts")
      }

      for (api, trace) in teams { amend(api, trace, "r 1\n") }
    },
  )

  refused = statuses.count(it => it == some(503))
  failed = statuses.count(it => it is not some(200 | 409 | 503))
  Console.print("of 3,000 grids, {refused} were refused and {failed} failed")
  if failed > 0 { panic("a grid failed behind other teams' backlogs") }
}

// This has the most traces and values, and the longest numbers, and asks for every candidate. So it
// keeps them all, whatever `keep` is.
// Only one of its 10^9 triples of watermarks fits in any of its memory sizes.
fn check_largest_search(keep: Str) {
  api = new_team(["keeps-{keep}"])[0]
  traces = List.filled_by(20, i => upload(api, "{i}", distinct_pages(i + 1)))
  largest = 1 << 56
  (mark, sizes) = (largest - 1_999, List.filled_by(1_000, i => largest - 1_000 - i))
  marks = [mark] + List.filled_by(999, i => largest - i)
  search = json.object()
    .put("traces", traces)
    .put("memory", sizes)
    .put("min", marks)
    .put("low", marks)
    .put("high", marks)
    .put("minimize", ["faults", "refaults", "memory", "stalls", "sweeps"])
    .put("top", 1_000)
    .put("keep", keep)
    .finish()

  for replayed in [20_000, 0] {
    found = api.post_json<Found>("/searches", search)
    if (found.candidates, found.replayed) != (1_000, replayed) { panic("wrong numbers") }
    if found.best.map(it => it.setting.memory) != sizes.reversed() { panic("wrong order") }
    faults = List.filled_by(20, i => i + 1)
    if found.best.any(it => it.counts.map(one => one.faults) != faults) { panic("wrong counts") }
  }
}

// Keeps the best 10 of 1,000 candidates.
fn search_thousand(api: web.Client, trace: Text, memory: Int) {
  search = json.object()
    .put("traces", [trace])
    .put("memory", [memory])
    .put("min", List.filled_by(10, i => i))
    .put("low", List.filled_by(10, i => 10 + i))
    .put("high", List.filled_by(10, i => 20 + i))
    .put("minimize", ["faults"])
    .put("keep", "best")
    .finish()
  found = api.post_json<Found>("/searches", search)
  if (found.candidates, found.replayed) != (1_000, 1_000) { panic("wrong numbers") }
}

// With every candidate's result kept, the eleventh of these wouldn't fit.
fn check_many_searches() {
  api = new_team(["m0"])[0]
  trace = upload(api, "P", trace_p)
  for memory in 8_192..8_204 { search_thousand(api, trace, memory) }
  if kept_results(api, trace) != 120 { panic("the searches didn't keep just their best") }
}

fn main() {
  var server = start()
  ann = new_team(["ann"])[0]
  largest = check_largest_trace(ann)
  check_too_large_trace()
  check_most_results(ann)
  check_turns(ann)
  check_short_turns()
  check_open_grids()
  check_backlogs()
  for keep in ["all", "best"] { check_largest_search(keep) }
  check_many_searches()

  _ = exec.stop(server, :kill, 0s)
  server = start()
  if try_sizes(ann, largest, 1_000, 1).replayed != 0 { panic("a result was lost") }
  check_largest_amendment(ann, largest)
  if exec.stop(server, :term, 10s) is not :exited(0) { panic("the server didn't stop cleanly") }
}
