// The steps that several files of scenes share. A scene runs the whole server on a simulated
// network, disk and clock, and names a trace by its path.
import json
import tasks
import server/scenarios { Reply, TestClient, anonymous, as_user }
import ../main { Kept, KeptList, ServerKind, with_server }
import ../reclaimer { Setting }

// ## Sample traces

pub const trace_p = "r 1\nr 2\nr 3\nr 4\nr 5\nr 6\nr 1\n"
pub const trace_q = "r 1\nr 2\nr 3\nr 1\nr 2\nr 3\nr 4\nr 1\nr 2\nr 3\n"

// It faults 6 times in a memory of 1 or 2 pages, and 3 times in a larger one.
pub const three_pages_twice = "r 1\nr 2\nr 3\nr 1\nr 2\nr 3\n"

// It faults once in any memory, so its results can be told from those of `three_pages_twice`.
pub const one_page = "r 1\nr 1\n"

pub const one_read = "r 1\n"
pub const two_reads = "r 1\nr 2\n"
pub const three_reads = "r 1\nr 2\nr 3\n"

// ## Accounts and teams

pub fn sign_up(name: Str) -> TestClient {
  as_user(name).with_login(anonymous().post("/join", "name={name}&password={name}+password", :form))
}

// Starts another session of the same account.
pub fn log_in(name: Str) -> TestClient {
  as_user(name)
    .with_login(anonymous().post("/login", "name={name}&password={name}+password", :form))
}

// Signs up an engineer, who is in a new team.
pub fn founder(name: Str) -> TestClient {
  client = sign_up(name)
  expect client.post("/teams", "").status() == 201
  client
}

// Has the newcomer ask to join the member's team, and returns the path of their membership.
pub fn ask_to_join(newcomer: TestClient, member: TestClient) -> Text {
  team = member.get("/team").text_at("id")
  expect newcomer.post("/teams/{team}/requests", "").status() == 204
  roster = member.get("/team")
  for i in 0..roster.int_at("members.size") {
    if roster.text_at("members.{i}.name") == newcomer.name {
      return "/team/members/{roster.text_at("members.{i}.id")}"
    }
  }

  panic("a request to join is on the roster")
}

// `membership` is the path that admits or removes them.
pub data Teammate { client: TestClient, membership: Text, admitted_by: TestClient }

// Signs up an engineer, whom the member admits to their team.
pub fn admit(name: Str, member: TestClient) -> Teammate {
  client = sign_up(name)
  membership = ask_to_join(client, member)
  expect member.put(membership, "").status() == 204
  Teammate { client, membership, admitted_by: member }
}

pub fn teammate(name: Str, member: TestClient) -> TestClient { admit(name, member).client }

// ## Traces

// Returns the path of the new trace.
pub fn upload(client: TestClient, name: Str, contents: Str) -> Text {
  reply = client.post("/traces?name={name}", contents, :text)
  expect reply.status() == 201
  "/traces/{reply.text_at("id")}"
}

pub fn amend(client: TestClient, trace: Str, replaces: Int, contents: Str) -> Reply {
  client.put("{trace}/file?replaces={replaces}", contents, :text)
}

pub fn id_in(trace: Str) -> Text { Text(trace.trim_prefix("/traces/")) }

// Runs a scene with Ann, and her traces P and Q.
pub fn with_p_and_q(server: ServerKind = :real, scene: fn(TestClient, Text, Text)) {
  with_server(server, () => {
    ann = founder("ann")
    scene(ann, upload(ann, "P", trace_p), upload(ann, "Q", trace_q))
  })
}

// ## Grids and results

pub fn try_settings(client: TestClient, trace: Str, settings: List<Setting>) -> Reply {
  client.post("{trace}/replays", json.object().put("settings", settings).finish())
}

// A setting with all three watermarks at 0.
pub fn with_memory(memory: Size) -> Setting { Setting { memory, min: 0, low: 0, high: 0 } }

pub fn try_sizes(client: TestClient, trace: Str, sizes: [Int]) -> Reply {
  try_settings(client, trace, sizes.map(memory => with_memory(memory)))
}

pub fn try_sample_setting(client: TestClient, trace: Str) -> Reply {
  try_settings(client, trace, [Setting { memory: 5, min: 1, low: 2, high: 4 }])
}

pub fn results_in(reply: Reply) -> List<Kept> { json.decode<KeptList>(reply.body).results }

pub fn count_results(client: TestClient, trace: Str) -> Int {
  client.get("{trace}/results?limit=1000").int_at("results.size")
}

// Returns the first 1,000 settings that have a result.
pub fn listed_on(client: TestClient, trace: Str) -> List<Text> {
  results_in(client.get("{trace}/results?limit=1000")).map(kept => written(kept.setting))
}

pub fn written(setting: Setting) -> Text {
  "{setting.memory},{setting.min},{setting.low},{setting.high}"
}

pub fn keep_results(client: TestClient, trace: Str, results: List<Kept>) {
  expect client.put("{trace}/results", json.encode(KeptList { results })).status() == 204
}

// ## Searches

// Sends the usual search of 12 candidates, with some of its fields changed. An empty value leaves
// that field out.
pub fn search(client: TestClient, traces: [Text], changes: [(Text, Text)] = []) -> Reply {
  var fields = Map<Text, Text>()
  fields["traces"] = json.encode(traces.map(id_in))
  fields["memory"] = "[5,4,5]"
  fields["min"] = "[0,1]"
  fields["low"] = "[1,2]"
  fields["high"] = `{"from":1,"to":4,"step":2}`
  fields["minimize"] = `["stalls","sweeps"]`
  fields["top"] = "3"
  for (name, value) in changes { fields[name] = value }

  var members = List<Text>()
  for name, value in fields {
    if not value.is_empty() { members.push("\"{name}\":{value}") }
  }

  client.post("/searches", "\{{members.join(",")}}")
}

pub fn span(from: Int, to: Int) -> Text { "\{\"from\":{from},\"to\":{to},\"step\":1}" }

// A list or a range of memory sizes, with all three watermarks at 0.
pub fn sizes_only(sizes: Str) -> List<(Text, Text)> {
  [("memory", sizes), ("min", "[0]"), ("low", "[0]"), ("high", "[0]")]
}

pub fn search_sizes(client: TestClient, traces: [Text], sizes: Str) -> Reply {
  search(client, traces, sizes_only(sizes))
}

pub fn search_best(client: TestClient, traces: [Text], changes: [(Text, Text)] = []) -> Reply {
  keep_best: List<(Text, Text)> = [("keep", `"best"`)]
  search(client, traces, keep_best + changes)
}

pub fn best_in(reply: Reply) -> List<Text> {
  List.filled_by(reply.int_at("best.size"), i => {
    written(json.decode<Setting>(reply.json_at("best.{i}.setting")))
  })
}

// These are in the order that they're listed.
pub const usual_best: List<Text> = ["4,0,1,3", "5,0,1,3", "5,0,2,3"]

// A search that saves nothing isn't slowed by a slow disk, but with slow workers this one takes 10
// seconds for each trace.
pub fn long_search(client: TestClient, traces: [Text]) -> Reply {
  search_best(client, traces, sizes_only(span(1, 40)) + [("top", "")])
}

// ## Open calls

pub type CallKind = grid | keep_all | keep_best

// Asks for this many memory sizes, starting at `first`, and hangs up after `patience`.
pub fn send_call(
  kind: CallKind,
  client: TestClient,
  trace: Text,
  first: Int,
  count: Int,
  patience: Duration = 3h,
) -> Reply {
  patient = client.with_timeout(patience)
  sizes = sizes_only(span(first, first + count - 1)) + [("top", "")]
  match kind {
    :grid => try_sizes(patient, trace, List.filled_by(count, i => first + i))
    :keep_all => search(patient, [trace], sizes)
    :keep_best => search_best(patient, [trace], sizes)
  }
}

// An engineer, and the trace that they send their calls for.
pub data Caller { client: TestClient, trace: Text }

// Signs up an engineer in a new team, who uploads P.
pub fn new_caller(name: Str) -> Caller {
  client = founder(name)
  Caller { client, trace: upload(client, "P", trace_p) }
}

// Sends this many grids that take over a minute on a slow disk, and hangs up on them all.
pub fn abandon_grids(client: TestClient, trace: Str, count: Int) {
  tasks.each_index(count, 50, _ => {
    _ = try_sizes(client.with_timeout(100ms), trace, List.filled_by(400, i => 100 + i))
  })
}

pub fn expect_no_place(reply: Reply) {
  expect reply.status() == 429 and reply.text_at("error") == "too_many_grids"
}

// The ways to stop an open grid or search, and what it's then answered.
pub table Interruption | status: Int | code: Str {
  amended              | 409         | "amended"
  deleted              | 404         | "not_found"
  removed              | 403         | "no_team"
  logged_out           | 401         | "bad_key"
  account_deleted      | 401         | "bad_key"
}

// These stop a call at once. The others end its session, which it notices only later.
pub const overtakings: List<Interruption> = [:amended, :deleted, :removed]

// Stops the caller's calls on this trace, which is at version 1.
pub fn interrupt(caller: Teammate, trace: Str, how: Interruption) {
  match how {
    :amended => expect amend(caller.admitted_by, trace, 1, one_read).status() == 200
    :deleted => expect caller.admitted_by.delete(trace).status() == 204
    :removed => expect caller.admitted_by.delete(caller.membership).status() == 204
    :logged_out => expect caller.client.post("/logout", "").status() == 204
    :account_deleted => expect caller.client.delete("/me").status() == 204
  }
}

pub fn expect_stopped(reply: Reply, how: Interruption) {
  // A deleted account loses both its session and its membership.
  cause = if how is :account_deleted and reply.status() == 403 { Interruption.removed } else { how }
  expect reply.status() == cause.status and reply.text_at("error") == cause.code
}
