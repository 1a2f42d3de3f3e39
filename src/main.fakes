// The servers that scenes run: the real one, and stand-ins for it.
import json { Json }
import server/attachments
import server/http { Request, Response, SignedIn }
import server/rules
import server/scenarios
import server/verbs { Verbs }
import ./reclaimer { Counts, Setting }
import ./state { put_unchecked_result, put_unchecked_trace, Result, Trace }

pub type ServerKind =
  | real
  // No replay ever gets its turn.
  | no_workers
  // Replays take time, as replays.fakes describes.
  | slow_workers
  // It has slow workers too, and only this many places for all teams to share.
  | few_places(Int)
  // A scene can give a trace results that no replay gave, with PUT /traces/:id/results.
  | fillable
  // Until `deploy`, it's a release in which a stall didn't wake the sweep, and a comment could hide
  // a lone CR. A scene tells it what to keep, since today's code can't get that wrong for it.
  | earlier_release

pub fn with_server(kind: ServerKind = :real, scene: fn()) {
  if kind is :real { return scenarios.run(main, scene) }
  scenarios.run(() => stand_in_main(kind), scene)
}

// Replaces a stand-in with the real server, on the same data.
pub fn deploy() { scenarios.start(["DEPLOYED=yes"]) }

fn stand_in_main(kind: ServerKind) -> u8 {
  if Env.get("DEPLOYED") is not none { return main() }
  run_stand_in(kind) catch _ { return 1 }
  0
}

fn run_stand_in(kind: ServerKind) {
  limits = if kind is :few_places(places) {
    http.Config { ..http_config, max_long_running: 2 * places, extra_slots: 4 }
  } else {
    http_config
  }

  options = if kind is :earlier_release { saved_state.Options {} } else { store_options }
  with saved_state.Store = saved_state_disk.open(database, options),
      replays.Schedule = schedule.Schedule() {
    if kind is not :earlier_release { upgrade.forget_outdated_results() }
    serve("127.0.0.1", scenarios.port, limits, router => {
      match kind {
        :no_workers => {}
        :slow_workers | :few_places(_) => replays.add_slow_workers(edit router)
        :real | :fillable | :earlier_release => replays.add_workers(edit router)
      }

      if kind is :fillable | :earlier_release { add_unchecked_routes(edit router) }
    })
  }
}

// ## Routes that store whatever they're sent

fn add_unchecked_routes(edit router: http.Router<Text>) {
  router.with(http.Options { cpu: 60s, max_body: 10 << 20 }, group => {
    group.write("PUT /traces/:id/results", put_results)
    group.write("PUT /traces/:id/unchecked-file", put_file)
  })
}

pub data Kept is Json { setting: Setting, counts: Counts }
pub data KeptList is Json { results: List<Kept> }

fn put_results(caller: SignedIn<Text>, request: Request, id: Str, given: KeptList) -> Response {
  database.write(request, caller, (state, tx) => {
    viewer = access.writer_for(state, tx)
    version = access.trace(state, viewer, id).version
    for kept in given.results {
      result = Result { version, counts: kept.counts }
      put_unchecked_result(edit state, (viewer.team(), id, kept.setting), result)
    }

    http.empty(204)
  })
}

// Gives a trace another file, which is taken to have the same accesses.
fn put_file(caller: SignedIn<Text>, id: Str, body: http.Body) {
  team = Text(access.viewer_for(database.state(), caller).team())
  folder = database.upload_folder()
  attachments.create_many(
    rules.caller(caller),
    team,
    folder,
    [body.bytes],
    database,
    (state, tx, files) => {
      current = access.trace(state, access.writer_for(state, tx), id)
      put_unchecked_trace(edit state, (team, id), Trace {
        ..current,
        version: current.version + 1,
        file: files[0],
      })
    },
  )
}
