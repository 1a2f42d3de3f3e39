// A service that replays page-access traces through a simulated memory reclaimer.

import cores
import net
import settings
import system
import server/auth
import server/config
import server/http
import server/members
import server/private_rows
import server/saved_state
import server/saved_state_disk
import ./access
import ./accounts
import ./grids
import ./packing
import ./replays
import ./results
import ./schedule
import ./searches
import ./state { database }
import ./teams
import ./traces
import ./upgrade

// A team's rows can only be read for one of its members, by a worker, or by the rules. That takes
// this claim and those in access.stet. It trusts sign-in, and doesn't hide keys or what's in an
// index.
claim never uses private_rows.read_as except [
  access.viewer_for,
  access.writer_for,
  access.packed_parts,
  state.State.rules,
]

// Each of these two says which version of a trace it may replace.
claim never uses state.State.save_trace except [traces.create, traces.amend]

// Saving a trace takes its packed accesses, so every file goes through that check.
claim never uses packing.pack except [traces.check_upload]

// Each account is a tenant. If a team were, one member's stalled requests could take all its calls.
const http_config = http.Config { max_body: 65_536, logged_params: ["id"], calls_per_tenant: 200 }

// Past this limit, the least recently used session ends. An open grid or search doesn't keep its
// session in use, so this allows for 10,000 logins meanwhile, and about as many earlier sessions.
const store_options = saved_state.Options {
  members: members.Options { max_sessions_per_member: 20_000 },
}

fn add_routes(edit router: http.Router<Text>) {
  accounts.add_routes(edit router)
  teams.add_routes(edit router)
  traces.add_routes(edit router)
  results.add_routes(edit router)
  grids.add_routes(edit router)
  searches.add_routes(edit router)
  router.health("/healthz", () => true)
}

fn sign_in(request: http.SignInRequest) -> auth.SignIn<Text> {
  members.identify_caller(request, database.members())
}

// Serves every route on one core. The tests' stand-ins pass other limits, or other workers.
fn serve(
  host: net.Host,
  port: net.Port,
  limits: http.Config,
  add_workers: fn(edit http.Router<Text>),
) {
  http.serve(host, port, limits, sign_in, http.coded_errors, router => {
    add_routes(edit router)
    add_workers(edit router)
  }, store: database.upkeep())
}

fn main() {
  system.private_file_modes()  // so that this machine's other users can't read what it saves
  host = settings.host("HOST") else "127.0.0.1"
  port = settings.port("PORT") else 8080

  // Check the settings first, since opening the data may upgrade it, and that can't be undone.
  http_config.validate(host)
  with saved_state.Store = saved_state_disk.open(database, store_options),
      replays.Schedule = schedule.Schedule() {
    upgrade.forget_outdated_results()
    cores.each(config.core_count(port), _ => serve(host, port, http_config, replays.add_workers))
  }
}
