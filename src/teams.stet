// The routes for forming teams. An engineer asks to join one, and any of its members admits them.
import error
import json { Json }
import server/http { Created, Reply, Request, Response, SignedIn }
import server/saved_state { Tx }
import server/verbs { Verbs }
import ./access
import ./state { database, Membership, State }

pub fn add_routes(edit router: http.Router<Text>) {
  router.write("POST /teams", create)
  router.write("POST /teams/:id/requests", ask_to_join)
  router.read("GET /team", show)
  router.write("PUT /team/members/:id", admit)
  router.write("DELETE /team/members/:id", dismiss)
  router.write("DELETE /me/team", leave)
}

data NewTeam is Json { id: Text }

fn create(caller: SignedIn<Text>, request: Request) -> Response {
  database.write(request, caller, (state, tx) => {
    id = tx.new_id()
    if state.team_size(id) != 0 { panic("a new id isn't in use") }
    enroll(edit state, tx, Membership { team: id, is_admitted: true })
    Created(NewTeam { id }).respond()
  })
}

fn ask_to_join(caller: SignedIn<Text>, request: Request, id: Str) -> Response {
  database.write(request, caller, (state, tx) => {
    if current_members(state, tx, id).is_empty() { fail error.not_found() }
    enroll(edit state, tx, Membership { team: id, is_admitted: false })
    http.empty(204)
  })
}

fn enroll(edit state: State, tx: Tx, take membership: Membership) {
  if state.memberships.has(tx.user_id) {
    fail error.conflict("you're in a team already, or waiting to join one", code: "has_team")
  }

  state.memberships.insert(tx.user_id, membership)
}

data Person is Json { id: Text, name: Text, admitted: Bool }
data TeamResponse is Json { id: Text, members: List<Person> }

fn show(caller: SignedIn<Text>, request: Request) -> TeamResponse {
  accounts = database.members()
  database.read(request, state => {
    viewer = access.viewer_for(state, caller)
    roster = state.memberships.all_with_key(it => it.team, viewer.team()).to_list()

    // A deleted account keeps its membership until `clean_up_account` has run.
    members = roster.filter_map(((id, membership)) => {
      account = try accounts.get(id)
      Person { id, name: account.name, admitted: membership.is_admitted }
    })

    TeamResponse { id: viewer.team(), members }
  })
}

fn admit(caller: SignedIn<Text>, request: Request, id: Str) -> Response {
  database.write(request, caller, (state, tx) => {
    viewer = access.writer_for(state, tx)
    access.check_on_roster(state, tx, viewer, id)
    state.memberships.put(id, Membership { team: viewer.team(), is_admitted: true })
    http.empty(204)
  })
}

fn dismiss(caller: SignedIn<Text>, request: Request, id: Str) -> Response {
  database.write(request, caller, (state, tx) => {
    access.check_on_roster(state, tx, access.writer_for(state, tx), id)
    depart(edit state, tx, id)
    http.empty(204)
  })
}

// This also withdraws a request to join.
fn leave(caller: SignedIn<Text>, request: Request) -> Response {
  database.write(request, caller, (state, tx) => {
    if not state.memberships.has(tx.user_id) { fail error.not_found() }
    depart(edit state, tx, tx.user_id)
    http.empty(204)
  })
}

fn depart(edit state: State, tx: Tx, account_id: Str) {
  if team_that_ends_with(state, tx, account_id) is some(team)
      and state.traces.count_under(team) > 0 {
    fail error.conflict(
      "delete the team's traces before its last member leaves",
      code: "has_traces",
    )
  }

  remove_membership(edit state, tx, account_id)
}

// The library calls this as a deleted account until it returns false. If that was the last member
// of a team, each call removes one trace, so that other writers never wait long.
pub fn clean_up_account(edit state: State, edit tx: Tx, _account_id: Str) -> Bool {
  if team_that_ends_with(state, tx, tx.user_id) is some(team) {
    if state.traces.all().under(team).limit(1).keys() is [(_, id)] {
      state.remove_trace(team, id)
      return true
    }
  }

  remove_membership(edit state, tx, tx.user_id)
  false
}

// A team ends with its last member, since nobody could admit those who are waiting.
fn remove_membership(edit state: State, tx: Tx, account_id: Str) {
  if team_that_ends_with(state, tx, account_id) is some(team) {
    for id in state.memberships.all_with_key(it => it.team, team).keys() {
      state.memberships.remove(id)
    }
  } else {
    state.memberships.remove(account_id)
  }
}

fn team_that_ends_with(state: State, tx: Tx, account_id: Str) -> Text? {
  team = try state.team_of(account_id)
  if current_members(state, tx, team).all(id => id == account_id) { team } else { none }
}

// The ids of those who've been admitted to this team, apart from any deleted account that's still
// waiting for `clean_up_account`.
fn current_members(state: State, tx: Tx, team: Str) -> List<Text> {
  roster = state.memberships.all_with_key(it => it.team, team).to_list()
  roster.filter_map(((id, membership)) => {
    if membership.is_admitted and tx.members.get(id) is not none { id } else { none }
  })
}
