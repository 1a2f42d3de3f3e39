// The routes for forming teams.
import error
import json { Json }
import server/http { Created, Reply, Request, Response, SignedIn }
import server/saved_state { Tx }
import server/verbs { Verbs }
import ./state { database, Membership, State }

pub fn add_routes(edit router: http.Router<Text>) { router.write("POST /teams", create) }

data NewTeam is Json { id: Text }

fn create(caller: SignedIn<Text>, request: Request) -> Response {
  database.write(request, caller, (state, tx) => {
    if state.memberships.has(tx.user_id) {
      fail error.conflict("you already have a team", code: "has_team")
    }

    id = tx.new_id()
    state.memberships.insert(tx.user_id, Membership { team: id })
    Created(NewTeam { id }).respond()
  })
}

// Cleans up after a deleted account. The library calls it as that account.
pub fn remove_account(edit state: State, edit tx: Tx, _account_id: Str) {
  state.memberships.remove(tx.user_id)
}
