// These tests run the real server on a simulated network, disk and clock.
import tasks
import server/access_test { Customer }
import server/request_search
import server/scenarios {
  TestClient, anonymous, as_user, day, kill, power_loss, start, stored_rows, wait,
}

fn with_server(scene: fn()) { scenarios.run(main, scene) }

fn sign_up(name: Str) -> TestClient {
  as_user(name).with_login(anonymous().post("/join", "name={name}&password={name}+password", :form))
}

// Signs up an engineer, who is in a new team.
fn founder(name: Str) -> TestClient {
  client = sign_up(name)
  expect client.post("/teams", "").status() == 201
  client
}

// Has the newcomer ask to join the member's team, and returns the path of their membership.
fn ask_to_join(newcomer: TestClient, member: TestClient) -> Text {
  team = member.get("/team").text_at("id")
  expect newcomer.post("/teams/{team}/requests", "").status() == 204
  roster = member.get("/team")
  for i in 0..roster.int_at("members.size") {
    if roster.text_at("members.{i}.name") == newcomer.name {
      return "/team/members/{roster.text_at("members.{i}.id")}"
    }
  }

  panic("a request to join is on the roster")
}

// Signs up an engineer who is in the member's team, and returns the path of their membership too.
fn teammate(name: Str, member: TestClient) -> (TestClient, Text) {
  client = sign_up(name)
  membership = ask_to_join(client, member)
  expect member.put(membership, "").status() == 204
  (client, membership)
}

// Returns the path of the new trace.
fn upload(client: TestClient, name: Str, contents: Str) -> Text {
  reply = client.post("/traces?name={name}", contents, :text)
  expect reply.status() == 201
  "/traces/{reply.text_at("id")}"
}

// ## Accounts and teams

test "an engineer has one team at most, and it survives a crash" with scenarios {
  with_server(() => {
    ann = founder("ann")
    kill()
    start([])
    expect ann.post("/teams", "").text_at("error") == "has_team"
  })
}

test "an engineer is in a team from being admitted until being removed" with scenarios {
  with_server(() => {
    (ann, bo, cy) = (founder("ann"), sign_up("bo"), founder("cy"))
    membership = ask_to_join(bo, ann)
    expect bo.get("/team").text_at("error") == "no_team"
    expect bo.put(membership, "").status() == 403
    expect cy.put(membership, "").status() == 404

    expect ann.put(membership, "").status() == 204
    expect bo.get("/team").body == ann.get("/team").body

    expect cy.delete(membership).status() == 404
    expect ann.delete(membership).status() == 204
    expect bo.get("/team").text_at("error") == "no_team"
    expect ann.put(membership, "").status() == 404
    _ = ask_to_join(bo, ann)
    expect bo.get("/team").text_at("error") == "no_team"
  })
}

test "a team ends with its last member, which frees those who were waiting" with scenarios {
  with_server(() => {
    (ann, wu) = (founder("ann"), sign_up("wu"))
    (bo, _) = teammate("bo", ann)
    team = ann.get("/team").text_at("id")
    _ = ask_to_join(wu, ann)

    expect ann.delete("/me/team").status() == 204
    expect bo.get("/team").int_at("members.size") == 2
    expect bo.delete(each("/me/team", "/me")).status() == 204
    wait(1m)
    expect wu.post("/teams/{team}/requests", "").status() == 404
    expect wu.post("/teams", "").status() == 201
  })
}

test "when two members remove each other at once, one of them stays" with scenarios {
  with_server(() => {
    ann = founder("ann")
    ((bo, of_bo), (cy, of_cy)) = (teammate("bo", ann), teammate("cy", ann))
    statuses = simulate(only: [], () => {
      tasks.all(() => bo.delete(of_cy).status(), () => cy.delete(of_bo).status())
    })

    expect statuses == (204, 403) or statuses == (403, 204)
    expect ann.get("/team").int_at("members.size") == 2
  })
}

test "an old session needs the password to delete the account" with scenarios {
  with_server(() => {
    ann = sign_up("ann")
    wait(day)
    expect ann.delete("/me").status() == 403
    expect ann.call("DELETE", "/me", `{"password":"ann password"}`).status() == 204
  })
}

// ## Traces

test "a trace outlasts a power failure, and is shared with the team until it's deleted"
    with scenarios {
  with_server(() => {
    ann = founder("ann")
    (bo, _) = teammate("bo", ann)
    contents = "# first capture\nr 1\nw 2\n"
    trace = upload(ann, "boot", contents)
    power_loss()
    start([])

    shown = bo.get(trace)
    expect shown.text_at("name") == "boot" and shown.int_at("version") == 1
    expect shown.int_at("accesses") == 2 and shown.int_at("bytes") == contents.size
    expect bo.get("/traces").json_at("traces.0") == shown.body
    expect bo.get("{trace}/file").body == contents

    expect bo.delete(trace).status() == 204
    expect ann.get(trace).status() == 404 and ann.get("/traces").int_at("traces.size") == 0
  })
}

test "an upload that isn't a trace is refused, and says where" with scenarios {
  with_server(() => {
    ann = founder("ann")
    refused = ann.post("/traces?name=boot", "r 1\nx 2\n", :text)
    expect refused.status() == 400 and refused.text_at("message").starts_with("line 2 ")
    expect ann.post("/traces?name=boot", "# nothing\n", :text).text_at("error") == "bad_trace"
    expect ann.post("/traces", "r 1", :text).status() == 400
    expect sign_up("bo").post("/traces?name=boot", "r 1", :text).text_at("error") == "no_team"
    expect ann.get("/traces").int_at("traces.size") == 0
  })
}

test "a name belongs to one trace in each team" with scenarios {
  with_server(() => {
    ann = founder("ann")
    _ = upload(ann, "boot", "r 1")
    _ = upload(founder("bo"), "boot", "r 2")
    expect ann.post("/traces?name=boot", "r 1", :text).status() == 200
    expect ann.post("/traces?name=boot", "r 2", :text).text_at("error") == "name_taken"
  })
}

test "whatever fails, an acknowledged upload is kept and a retry doesn't save it twice"
    with scenarios {
  with_server(() => {
    ann = founder("ann")
    first = simulate(() => ann.post("/traces?name=boot", "r 1", :text))
    retry = ann.post("/traces?name=boot", "r 1", :text)
    if first.end is :status(201) { expect retry.status() == 200 and retry.body == first.body }
    expect ann.get("/traces").int_at("traces.size") == 1
    expect ann.get("/traces/{retry.text_at("id")}/file").body == "r 1"
  })
}

test "a team's traces go with its last account, but not with its last member's leaving"
    with scenarios {
  with_server(() => {
    ann = founder("ann")
    (bo, _) = teammate("bo", ann)
    for name in ["boot", "build"] { _ = upload(ann, name, "r 1") }
    expect ann.delete("/me").status() == 204
    wait(1m)
    expect stored_rows("traces").size == 2

    expect bo.delete("/me/team").text_at("error") == "has_traces"
    expect bo.delete("/me").status() == 204
    wait(1m)
    expect stored_rows("traces").is_empty() and stored_rows("memberships").is_empty()
  })
}

// ## Every route
// These tests find each route by themselves. If one can't make a request work, send it one here.

fn set_up_team(name: Str) -> Customer {
  first = founder(name)
  (spare, membership) = teammate("{name}-spare", first)
  _ = upload(first, "{name}-boot", "# {name}\nr 1\nw 2\nr 3\nr 1\n")
  Customer { people: [first], leavers: [(spare, first.new_request("DELETE", membership, ""))] }
}

test "each route keeps teams apart" with scenarios {
  set_time_limit(5m)

  // Someone who was removed may ask to join again, which gives them nothing until they're admitted.
  access_test.run(with_server, set_up_team, [:outlives_removal("POST /teams/:id/requests")])
}

test "no sequence of requests breaks a rule" (seed: request_search.Seed) with scenarios {
  request_search.run(with_server, seed, set_up_team)
}
