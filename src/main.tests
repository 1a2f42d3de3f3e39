// These tests run the real server on a simulated network, disk and clock.
import server/access_test { Customer }
import server/request_search
import server/scenarios { TestClient, anonymous, as_user, day, kill, start, wait }

fn with_server(scene: fn()) { scenarios.run(main, scene) }

fn sign_up(name: Str) -> TestClient {
  as_user(name).with_login(anonymous().post("/join", "name={name}&password={name}+password", :form))
}

fn log_in(name: Str) -> TestClient {
  as_user(name)
    .with_login(anonymous().post("/login", "name={name}&password={name}+password", :form))
}

// ## Accounts and teams

test "an engineer has one team at most, and it survives a crash" with scenarios {
  with_server(() => {
    ann = sign_up("ann")
    expect ann.post("/teams", "").status() == 201
    kill()
    start([])
    expect ann.post("/teams", "").text_at("error") == "has_team"
  })
}

test "an old session needs the password to delete the account" with scenarios {
  with_server(() => {
    ann = sign_up("ann")
    wait(day)
    expect ann.delete("/me").status() == 403
    expect ann.call("DELETE", "/me", `{"password":"ann password"}`).status() == 204
  })
}

// ## Every route
// These tests find each route by themselves. If one can't make a request work, send it one here.

fn set_up_team(name: Str) -> Customer {
  founder = sign_up(name)
  expect founder.post("/teams", "").status() == 201
  Customer { people: [founder, log_in(name)] }
}

test "each route keeps teams apart" with scenarios {
  set_time_limit(5m)
  access_test.run(with_server, set_up_team)
}

test "no sequence of requests breaks a rule" (seed: request_search.Seed) with scenarios {
  request_search.run(with_server, seed, set_up_team)
}
