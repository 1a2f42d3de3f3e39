// Scenes in which one member's calls mustn't crowd out a teammate's.
import tasks
import server/scenarios { TestClient, set_disk_fault, wait }
import ../main { with_server }
import ./helpers {
  abandon_grids, admit, amend, expect_no_place, founder, id_in, interrupt, log_in, one_page,
  one_read, overtakings, search_sizes, span, teammate, three_pages_twice, trace_p, try_sizes,
  upload, with_p_and_q,
}

// ## Open grids and searches

test "a script that keeps sending a grid doesn't lock its team out" with scenarios {
  with_server(() => {
    ann = founder("ann")
    bo = admit("bo", ann)
    trace = upload(ann, "boot", three_pages_twice)
    set_disk_fault(:slow(1s))
    abandon_grids(bo.client, trace, 205)

    expect ann.get("/traces").status() == 200 and ann.get("{trace}/results").status() == 200
    if each(true, false) {
      interrupt(bo, trace, each(overtakings))
    } else {
      expect ann.post("/logout", "").status() == 204
    }
  })
}

test "a script that keeps sending a search doesn't lock its team out" with scenarios {
  with_p_and_q((ann, p, q) => {
    bo = admit("bo", ann)
    set_disk_fault(:slow(1s))
    tasks.each_index(205, 50, _ => {
      _ = search_sizes(bo.client.with_timeout(100ms), [p, q], span(100, 499))
    })

    expect_no_place(try_sizes(ann, p, [2]))
    expect ann.get("/traces").status() == 200 and ann.delete(bo.membership).status() == 204
    wait(5s)
    expect try_sizes(ann, p, [2]).int_at("replayed") == 1
  })
}

// Each is so many grids from one of two members, on one of two traces.
type Burst = Int where 0 <= it <= 250
type Bursts = List<(Burst, Bool, Bool)> where it.size <= 3

test "however many grids are open, the team can still use every route" (bursts: Bursts)
    with scenarios {
  set_time_limit(5m)
  with_server(() => {
    ann = founder("ann")
    bo = teammate("bo", ann)
    (boot, build) = (upload(ann, "boot", three_pages_twice), upload(ann, "build", one_page))
    set_disk_fault(:slow(1s), optional: true)
    for (count, is_anns, is_on_boot) in bursts {
      abandon_grids(if is_anns { ann } else { bo }, if is_on_boot { boot } else { build }, count)
    }

    // Ann needs her session until the end, or her calls wouldn't count as hers.
    for (method, pattern) in scenarios.served_routes() {
      if (method, pattern) == ("DELETE", "/me") or pattern == "/logout" { continue }
      path = pattern.replace(":id", "missing")
      expect ann.call(method, path, "").status() is not 429 | 500..=599
    }

    expect ann.post("/logout", "").status() == 204
  })
}

// ## Stalled requests

// Opens this many requests that send their headers, and never their bodies. Returns the names of
// their connections.
fn stall(client: TestClient, method: Str, path: Str, count: Int) -> ignorable List<Text> {
  var head = "{method} {path} HTTP/1.1\r\nHost: 127.0.0.1\r\nContent-Length: 100\r\n"
  for (name, value) in client.headers { head.add("{name}: {value}\r\n") }
  batch = Random.below(1 << 40)
  connections = List.filled_by(count, i => "{batch}-{i}")
  for name in connections {
    _ = scenarios.write(name, "{head}Content-Type: application/json\r\n\r\n", 1ms)
  }

  connections
}

test "an account has 200 calls among its sessions, and a teammate has their own" with scenarios {
  with_server(() => {
    ann = founder("ann")
    (first, second) = (teammate("bo", ann), log_in("bo"))
    var stalled = stall(first, "POST", "/searches", 199)
    expect second.get("/traces").status() == 200

    stalled += stall(first, "POST", "/searches", 1)
    expect second.get("/traces").status() == 429 and ann.get("/traces").status() == 200

    for connection in stalled { scenarios.close(connection) }
    expect second.get("/traces").status() == 200
  })
}

// Bo opens some grids and then does as he likes. None of Ann's calls may be refused, or wait.
fn expect_no_lockout(open_grids: Int, as_bo: fn(TestClient, Text, Text)) {
  with_p_and_q(:slow_workers, (ann, p, q) => {
    bo = admit("bo", ann)
    abandon_grids(bo.client, q, open_grids)
    as_bo(bo.client, p, bo.membership)

    hurried = ann.with_timeout(1s)
    expect hurried.get("/traces").status() == 200 and hurried.get("{p}/file").body == trace_p
    expect amend(hurried, p, 1, one_read).status() == 200
    expect hurried.delete(p).status() == 204 and hurried.delete(bo.membership).status() == 204
  })
}

test "a member's stalled requests don't lock the team out" with scenarios {
  set_time_limit(120s)
  expect_no_lockout(each(0, 100), (bo, p, membership) => {
    match each(0..5) {
      0 => stall(bo, "POST", "/searches", 205)
      1 => stall(bo, "POST", "{p}/replays", 205)
      2 => stall(bo, "POST", "/traces?name=stalled", 205)
      3 => stall(bo, "PUT", "{p}/file?replaces=1", 205)
      else => stall(bo, "DELETE", membership, 205)
    }
  })
}

// Each is so many requests from a new session, to the route that the first number picks.
type Stalled = Int where 100 <= it <= 250
type Stalls = List<(u8, Stalled)> where 2 <= it.size <= 4
type OpenGrids = Int where 0 <= it <= 100

test "whichever requests one member stalls, a teammate's calls are answered" (
  stalls: Stalls,
  open_grids: OpenGrids,
) with scenarios {
  set_time_limit(120s)
  expect_no_lockout(open_grids, (_, p, _) => {
    routes = scenarios.served_routes()
    for (which, count) in stalls {
      (method, pattern) = routes[Int(which) % routes.size]
      stall(log_in("bo"), method, pattern.replace(":id", id_in(p)), count)
    }
  })
}
