// Scenes that keep teams apart.
import server/access_test { Customer }
import server/request_search
import server/scenarios { anonymous }
import server/two_worlds
import ../main { with_server }
import ./helpers {
  admit, amend, ask_to_join, founder, one_page, search_best, search_sizes, sign_up, sizes_only,
  three_pages_twice, try_sizes, upload,
}

// ## What another team can tell
// Bo's team has the same name and bytes as Ann's, so anything that's shared between them shows.

test "another team can't tell that we've uploaded, replayed, searched or amended a trace"
    with scenarios {
  set_time_limit(5m)
  secret = each("upload", "replay", "search", "search for the best", "amend")
  two_worlds.run(with_server, worlds => {
    (ann, bo, wu) = (founder("ann"), founder("bo"), sign_up("wu"))
    _ = ask_to_join(wu, ann)
    trace = upload(ann, "build", three_pages_twice)
    _ = worlds.secretly(owner: ann, outsiders: [bo, wu, anonymous()], () => match secret {
      "upload" => ann.post("/traces?name=boot", three_pages_twice, :text)
      "replay" => try_sizes(ann, trace, [2])
      "search" => search_sizes(ann, [trace], "[2]")
      "search for the best" => search_best(ann, [trace], sizes_only("[2,3]") + [("top", "1")])
      else => amend(ann, trace, 1, one_page)
    })

    own = upload(bo, "boot", three_pages_twice)
    expect try_sizes(bo, own, [2]).int_at("replayed") == 1
    expect try_sizes(bo, trace, [2]).status() == 404
    expect search_sizes(bo, [own, trace], "[2]").status() == 404
    worlds.also_get(["{trace}/results?limit=1", "{own}/results?limit=1"])
  })
}

// ## Every route
// These tests find each route by themselves. If one can't make a request work, send it one here.

fn set_up_team(name: Str) -> Customer {
  first = founder(name)
  spare = admit("{name}-spare", first)
  trace = upload(first, "{name}-boot", "# {name}\nr 1\nw 2\nr 3\nr 1\n")
  expect amend(first, trace, 1, "# {name}\nr 1\nw 2\n").status() == 200
  expect try_sizes(first, trace, [2]).status() == 200
  expect search_sizes(first, [trace], "[2,3]").status() == 200
  Customer {
    people: [first, sign_up("{name}-teamless")],
    leavers: [(spare.client, first.new_request("DELETE", spare.membership, ""))],
  }
}

test "each route keeps teams apart" with scenarios {
  set_time_limit(5m)

  // Anyone who has a team's id may ask to join, which gives them nothing until they're admitted.
  access_test.run(with_server, set_up_team, [
    :shared_input("POST /teams/:id/requests", "id"),
    :outlives_removal("POST /teams/:id/requests"),
  ])
}

test "no sequence of requests breaks a rule" (seed: request_search.Seed) with scenarios {
  request_search.run(with_server, seed, set_up_team)
}
