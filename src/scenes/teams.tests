// Scenes of accounts and teams.
import tasks
import server/scenarios { count_files_containing, day, kill, start, wait }
import ../main { with_server }
import ./helpers { admit, ask_to_join, founder, sign_up, teammate, upload }

test "an engineer has one team at most, and it survives a crash" with scenarios {
  with_server(() => {
    ann = founder("ann")
    kill()
    start([])
    expect ann.post("/teams", "").text_at("error") == "has_team"
  })
}

test "an engineer is in a team from being admitted until being removed" with scenarios {
  with_server(() => {
    (ann, bo, cy) = (founder("ann"), sign_up("bo"), founder("cy"))
    membership = ask_to_join(bo, ann)
    expect bo.get("/team").text_at("error") == "no_team"
    expect bo.put(membership, "").status() == 403
    expect cy.put(membership, "").status() == 404

    expect ann.put(membership, "").status() == 204
    expect bo.get("/team").body == ann.get("/team").body

    expect cy.delete(membership).status() == 404
    expect ann.delete(membership).status() == 204
    expect bo.get("/team").text_at("error") == "no_team"
    expect ann.put(membership, "").status() == 404
    _ = ask_to_join(bo, ann)
    expect bo.get("/team").text_at("error") == "no_team"
  })
}

test "a request to join stands in the way of another team until it's withdrawn or removed"
    with scenarios {
  with_server(() => {
    (ann, wu) = (founder("ann"), sign_up("wu"))
    _ = teammate("bo", ann)
    expect wu.delete("/me/team").status() == 404

    membership = ask_to_join(wu, ann)
    refused = wu.post("/teams", "")
    expect refused.status() == 409 and refused.text_at("error") == "has_team"
    expect wu.delete("/me/team").status() == 204
    expect ann.put(membership, "").status() == 404

    _ = ask_to_join(wu, ann)
    expect ann.get("/team").int_at("members.size") == 3
    expect ann.delete(membership).status() == 204
    expect ann.get("/team").int_at("members.size") == 2
    expect wu.post("/teams", "").status() == 201
  })
}

test "a team ends with its last member, which frees those who were waiting" with scenarios {
  with_server(() => {
    (ann, wu) = (founder("ann"), sign_up("wu"))
    bo = teammate("bo", ann)
    team = ann.get("/team").text_at("id")
    _ = ask_to_join(wu, ann)

    expect ann.delete("/me/team").status() == 204
    expect bo.get("/team").int_at("members.size") == 2
    expect bo.delete(each("/me/team", "/me")).status() == 204
    wait(1m)
    expect wu.post("/teams/{team}/requests", "").status() == 404
    expect wu.post("/teams", "").status() == 201
  })
}

test "when two members remove each other at once, one of them stays" with scenarios {
  with_server(() => {
    ann = founder("ann")
    (bo, cy) = (admit("bo", ann), admit("cy", ann))
    statuses = simulate(only: [], () => {
      tasks.all(
        () => bo.client.delete(cy.membership).status(),
        () => cy.client.delete(bo.membership).status(),
      )
    })

    expect statuses == (204, 403) or statuses == (403, 204)
    expect ann.get("/team").int_at("members.size") == 2
  })
}

// ## Deleting an account

test "an old session needs the password to delete the account" with scenarios {
  with_server(() => {
    ann = sign_up("ann")
    wait(day)
    expect ann.delete("/me").status() == 403
    expect ann.call("DELETE", "/me", `{"password":"ann password"}`).status() == 204
  })
}

test "a team's traces go with its last account, but not with its last member's leaving"
    with scenarios {
  with_server(() => {
    ann = founder("ann")
    bo = teammate("bo", ann)
    for name in ["boot", "build"] { _ = upload(ann, name, "r 1 # a private remark") }
    expect ann.delete("/me").status() == 204
    wait(1m)
    expect bo.get("/traces").int_at("traces.size") == 2
    expect count_files_containing("a private remark") > 0

    expect bo.delete("/me/team").text_at("error") == "has_traces"
    expect bo.delete("/me").status() == 204
    wait(1m)
    expect count_files_containing("a private remark") == 0
  })
}

// An account is cleaned up a moment after it's deleted, and these calls may come in between.

test "a member whose only teammate has just deleted their account can't leave the traces behind"
    with scenarios {
  with_server(() => {
    ann = founder("ann")
    bo = admit("bo", ann)
    trace = upload(bo.client, "boot", "r 1")
    way_out = each("/me/team", bo.membership)
    refused = simulate(only: [], () => {
      expect ann.delete("/me").status() == 204
      bo.client.delete(way_out)
    })

    expect refused.status() == 409 and refused.text_at("error") == "has_traces"
    wait(1m)
    expect bo.client.get("{trace}/file").body == "r 1"
  })
}

test "an account that's just been deleted can't be admitted" with scenarios {
  with_server(() => {
    (ann, wu) = (founder("ann"), sign_up("wu"))
    membership = ask_to_join(wu, ann)
    simulate(only: [], () => {
      expect wu.delete("/me").status() == 204
      expect ann.put(membership, "").status() == 404
    })
  })
}

test "nobody can ask to join a team whose last account has just been deleted" with scenarios {
  with_server(() => {
    (ann, wu) = (founder("ann"), sign_up("wu"))
    team = ann.get("/team").text_at("id")
    simulate(only: [], () => {
      expect ann.delete("/me").status() == 204
      expect wu.post("/teams/{team}/requests", "").status() == 404
    })
  })
}

test "when a team's last two accounts are deleted at once, its traces go with them" with scenarios {
  with_server(() => {
    ann = founder("ann")
    bo = teammate("bo", ann)
    for name in ["boot", "build"] { _ = upload(ann, name, "r 1 # a private remark") }
    statuses = simulate(only: [], () => {
      tasks.all(() => ann.delete("/me").status(), () => bo.delete("/me").status())
    })

    wait(1m)
    expect statuses == (204, 204) and count_files_containing("a private remark") == 0
  })
}
