// Scenes of the limits on how many grids and searches may be open.
import tasks
import server/scenarios { becomes_true, kill, send_sigterm, set_disk_fault, start, wait }
import ../main { with_server }
import ./helpers {
  abandon_grids, admit, Caller, CallKind, count_results, expect_no_place, founder, interrupt,
  Interruption, listed_on, new_caller, one_page, results_in, search, search_best, search_sizes,
  send_call, sizes_only, span, teammate, three_pages_twice, try_sample_setting, try_sizes, upload,
  usual_best, with_p_and_q,
}

// ## A team's places

test "a team has 100 places for grids, and a grid with nothing to replay needs none"
    with scenarios {
  with_server(() => {
    (ann, cy) = (founder("ann"), founder("cy"))
    bo = teammate("bo", ann)
    traces = ["boot", "build"].map(name => upload(ann, name, three_pages_twice))
    cys_trace = upload(cy, "boot", three_pages_twice)
    set_disk_fault(:slow(1s))
    abandon_grids(bo, traces[0], 99)
    for trace in traces { expect try_sizes(ann, trace, [2]).int_at("replayed") == 1 }

    abandon_grids(bo, traces[0], 1)
    for trace in traces {
      expect_no_place(try_sizes(ann.with_timeout(100ms), trace, [2, 3]))
      expect try_sizes(ann, trace, [2]).int_at("replayed") == 0
    }

    expect try_sizes(cy, cys_trace, [3]).int_at("replayed") == 1
    expect ann.get("/traces").int_at("traces.size") == 2
    for trace in traces {
      expect results_in(ann.get("{trace}/results"))
          .filter(it => it.setting.memory < 100)
          .map(it => it.setting.memory)
        == [2]
    }
  })
}

test "a search takes one place, or none if it has nothing to replay" with scenarios {
  set_time_limit(120s)
  with_p_and_q((ann, p, q) => {
    (bo, cy) = (teammate("bo", ann), founder("cy"))
    long = ["a", "b", "c"].map(name => upload(ann, name, three_pages_twice))
    (bos_trace, cys_trace) = (upload(bo, "boot", one_page), upload(cy, "boot", one_page))
    expect search(ann, [p, q]).status() == 200
    set_disk_fault(:slow(1s))
    abandon_grids(bo, bos_trace, 99)
    expect search_sizes(ann.with_timeout(100ms), long, span(1, 100)).end is :gave_up

    expect_no_place(try_sizes(ann, p, [2]))
    expect_no_place(search_sizes(ann, [p, q], "[2]"))
    expect search_sizes(ann, [p, "missing"], "[2]").status() == 404
    expect search(ann, [p, q]).int_at("replayed") == 0
    expect search(cy, [cys_trace]).int_at("replayed") == 12
    expect_no_place(try_sizes(ann, p, [2]))

    set_disk_fault(:ok)
    expect becomes_true(1m, () => long.all(trace => count_results(ann, trace) == 100))
    expect count_results(ann, p) == 12
  })
}

test "a search that keeps its best has its place until they're saved" with scenarios {
  with_p_and_q((ann, p, q) => {
    expect search(ann, [p]).status() == 200
    set_disk_fault(:slow(1s))
    abandon_grids(ann, upload(ann, "long", one_page), 99)
    expect search_best(ann.with_timeout(100ms), [p, q]).end is :gave_up
    expect_no_place(search_best(ann, [q], sizes_only("[2]")))
    expect search_best(ann, [p]).int_at("replayed") == 0
    expect becomes_true(1m, () => listed_on(ann, q) == usual_best)
    expect search_best(ann, [q], sizes_only("[2]")).int_at("replayed") == 1
  })
}

type GridsEnd = finish | interruption | restart | crash

test "a grid gives up its place however it ends" with scenarios {
  with_server(() => {
    ann = founder("ann")
    bo = admit("bo", ann)
    (boot, build) = (upload(ann, "boot", three_pages_twice), upload(ann, "build", one_page))
    set_disk_fault(:slow(1s))
    abandon_grids(bo.client, boot, 100)
    expect_no_place(try_sizes(ann, build, [2]))

    match each(GridsEnd.all) {
      :finish => set_disk_fault(:ok)
      :interruption => interrupt(bo, boot, each(Interruption.all))
      :restart => send_sigterm()
      :crash => kill()
    }

    if not scenarios.program_is_running() {
      set_disk_fault(:ok)  // A scene doesn't wait long enough for a start on the slow disk.
      start([])
    }

    // Every place is free again, and not just one.
    wait(5s)
    set_disk_fault(:slow(1s))
    abandon_grids(ann, build, 99)
    expect try_sizes(ann, build, [2]).int_at("replayed") == 1
  })
}

// ## The places that all teams share

type Backlog = Int where 1 <= it <= 30
type Backlogs = List<(CallKind, Backlog)> where it.size <= 12

// Sends this many calls at once, each with 8 settings of its own. Each has to be answered in full,
// or else refused with nothing kept. The team had nothing open, so they can't all be refused.
fn expect_backlog_to_end_well(caller: Caller, kind: CallKind, count: Int) {
  replies =
    tasks.map_index(count, i => send_call(kind, caller.client, caller.trace, 8 * (i + 1), 8))
  kept = results_in(caller.client.get("{caller.trace}/results?limit=1000"))
  for i, reply in replies {
    expect (reply.status(), kept.count(it => it.setting.memory / 8 == i + 1)) is (200, 8) | (503, 0)
  }

  expect replies.any(reply => reply.status() == 200)
}

// The teams send their calls a second apart.
fn expect_backlogs_to_end_well(backlogs: [(CallKind, Backlog)]) {
  with_server(:few_places(20), () => {
    callers = List.filled_by(backlogs.size, i => new_caller("team-{i}"))
    tasks.each_index(callers.size, i => {
      wait(1s * i)
      (kind, count) = backlogs[i]
      expect_backlog_to_end_well(callers[i], kind, count)
    })
  })
}

test "whatever other teams send, a call is answered or never begun" (backlogs: Backlogs)
    with scenarios {
  set_time_limit(120s)
  expect_backlogs_to_end_well(backlogs)
}

test "each team with nothing open gets its turn on a full server" with scenarios {
  expect_backlogs_to_end_well(List.filled(12, (each(CallKind.all), 30)))
}

test "a full server's 503 comes last, and only for a grid that has replays to do" with scenarios {
  with_p_and_q(:few_places(120), (ann, p, q) => {
    kept = results_in(try_sample_setting(ann, p))
    (cy, di) = (new_caller("cy"), new_caller("di"))
    abandon_grids(cy.client, cy.trace, 100)
    abandon_grids(di.client, di.trace, 20)
    abandon_grids(ann, q, 1)

    refused = try_sizes(ann, p, [2])
    expect refused.status() == 503 and refused.text_at("error") == "busy"
    answered = try_sample_setting(ann, p)
    expect answered.status() == 200 and answered.int_at("replayed") == 0
    expect try_sizes(ann, "/traces/missing", [2]).status() == 404
    expect results_in(ann.get("{p}/results")) == kept
    expect_no_place(try_sizes(cy.client, cy.trace, [2]))
  })
}
