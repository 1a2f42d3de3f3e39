// Scenes of what stops an open grid or search, and what doesn't.
import tasks
import server/scenarios {
  becomes_true, checkpoint, kill, send_sigterm, set_disk_fault, start, wait,
}
import ../main { with_server }
import ./helpers {
  abandon_grids, admit, amend, best_in, CallKind, count_results, expect_no_place, expect_stopped,
  founder, interrupt, Interruption, listed_on, log_in, long_search, one_page, overtakings,
  results_in, search, search_best, search_sizes, send_call, sizes_only, span, three_pages_twice,
  trace_p, trace_q, try_sizes, upload, with_p_and_q,
}

// ## What stops a call

test "a grid stops when its trace is amended or deleted, or its caller is removed" with scenarios {
  with_server(() => {
    ann = founder("ann")
    bo = admit("bo", ann)
    trace = upload(ann, "boot", three_pages_twice)
    how = each(overtakings)
    set_disk_fault(:slow(1s))
    (reply, _) = tasks.all(
      () => try_sizes(bo.client, trace, List.filled_by(100, i => i + 1)),
      () => {
        wait(3s)
        interrupt(bo, trace, how)
      },
    )

    expect_stopped(reply, how)
    listed = ann.get("{trace}/results")
    match how {
      :amended => expect listed.int_at("results.size") == 0
      :deleted => expect listed.status() == 404
      else => expect listed.int_at("results.size") < 100
    }
  })
}

test "a grid that's overtaken ends without waiting for a worker" with scenarios {
  with_server(:no_workers, () => {
    ann = founder("ann")
    bo = admit("bo", ann)
    (boot, build) = (upload(ann, "boot", three_pages_twice), upload(ann, "build", one_page))
    how = each(overtakings)
    abandon_grids(bo.client, boot, 99)
    (reply, _) = tasks.all(
      () => try_sizes(bo.client, boot, [2]),
      () => {
        // None of these overtakes a grid.
        wait(1s)
        expect ann.put(bo.membership, "").status() == 204
        expect amend(ann, boot, 1, three_pages_twice).status() == 200
        expect amend(ann, boot, 2, one_page).status() == 409
        expect amend(ann, build, 1, three_pages_twice).status() == 200
        expect_no_place(try_sizes(ann, build, [2]))

        interrupt(bo, boot, how)
        expect try_sizes(ann.with_timeout(1s), build, [2]).end is :gave_up  // It got a place.
      },
    )

    expect_stopped(reply, how)
  })
}

test "a search stops when a trace whose replays are done is amended or deleted" with scenarios {
  with_p_and_q((ann, p, q) => {
    bo = admit("bo", ann)
    how = each(Interruption.amended, :deleted)
    expect search_sizes(ann, [p], span(1, 200)).status() == 200
    set_disk_fault(:slow(1s))
    (reply, kept_before) = tasks.all(
      () => search_sizes(bo.client, [p, q], span(1, 200)),
      () => {
        wait(5s)
        kept = results_in(ann.get("{q}/results"))
        expect not kept.is_empty()
        interrupt(bo, p, how)
        kept
      },
    )

    expect_stopped(reply, how)
    wait(5m)
    kept_after = results_in(ann.get("{q}/results"))
    expect kept_before.all(kept => kept_after.has(kept)) and kept_after.size < 50
    if how is :amended { expect count_results(ann, p) == 0 }
  })
}

test "a search that's overtaken ends without waiting for a worker" with scenarios {
  with_server(:no_workers, () => {
    ann = founder("ann")
    bo = admit("bo", ann)
    traces = ["a", "b", "c"].map(name => upload(ann, name, trace_p))
    (changed, how) = (traces[each(0..3)], each(overtakings))
    (reply, _) = tasks.all(
      () => search(bo.client.with_timeout(2s), traces),
      () => {
        wait(1s)
        interrupt(bo, changed, how)
      },
    )

    expect_stopped(reply, how)
  })
}

test "a search that's stopped before its replays are done keeps nothing" with scenarios {
  with_p_and_q(:slow_workers, (ann, p, q) => {
    bo = admit("bo", ann)
    how = each(Interruption.all)
    changed = if how is :amended { each(p, q) } else { p }

    // By then P's replays are done, and the reply can't wait for the rest of Q's.
    (reply, _) = tasks.all(
      () => long_search(bo.client.with_timeout(14s), [p, q]),
      () => {
        wait(12s)
        expect count_results(ann, p) == 0
        interrupt(bo, changed, how)
      },
    )

    expect_stopped(reply, how)
    wait(1m)
    if how is not :deleted { expect count_results(ann, p) == 0 }
    expect count_results(ann, q) == 0
  })
}

test "after a restart, a search that keeps its best starts its replays over" with scenarios {
  with_p_and_q(:slow_workers, (ann, p, q) => {
    expect search_best(ann.with_timeout(110s), [p, q], sizes_only(span(1, 400))).end is :gave_up
    if each(true, false) {
      kill()
    } else {
      since = checkpoint()
      send_sigterm()
      expect since.exit_codes() == [1]  // A shutdown that has to cancel a write is a failure.
    }

    start([])
    expect count_results(ann, p) == 0 and count_results(ann, q) == 0
    expect long_search(ann, [p, q]).int_at("replayed") == 80
  })
}

test "a search gets two hours" with scenarios {
  with_server(:no_workers, () => {
    ann = founder("ann")
    traces = [upload(ann, "P", trace_p), upload(ann, "Q", trace_q)]
    expect search(ann.with_timeout(119m), traces).end is :gave_up
    expect search(ann.with_timeout(121m), traces).status() >= 500
  })
}

// ## Hanging up

test "a grid is carried through after its client hangs up" with scenarios {
  with_server(() => {
    ann = founder("ann")
    trace = upload(ann, "boot", three_pages_twice)
    set_disk_fault(:slow(1s))
    expect try_sizes(ann.with_timeout(1s), trace, List.filled_by(20, i => i + 1)).end is :gave_up
    expect becomes_true(1m, () => ann.get("{trace}/results").int_at("results.size") == 20)
  })
}

test "a search's best are kept after its client hangs up" with scenarios {
  with_p_and_q(:slow_workers, (ann, p, q) => {
    expect long_search(ann.with_timeout(1s), [p, q]).end is :gave_up
    wait(1m)
    kept = listed_on(ann, p)
    expect kept.size == 10 and listed_on(ann, q) == kept
    again = long_search(ann, [p, q])
    expect again.int_at("replayed") == 60 and best_in(again).sorted() == kept.sorted()
  })
}

// ## Logging in again

test "a search outlasts a script that logs in each time that it polls" with scenarios {
  with_p_and_q(:slow_workers, (ann, p, _) => {
    (keep, kept) = each((`"best"`, 10), (`"all"`, 200))
    changes = sizes_only(span(1, 200)) + [("top", ""), ("keep", Text(keep))]
    (reply, _) = tasks.all(
      () => search(ann, [p], changes),
      () => for _ in 0..100 {
        wait(200ms)
        expect log_in("ann").get("{p}/results").status() == 200
      },
    )

    expect reply.status() == 200 and count_results(ann, p) == kept
  })
}

// Ann has some earlier sessions, which she uses while the call is open, and then logs in again.
fn expect_call_to_outlast_logins(kind: CallKind, earlier: Int, later: Int) {
  with_p_and_q(:slow_workers, (_, p, _) => {
    others = List.filled_by(earlier, _ => log_in("ann"))
    own = log_in("ann")
    count = 300 + later / 15  // Logins take time too, and the call has to be open until the last.
    (reply, _) = tasks.all(
      () => send_call(kind, own, p, 1, count),
      () => {
        wait(70s)
        for other in others { expect other.get(p).status() == 200 }
        for _ in 0..later { _ = log_in("ann") }
        expect count_results(log_in("ann"), p) < if kind is :keep_best { 1 } else { count }
      },
    )

    expect reply.status() == 200 and own.get(p).status() == 200
  })
}

type Logins = Int where 0 <= it <= 60

test "a call outlasts whatever its account's other sessions do" (
  kind: CallKind,
  earlier: Logins,
  later: Logins,
) with scenarios {
  set_time_limit(120s)
  expect_call_to_outlast_logins(kind, earlier, later)
}

test "a call outlasts 10,000 logins" with scenarios {
  set_time_limit(10m)
  expect_call_to_outlast_logins(:keep_best, 50, 10_000)
}
