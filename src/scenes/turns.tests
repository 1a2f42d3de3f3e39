// Scenes of whose replays the workers run next.
import sim
import tasks
import server/scenarios { set_disk_fault, wait }
import ../main { with_server }
import ../replays
import ./helpers {
  admit, Caller, CallKind, count_results, expect_no_place, expect_stopped, interrupt, Interruption,
  new_caller, search_best, send_call, sizes_only, span, teammate, try_sample_setting, try_sizes,
  with_p_and_q,
}

// ## Sharing the workers

// Returns how long a call of this many replays took to be answered, if each takes `each_takes`.
fn time_call(kind: CallKind, caller: Caller, count: Int, each_takes: Duration) -> Duration {
  began = Clock.monotonic()
  reply = send_call(kind, caller.client, caller.trace, replays.sizes_taking(each_takes), count)
  expect reply.status() == 200
  Clock.monotonic() - began
}

test "a team that's alone gets all four workers" with scenarios {
  with_server(:slow_workers, () => {
    expect 10s <= time_call(each(CallKind.all), new_caller("ann"), 40, 1s) < 11s
  })
}

test "a team has one share of the workers, however many members it has" with scenarios {
  with_server(:slow_workers, () => {
    (ann, cy) = (new_caller("ann"), new_caller("cy"))
    for i in 1..=7 {
      member = teammate("member-{i}", ann.client)
      _ = send_call(:grid, member, ann.trace, 100 * i, 100, patience: 10ms)
    }

    // Cy gets two of the four.
    expect 20s <= time_call(:grid, cy, 40, 1s) < 22s
  })
}

test "a replay that panics fails only its own call, and costs no worker" with scenarios {
  sim.allow_panics(5)
  with_server(:slow_workers, () => {
    (ann, cy) = (new_caller("ann"), new_caller("cy"))
    _ = tasks.all(
      () => time_call(:grid, cy, 20, 1s),
      () => for _ in 0..5 {
        expect try_sizes(ann.client, ann.trace, [replays.size_that_panics]).status() == 500
      },
    )

    expect time_call(:grid, ann, 40, 1s) < 11s
  })
}

const long_replay = 1_250ms

test "a search of many short replays waits for only a few of another team's" with scenarios {
  set_time_limit(120s)
  with_server(:slow_workers, () => {
    (ann, cy) = (new_caller("ann"), new_caller("cy"))
    alone = time_call(:keep_best, ann, 1_000, 1ms)
    _ = tasks.all(
      () => time_call(:keep_best, cy, 1_000, long_replay),
      () => for _ in 0..10 {
        wait(100ms)
        expect time_call(:keep_best, ann, 1_000, 1ms) <= alone + long_replay * 5
      },
    )
  })
}

// Each rival is a team that keeps this many calls open, whose replays take this many milliseconds.
type RivalCalls = Int where 1 <= it <= 3
type LongMs = Int where 1_250 <= it <= 2_500
type Rivals = List<(CallKind, RivalCalls, LongMs)> where 1 <= it.size <= 8
type ShortMs = Int where 1 <= it <= 10
type ShortCount = Int where 1 <= it <= 120
type ArrivalMs = Int where 0 <= it <= 10_000

test "a call that's less work than a rival's replay waits for only a few of those" (
  kind: CallKind,
  count: ShortCount,
  each_ms: ShortMs,
  rivals: Rivals,
  arrival_ms: ArrivalMs,
  has_slow_disk: Bool,
) with scenarios {
  set_time_limit(120s)
  with_server(:slow_workers, () => {
    (twin, ann) = (new_caller("twin"), new_caller("ann"))
    callers = List.filled_by(rivals.size, i => new_caller("rival-{i}"))
    if has_slow_disk { set_disk_fault(:slow(20ms)) }
    alone = time_call(kind, twin, count, Duration.from_ms(each_ms))
    for i, (rivals_kind, calls, ms) in rivals {
      for call in 0..calls {
        first = replays.sizes_taking(Duration.from_ms(ms)) + call * 50
        _ = send_call(rivals_kind, callers[i].client, callers[i].trace, first, 50, patience: 10ms)
      }
    }

    wait(Duration.from_ms(arrival_ms))
    longest = Duration.from_ms(rivals.map(((_, _, ms)) => ms).max() else panic("there's a rival"))
    expect time_call(kind, ann, count, Duration.from_ms(each_ms)) <= alone + longest * 5
  })
}

// ## Large searches for the best, one at a time

test "twelve searches that are sent together are answered one by one" with scenarios {
  with_server(:slow_workers, () => {
    ann = new_caller("ann")
    began = Clock.monotonic()
    ends = tasks.map_index(12, i => {
      wait(100ms * i)
      expect send_call(:keep_best, ann.client, ann.trace, 100 * (i + 1), 100).int_at("replayed")
        == 100
      Clock.monotonic() - began
    })

    expect ends[0] < 50s  // It takes 25 s alone.
    expect ends.is_sorted() and count_results(ann.client, ann.trace) == 120
  })
}

type Sender = ann | bo | cy
type Replays = Int where 49 <= it <= 52
type Arrivals = List<(Sender, CallKind, Replays)> where it.size <= 5

test "a team's large searches for the best run oldest first, and nothing else waits for them" (
  arrivals: Arrivals,
) with scenarios {
  set_time_limit(120s)

  // The first takes longer than all the rest, and at least the last has to wait for it.
  var calls: List<(Sender, CallKind, Int)> = [(:ann, :keep_best, 300)]
  for (sender, kind, count) in arrivals { calls.push((sender, kind, count)) }
  calls.push((:bo, :keep_best, 51))
  with_server(:slow_workers, () => {
    (ann, cy) = (new_caller("ann"), new_caller("cy"))
    bo = Caller { ..ann, client: teammate("bo", ann.client) }
    ends = tasks.map_index(calls.size, i => {
      (sender, kind, count) = calls[i]
      caller = match sender {
        :ann => ann
        :bo => bo
        :cy => cy
      }

      wait(100ms * i)
      expect send_call(kind, caller.client, caller.trace, 1 + 1_000 * i, count).status() == 200
      Clock.monotonic()
    })

    var last_in_line = Map<Bool, MonotonicTime>()  // by whether it's Cy's team
    for i, (sender, kind, count) in calls {
      is_in_line = kind is :keep_best and count > 50
      if not is_in_line or sender is :cy { expect ends[i] < ends[0] }
      if not is_in_line { continue }

      // Its replays can't have begun before the one ahead ended.
      if last_in_line.get(sender is :cy) is some(ahead) { expect ends[i] - ahead >= 1s * count / 4 }
      last_in_line[sender is :cy] = ends[i]
    }
  })
}

test "small searches, grids and other teams don't wait for three large searches" with scenarios {
  with_p_and_q(:slow_workers, (ann, p, q) => {
    (bo, cy) = (teammate("bo", ann), new_caller("cy"))
    for first in [1_000, 2_000, 3_000] {
      _ = send_call(:keep_best, ann, q, first, 1_000, patience: 100ms)
    }

    expect try_sample_setting(bo, p).status() == 200
    expect send_call(:keep_best, bo, p, 100, 50).status() == 200
    expect send_call(:keep_all, bo, p, 200, 100).status() == 200
    expect send_call(:keep_best, cy.client, cy.trace, 200, 100).status() == 200
    expect count_results(ann, q) == 0
  })
}

test "a search waits if its traces together are missing more than 50 results" with scenarios {
  with_p_and_q(:slow_workers, (ann, p, q) => {
    expect try_sizes(ann, p, [1, 2]).status() == 200
    expect send_call(:keep_best, ann, q, 1_000, 1_000, patience: 1s).end is :gave_up
    expect search_best(ann, [p, q], sizes_only(span(2, 27))).end is :gave_up
    expect search_best(ann, [p, q], sizes_only(span(1, 26))).int_at("replayed") == 50
  })
}

test "a search in line can be stopped like any other, and then the next begins" with scenarios {
  with_p_and_q(:slow_workers, (ann, p, q) => {
    bo = admit("bo", ann)
    how = each(Interruption.all)

    // Bo's is running if it's first in line, and otherwise waits behind one that takes 25 s.
    is_first = each(true, false)
    if not is_first {
      _ = send_call(:keep_best, ann, q, 1_000, 100, patience: 100ms)
    }

    (stopped, next, _) = tasks.all(
      () => send_call(:keep_best, bo.client, p, 1, 1_000, patience: 7s),
      () => {
        wait(100ms)
        send_call(:keep_best, ann, q, 1, 100, patience: if is_first { 33s } else { 52s })
      },
      () => {
        wait(4_500ms)
        interrupt(bo, p, how)
      },
    )

    expect_stopped(stopped, how)
    expect next.int_at("replayed") == 100
    expect count_results(ann, q) == if is_first { 10 } else { 20 }
    if how is not :deleted { expect count_results(ann, p) == 0 }
  })
}

test "a search in line holds a place, and its two hours count from its arrival" with scenarios {
  set_time_limit(120s)
  with_p_and_q(:slow_workers, (ann, p, q) => {
    // Each takes 78 minutes, so the second begins in time, but can't finish.
    first = replays.sizes_taking(6m)
    _ = send_call(:keep_best, ann, p, first, 52, patience: 1s)
    (second, _) = tasks.all(
      () => send_call(:keep_best, ann, q, first, 52, patience: 121m),
      () => {
        wait(1s)
        bo = admit("bo", ann)
        tasks.each_index(98, _ => { _ = send_call(:keep_best, bo.client, q, 1, 51, patience: 1s) })
        expect_no_place(try_sizes(ann, p, [2]))
        expect ann.delete(bo.membership).status() == 204
      },
    )

    expect second.status() >= 500
    expect count_results(ann, p) == 10 and count_results(ann, q) == 0
  })
}
