// These tests run the real server on a simulated network, disk and clock.
import json
import sim
import tasks
import server/access_test { Customer }
import server/request_search
import server/scenarios {
  anonymous, checkpoint, power_loss, send_sigterm, set_disk_fault, start, wait,
}
import server/two_worlds
import ./ranking { Measure }
import ./reclaimer { Access, Counts, Reclaimer, Setting }
import ./scenes/helpers {
  admit, amend, ask_to_join, best_in, Caller, CallKind, count_results, expect_no_place,
  expect_stopped, founder, interrupt, Interruption, keep_results, listed_on, new_caller, one_page,
  one_read, results_in, search, search_best, search_sizes, send_call, sign_up, sizes_only, span,
  teammate, three_pages_twice, try_sample_setting, try_settings, try_sizes, upload, with_p_and_q,
  written,
}

// ## Turns at the workers

// Returns how long a call of this many replays took to be answered, if each takes `each_takes`.
fn time_call(kind: CallKind, caller: Caller, count: Int, each_takes: Duration) -> Duration {
  began = Clock.monotonic()
  reply = send_call(kind, caller.client, caller.trace, replays.sizes_taking(each_takes), count)
  expect reply.status() == 200
  Clock.monotonic() - began
}

const long_replay = 1_250ms

test "a search of many short replays waits for only a few of another team's" with scenarios {
  set_time_limit(120s)
  with_server(:slow_workers, () => {
    (ann, cy) = (new_caller("ann"), new_caller("cy"))
    alone = time_call(:keep_best, ann, 1_000, 1ms)
    _ = tasks.all(
      () => time_call(:keep_best, cy, 1_000, long_replay),
      () => for _ in 0..10 {
        wait(100ms)
        expect time_call(:keep_best, ann, 1_000, 1ms) <= alone + long_replay * 5
      },
    )
  })
}

// Each rival is a team that keeps this many calls open, whose replays take this many milliseconds.
type RivalCalls = Int where 1 <= it <= 3
type LongMs = Int where 1_250 <= it <= 2_500
type Rivals = List<(CallKind, RivalCalls, LongMs)> where 1 <= it.size <= 8
type ShortMs = Int where 1 <= it <= 10
type ShortCount = Int where 1 <= it <= 120
type ArrivalMs = Int where 0 <= it <= 10_000

test "a call that's less work than a rival's replay waits for only a few of those" (
  kind: CallKind,
  count: ShortCount,
  each_ms: ShortMs,
  rivals: Rivals,
  arrival_ms: ArrivalMs,
  has_slow_disk: Bool,
) with scenarios {
  set_time_limit(120s)
  with_server(:slow_workers, () => {
    (twin, ann) = (new_caller("twin"), new_caller("ann"))
    callers = List.filled_by(rivals.size, i => new_caller("rival-{i}"))
    if has_slow_disk { set_disk_fault(:slow(20ms)) }
    alone = time_call(kind, twin, count, Duration.from_ms(each_ms))
    for i, (rivals_kind, calls, ms) in rivals {
      for call in 0..calls {
        first = replays.sizes_taking(Duration.from_ms(ms)) + call * 50
        _ = send_call(rivals_kind, callers[i].client, callers[i].trace, first, 50, patience: 10ms)
      }
    }

    wait(Duration.from_ms(arrival_ms))
    longest = Duration.from_ms(rivals.map(((_, _, ms)) => ms).max() else panic("there's a rival"))
    expect time_call(kind, ann, count, Duration.from_ms(each_ms)) <= alone + longest * 5
  })
}

test "a team that's alone gets all four workers" with scenarios {
  with_server(:slow_workers, () => {
    expect 10s <= time_call(each(CallKind.all), new_caller("ann"), 40, 1s) < 11s
  })
}

test "a replay that panics fails only its own call, and costs no worker" with scenarios {
  sim.allow_panics(5)
  with_server(:slow_workers, () => {
    (ann, cy) = (new_caller("ann"), new_caller("cy"))
    _ = tasks.all(
      () => time_call(:grid, cy, 20, 1s),
      () => for _ in 0..5 {
        expect try_sizes(ann.client, ann.trace, [replays.size_that_panics]).status() == 500
      },
    )

    expect time_call(:grid, ann, 40, 1s) < 11s
  })
}

// ## Large searches for the best, one at a time

test "twelve searches that are sent together are answered one by one" with scenarios {
  with_server(:slow_workers, () => {
    ann = new_caller("ann")
    began = Clock.monotonic()
    ends = tasks.map_index(12, i => {
      wait(100ms * i)
      expect send_call(:keep_best, ann.client, ann.trace, 100 * (i + 1), 100).int_at("replayed")
        == 100
      Clock.monotonic() - began
    })

    expect ends[0] < 50s  // It takes 25 s alone.
    expect ends.is_sorted() and count_results(ann.client, ann.trace) == 120
  })
}

type Sender = ann | bo | cy
type Replays = Int where 49 <= it <= 52
type Arrivals = List<(Sender, CallKind, Replays)> where it.size <= 5

test "a team's large searches for the best run oldest first, and nothing else waits for them" (
  arrivals: Arrivals,
) with scenarios {
  set_time_limit(120s)

  // The first takes longer than all the rest, and at least the last has to wait for it.
  var calls: List<(Sender, CallKind, Int)> = [(:ann, :keep_best, 300)]
  for (sender, kind, count) in arrivals { calls.push((sender, kind, count)) }
  calls.push((:bo, :keep_best, 51))
  with_server(:slow_workers, () => {
    (ann, cy) = (new_caller("ann"), new_caller("cy"))
    bo = Caller { ..ann, client: teammate("bo", ann.client) }
    ends = tasks.map_index(calls.size, i => {
      (sender, kind, count) = calls[i]
      caller = match sender {
        :ann => ann
        :bo => bo
        :cy => cy
      }

      wait(100ms * i)
      expect send_call(kind, caller.client, caller.trace, 1 + 1_000 * i, count).status() == 200
      Clock.monotonic()
    })

    var last_in_line = Map<Bool, MonotonicTime>()  // by whether it's Cy's team
    for i, (sender, kind, count) in calls {
      is_in_line = kind is :keep_best and count > 50
      if not is_in_line or sender is :cy { expect ends[i] < ends[0] }
      if not is_in_line { continue }

      // Its replays can't have begun before the one ahead ended.
      if last_in_line.get(sender is :cy) is some(ahead) { expect ends[i] - ahead >= 1s * count / 4 }
      last_in_line[sender is :cy] = ends[i]
    }
  })
}

test "small searches, grids and other teams don't wait for three large searches" with scenarios {
  with_p_and_q(:slow_workers, (ann, p, q) => {
    (bo, cy) = (teammate("bo", ann), new_caller("cy"))
    for first in [1_000, 2_000, 3_000] {
      _ = send_call(:keep_best, ann, q, first, 1_000, patience: 100ms)
    }

    expect try_sample_setting(bo, p).status() == 200
    expect send_call(:keep_best, bo, p, 100, 50).status() == 200
    expect send_call(:keep_all, bo, p, 200, 100).status() == 200
    expect send_call(:keep_best, cy.client, cy.trace, 200, 100).status() == 200
    expect count_results(ann, q) == 0
  })
}

test "a search waits if its traces together are missing more than 50 results" with scenarios {
  with_p_and_q(:slow_workers, (ann, p, q) => {
    expect try_sizes(ann, p, [1, 2]).status() == 200
    expect send_call(:keep_best, ann, q, 1_000, 1_000, patience: 1s).end is :gave_up
    expect search_best(ann, [p, q], sizes_only(span(2, 27))).end is :gave_up
    expect search_best(ann, [p, q], sizes_only(span(1, 26))).int_at("replayed") == 50
  })
}

test "a search in line can be stopped like any other, and then the next begins" with scenarios {
  with_p_and_q(:slow_workers, (ann, p, q) => {
    bo = admit("bo", ann)
    how = each(Interruption.all)

    // Bo's is running if it's first in line, and otherwise waits behind one that takes 25 s.
    is_first = each(true, false)
    if not is_first {
      _ = send_call(:keep_best, ann, q, 1_000, 100, patience: 100ms)
    }

    (stopped, next, _) = tasks.all(
      () => send_call(:keep_best, bo.client, p, 1, 1_000, patience: 7s),
      () => {
        wait(100ms)
        send_call(:keep_best, ann, q, 1, 100, patience: if is_first { 33s } else { 52s })
      },
      () => {
        wait(4_500ms)
        interrupt(bo, p, how)
      },
    )

    expect_stopped(stopped, how)
    expect next.int_at("replayed") == 100
    expect count_results(ann, q) == if is_first { 10 } else { 20 }
    if how is not :deleted { expect count_results(ann, p) == 0 }
  })
}

test "a search in line holds a place, and its two hours count from its arrival" with scenarios {
  set_time_limit(120s)
  with_p_and_q(:slow_workers, (ann, p, q) => {
    // Each takes 78 minutes, so the second begins in time, but can't finish.
    first = replays.sizes_taking(6m)
    _ = send_call(:keep_best, ann, p, first, 52, patience: 1s)
    (second, _) = tasks.all(
      () => send_call(:keep_best, ann, q, first, 52, patience: 121m),
      () => {
        wait(1s)
        bo = admit("bo", ann)
        tasks.each_index(98, _ => { _ = send_call(:keep_best, bo.client, q, 1, 51, patience: 1s) })
        expect_no_place(try_sizes(ann, p, [2]))
        expect ann.delete(bo.membership).status() == 204
      },
    )

    expect second.status() >= 500
    expect count_results(ann, p) == 10 and count_results(ann, q) == 0
  })
}

// ## Stalled requests

test "a team has one share of the workers, however many members it has" with scenarios {
  with_server(:slow_workers, () => {
    (ann, cy) = (new_caller("ann"), new_caller("cy"))
    for i in 1..=7 {
      member = teammate("member-{i}", ann.client)
      _ = send_call(:grid, member, ann.trace, 100 * i, 100, patience: 10ms)
    }

    // Cy gets two of the four.
    expect 20s <= time_call(:grid, cy, 40, 1s) < 22s
  })
}

// ## The server against a plain model
// The model keeps no results. It holds the trace's current contents, and replays them every time.

type Page = Int where 0 <= it <= 9
type Lines = List<(Page, Bool)> where 1 <= it.size <= 40

// An amendment names a version that's this far from the current one. With no lines of its own, it
// sends the current ones.
type Offset = Int where -1 <= it <= 1
type Action = amend(Lines?, Offset) | ask(Bool) | crash
type Actions = List<Action> where it.size <= 10

// These differ from one another in a single field, so a result that's filed wrongly shows.
fn near_settings() -> List<Setting> {
  base = Setting { memory: 5, min: 0, low: 2, high: 3 }
  [
    base,
    Setting { ..base, memory: 4 },
    Setting { ..base, min: 2 },
    Setting { ..base, low: 0 },
    Setting { ..base, high: 5 },
  ]
}

fn trace_text(lines: [(Page, Bool)]) -> Text {
  lines.map(((page, is_write)) => if is_write { "w {page}" } else { "r {page}" }).join("\n")
}

fn fresh_counts(lines: [(Page, Bool)], setting: Setting) -> Text {
  var model = Reclaimer(setting)
  for (page, is_write) in lines { model.replay(Access { page: u64(page), is_write }) }
  json.encode(model.counts)
}

test "what's served is always a fresh replay of the current version" (actions: Actions)
    with scenarios {
  with_server(() => {
    var lines: List<(Page, Bool)> = List.filled_by(30, i => (i * i % 10, i % 3 == 0))
    var version = 1, asked = Set<Setting>()
    ann = founder("ann")
    trace = upload(ann, "boot", trace_text(lines))
    for action in actions {
      match action {
        :amend(drawn, offset) => {
          new_lines: List<(Page, Bool)> = drawn else copy lines
          replaces = version + offset
          reply = amend(ann, trace, replaces, trace_text(new_lines))
          if replaces < 1 {
            expect reply.status() == 400
          } else if new_lines == lines {
            expect reply.int_at("version") == version
          } else if replaces == version {
            version += 1
            asked = Set()
            lines = new_lines
            expect reply.int_at("version") == version
          } else {
            expect reply.status() == 409 and reply.text_at("error") == "amended"
          }

          expect ann.get("{trace}/file").body == trace_text(lines)
        }
        :ask(wants_all) => {
          settings = near_settings().first_items(if wants_all { 5 } else { 2 }).map(it => it)
          reply = ann.post("{trace}/replays", json.object().put("settings", settings).finish())
          expect reply.int_at("replayed") == settings.count(setting => not asked.has(setting))
          for i, setting in settings {
            expect reply.json_at("results.{i}.counts") == fresh_counts(lines, setting)
            asked.add(setting)
          }
        }
        :crash => {
          power_loss()
          start([])
        }
      }

      listed = ann.get("{trace}/results")
      expect listed.int_at("version") == version and listed.int_at("results.size") == asked.size
      for i, setting in asked.keys().sorted() {
        expect listed.json_at("results.{i}.counts") == fresh_counts(lines, setting)
      }
    }
  })
}

type FewTraces = List<Lines> where 1 <= it.size <= 3
type Sizes = List<Page> where 1 <= it.size <= 3
type CountName = faults | refaults | stalls | sweeps
type Percent = Int where 0 <= it <= 100
type Top = Int where 1 <= it <= 12

fn count_in(counts: Str, name: Str) -> Int { json.parse(counts).at(name).int() }

// Each candidate that's within the limits, as the numbers that it ranks by and its counts.
fn plain_search(
  traces: FewTraces,
  candidates: [Setting],
  limits: Map<Text, Int>,
  minimize: [Text],
) -> List<(List<Int>, Text)> {
  var qualified = List<(List<Int>, Text)>()
  for setting in candidates {
    counts = traces.map(lines => fresh_counts(lines, setting))
    is_over = counts.any(one => {
      limits.any(
        (name, limit) => count_in(one, name) * 1_000_000 > limit * count_in(one, "accesses")
      )
    })

    var rank = minimize.map(name => {
      if name == "memory" { Int(setting.memory) } else { counts.sum(one => count_in(one, name)) }
    })

    rank.extend([setting.memory, setting.min, setting.low, setting.high])
    if not is_over { qualified.push((rank, "[{counts.join(",")}]")) }
  }

  qualified.sorted()
}

test "a search gives what replaying every candidate and sorting would" (
  traces: FewTraces,
  memories: Sizes,
  percents: List<(CountName, Percent)>,
  measures: (Measure, List<Measure>),
  top: Top,
  already_kept: List<(Page, Page)>,
) with scenarios {
  var candidates = List<Setting>()
  for memory in Set.of(memories) {
    for (min, low, high) in [(0, 1, 1), (0, 1, 3), (0, 2, 3), (1, 1, 1), (1, 1, 3), (1, 2, 3)] {
      if high <= memory { candidates.push(Setting { memory, min, low, high }) }
    }
  }

  limits =
    Map.of(percents.first_items(2), ((count, percent)) => (Text(count.name), percent * 10_000))
  minimize = Set.of([measures.0] + measures.1).keys().map(measure => Text(measure.name))
  keeps_all = each(true, false)
  with_server(() => {
    ann = founder("ann")
    uploaded = List.filled_by(traces.size, i => upload(ann, "{i}", trace_text(traces[i])))
    var kept = List.filled(traces.size, Set<Text>())
    for (on, which) in already_kept.first_items(4) {
      setting = candidates.get(which) else continue
      expect try_settings(ann, uploaded[on % traces.size], [setting]).status() == 200
      kept[on % traces.size].add(written(setting))
    }

    reply = search(ann, uploaded, [
      ("memory", json.encode(memories)),
      ("budget", json.encode(limits)),
      ("minimize", json.encode(minimize)),
      ("top", "{top}"),
      ("keep", if keeps_all { `"all"` } else { `"best"` }),
    ])

    if candidates.is_empty() {
      expect reply.text_at("error") == "no_candidates"
      return
    }

    expected = plain_search(traces, candidates, limits, minimize)
    best =
      expected.first_items(top).map(((rank, _)) => rank.last_items(4).map(n => "{n}").join(","))
    expect reply.int_at("candidates") == candidates.size
    expect reply.int_at("qualified") == expected.size
    expect reply.int_at("replayed") == kept.sum(had => candidates.size - had.size)
    expect best_in(reply) == best
    for i, (_, counts) in expected.first_items(top) {
      expect reply.json_at("best.{i}.counts") == counts
    }

    for i, trace in uploaded {
      kept[i].extend(if keeps_all { candidates.map(written) } else { best })
      expect Set.of(listed_on(ann, trace)) == kept[i]
    }
  })
}

// ## An upgrade

// A result for pages 1 to 1,000 in order, each read eight times in a row, at memory 100 and min 10.
fn scan_result(low: Size, high: Size, stalls: Int, sweeps: Int) -> Kept {
  counts = json.object()
    .put("accesses", 8_000)
    .put("faults", 1_000)
    .put("refaults", 0)
    .put("stalls", stalls)
    .put("sweeps", sweeps)
    .put("peak_resident", 90)
    .finish()
  Kept { setting: Setting { memory: 100, min: 10, low, high }, counts: json.decode<Counts>(counts) }
}

test "an upgrade forgets the results that have changed, once" with scenarios {
  with_server(:earlier_release, () => {
    ann = founder("ann")
    trace = upload(ann, "scan", List.filled_by(8_000, i => "r {i / 8 + 1}").join("\n"))
    unchanged = [scan_result(10, 10, 910, 0), scan_result(11, 50, 1, 13)]
    keep_results(ann, trace, [scan_result(10, 50, 910, 0), unchanged[0], unchanged[1]])
    deploy()
    expect ann.get(trace).int_at("version") == 1
    expect results_in(ann.get("{trace}/results")) == unchanged

    right: List<Kept> = [scan_result(10, 50, 12, 12), unchanged[1], unchanged[0]]
    for replayed in [1, 0] {
      reply = try_settings(ann, trace, right.map(it => it.setting))
      expect reply.int_at("replayed") == replayed and results_in(reply) == right
      power_loss()
      start([])
    }
  })
}

test "a stored trace stays as it is, even if its file would now be refused" with scenarios {
  with_server(:earlier_release, () => {
    ann = founder("ann")
    contents = "r 1 # c\rr 2\rr 3\r"
    trace = upload(ann, "boot", one_read)
    expect ann.put("{trace}/unchecked-file", contents, :text).status() == 204
    (described, kept) = (ann.get(trace).body, results_in(try_sample_setting(ann, trace)))
    deploy()

    expect amend(ann, trace, 2, contents).text_at("error") == "bad_trace"
    expect ann.get(trace).body == described and ann.get("{trace}/file").body == contents
    expect results_in(ann.get("{trace}/results")) == kept
    replayed = try_sizes(ann, trace, [2])
    expect replayed.int_at("replayed") == 1 and replayed.int_at("results.0.counts.accesses") == 1
  })
}

test "a new store has nothing to forget" with scenarios {
  with_server(() => {
    ann = founder("ann")
    trace = upload(ann, "boot", three_pages_twice)
    setting = Setting { memory: 4, min: 1, low: 1, high: 2 }
    expect try_settings(ann, trace, [setting]).int_at("replayed") == 1
    start([])
    expect try_settings(ann, trace, [setting]).int_at("replayed") == 0
  })
}

// A result at every setting for this memory. No trace has its counts, which are all 0.
fn blank_results(memory: Size) -> List<Kept> {
  var results = List<Kept>()
  for min in 0..=memory {
    for low in min..=memory {
      for high in low..=memory {
        setting = Setting { memory, min, low, high }
        results.push(Kept { setting, counts: Reclaimer(setting).counts })
      }
    }
  }

  results
}

test "whatever fails, an upgrade forgets every team's outdated results and nothing else"
    with scenarios {
  set_time_limit(120s)
  with_server(:earlier_release, () => {
    owners = ["ann", "bo"].map(name => {
      client = founder(name)
      trace = upload(client, "boot", one_page)
      expect amend(client, trace, 1, three_pages_twice).int_at("version") == 2
      keep_results(client, trace, blank_results(3))
      (client, trace, client.get(trace).body)
    })

    simulate(() => deploy())
    unchanged = blank_results(3)
      .filter(it => it.setting.min < it.setting.low or it.setting.min == it.setting.high)
    for (client, trace, described) in owners {
      expect results_in(client.get("{trace}/results")) == unchanged
      expect client.get(trace).body == described
      expect client.get("{trace}/file").body == three_pages_twice
    }
  })
}

test "an upgrade makes room under the limits" with scenarios {
  set_time_limit(120s)
  with_server(:earlier_release, () => {
    ann = founder("ann")
    traces = ["boot", "build"].map(name => upload(ann, name, three_pages_twice))
    outdated = List.filled_by(10_000, i => {
      setting = Setting { memory: i + 1, min: 0, low: 0, high: 1 }
      Kept { setting, counts: Reclaimer(setting).counts }
    })

    for trace in traces {
      keep_results(ann, trace, outdated)
      expect try_sizes(ann, trace, [2]).text_at("error") == "too_many_results"
    }

    deploy()
    for trace in traces {
      expect results_in(ann.get("{trace}/results")).is_empty()
      expect try_sizes(ann, trace, [2]).int_at("replayed") == 1
    }
  })
}

test "nothing is served until the upgrade is saved, and later starts need no room" with scenarios {
  with_server(:earlier_release, () => {
    ann = founder("ann")
    trace = upload(ann, "boot", three_pages_twice)
    keep_results(ann, trace, [scan_result(10, 50, 910, 0)])
    send_sigterm()
    since = checkpoint()
    set_disk_fault(:full)
    deploy()
    expect ann.get("{trace}/results").end is :refused and since.exit_codes() == [1]

    for disk in [scenarios.DiskFault.ok, :full] {
      set_disk_fault(disk)
      start([])
      expect results_in(ann.get("{trace}/results")).is_empty()
    }
  })
}

// ## What another team can tell
// Bo's team has the same name and bytes as Ann's, so anything that's shared between them shows.

test "another team can't tell that we've uploaded, replayed, searched or amended a trace"
    with scenarios {
  set_time_limit(5m)
  secret = each("upload", "replay", "search", "search for the best", "amend")
  two_worlds.run(with_server, worlds => {
    (ann, bo, wu) = (founder("ann"), founder("bo"), sign_up("wu"))
    _ = ask_to_join(wu, ann)
    trace = upload(ann, "build", three_pages_twice)
    _ = worlds.secretly(owner: ann, outsiders: [bo, wu, anonymous()], () => match secret {
      "upload" => ann.post("/traces?name=boot", three_pages_twice, :text)
      "replay" => try_sizes(ann, trace, [2])
      "search" => search_sizes(ann, [trace], "[2]")
      "search for the best" => search_best(ann, [trace], sizes_only("[2,3]") + [("top", "1")])
      else => amend(ann, trace, 1, one_page)
    })

    own = upload(bo, "boot", three_pages_twice)
    expect try_sizes(bo, own, [2]).int_at("replayed") == 1
    expect try_sizes(bo, trace, [2]).status() == 404
    expect search_sizes(bo, [own, trace], "[2]").status() == 404
    worlds.also_get(["{trace}/results?limit=1", "{own}/results?limit=1"])
  })
}

// ## Every route
// These tests find each route by themselves. If one can't make a request work, send it one here.

fn set_up_team(name: Str) -> Customer {
  first = founder(name)
  spare = admit("{name}-spare", first)
  trace = upload(first, "{name}-boot", "# {name}\nr 1\nw 2\nr 3\nr 1\n")
  expect amend(first, trace, 1, "# {name}\nr 1\nw 2\n").status() == 200
  expect try_sizes(first, trace, [2]).status() == 200
  expect search_sizes(first, [trace], "[2,3]").status() == 200
  Customer {
    people: [first, sign_up("{name}-teamless")],
    leavers: [(spare.client, first.new_request("DELETE", spare.membership, ""))],
  }
}

test "each route keeps teams apart" with scenarios {
  set_time_limit(5m)

  // Anyone who has a team's id may ask to join, which gives them nothing until they're admitted.
  access_test.run(with_server, set_up_team, [
    :shared_input("POST /teams/:id/requests", "id"),
    :outlives_removal("POST /teams/:id/requests"),
  ])
}

test "no sequence of requests breaks a rule" (seed: request_search.Seed) with scenarios {
  request_search.run(with_server, seed, set_up_team)
}
