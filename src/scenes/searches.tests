// Scenes of searching across traces.
import json
import tasks
import server/scenarios { Reply, kill, power_loss, start, wait }
import ../main { with_server }
import ../reclaimer { Setting }
import ./helpers {
  amend, best_in, count_results, founder, id_in, listed_on, long_search, one_page, one_read, search,
  search_best, search_sizes, sizes_only, span, teammate, three_pages_twice, trace_p, try_settings,
  try_sizes, upload, usual_best, with_p_and_q,
}

test "a search ranks its candidates, and shares kept results with grids" with scenarios {
  with_p_and_q((ann, p, q) => {
    expect try_settings(ann, p, [Setting { memory: 5, min: 0, low: 2, high: 3 }]).status() == 200
    reply = search(ann, [p, q])
    expect reply.status() == 200
    expect ["candidates", "qualified", "replayed"].map(name => reply.int_at(name)) == [12, 12, 23]
    expect reply.json_at("traces.0") == "\{\"id\":\"{id_in(p)}\",\"name\":\"P\",\"version\":1}"
    expect reply.json_at("traces.1") == "\{\"id\":\"{id_in(q)}\",\"name\":\"Q\",\"version\":1}"
    expect best_in(reply) == ["5,0,2,3", "5,0,1,3", "4,0,1,3"]
    expect reply.json_at("best.0.totals") == `{"faults":11,"refaults":1,"stalls":0,"sweeps":2}`
    on_p = `{"accesses":7,"faults":7,"refaults":1,"stalls":0,"sweeps":1,"peak_resident":5}`
    on_q = `{"accesses":10,"faults":4,"refaults":0,"stalls":0,"sweeps":1,"peak_resident":4}`
    expect reply.json_at("best.0.counts") == "[{on_p},{on_q}]"

    backward = search(ann, [q, p])
    expect backward.text_at("traces.0.name") == "Q"
    expect backward.json_at("best.0.counts") == "[{on_q},{on_p}]"

    expect count_results(ann, p) == 12 and count_results(ann, q) == 12
    grid = try_settings(ann, q, [Setting { memory: 4, min: 1, low: 1, high: 1 }])
    expect grid.int_at("replayed") == 0
    power_loss()
    start([])
    expect search(ann, [p, q]).body == reply.body.replace(`"replayed":23`, `"replayed":0`)
  })
}

test "a budget holds on each trace, and results are kept whether or not they're within it"
    with scenarios {
  with_p_and_q((ann, p, q) => {
    nothing = search(ann, [p, q], [("budget", `{"stalls":142858,"sweeps":0}`)])
    expect nothing.status() == 200 and nothing.int_at("replayed") == 24
    expect nothing.int_at("qualified") == 0 and nothing.json_at("best") == "[]"

    within = [`{"stalls":142858}`, `{"stalls":142857}`].map(budget => {
      search(ann, [p, q], [("budget", budget), ("minimize", `["memory","sweeps"]`), ("top", "")])
    })

    expect within.map(reply => reply.int_at("qualified")) == [7, 1]
    expect best_in(within[0])
      == ["4,0,1,3", "4,0,2,3", "4,0,1,1", "5,0,1,3", "5,0,1,1", "5,0,2,3", "5,1,2,3"]
    expect best_in(within[1]) == ["5,0,2,3"]

    on_q =
      [`{"stalls":300000}`, `{"stalls":299999}`].map(limit => search(ann, [q], [("budget", limit)]))
    expect on_q.map(reply => reply.int_at("qualified")) == [11, 9]
    expect (within + on_q).all(reply => reply.int_at("replayed") == 0)
    expect search(ann, [p, q], [("budget", "\{}"), ("top", "")]).int_at("best.size") == 10
  })
}

test "after an amendment, a search replays just that trace again" with scenarios {
  with_p_and_q((ann, p, q) => {
    repeater = ann.with_header("idempotency-key", "k")
    expect search(repeater, [p, q]).status() == 200
    expect amend(teammate("bo", ann), p, 1, one_read).status() == 200

    reply = search(repeater, [p, q])
    expect reply.int_at("traces.0.version") == 2 and reply.int_at("traces.1.version") == 1
    expect reply.int_at("replayed") == 12 and best_in(reply) == ["5,0,1,1", "5,0,1,3", "5,1,1,1"]
    for i in 0..3 {
      expect reply.json_at("best.{i}.totals") == `{"faults":5,"refaults":0,"stalls":0,"sweeps":0}`
    }
  })
}

test "a search needs 1 to 1,000 candidates, out of any number of combinations" with scenarios {
  with_p_and_q((ann, _, q) => {
    small = span(1, 1_000)
    wide: List<(Text, Text)> = [("memory", small), ("low", small), ("high", small)]
    one = search(ann, [q], wide + [("min", span(1_000, 1_999))])
    too_many = search(ann, [q], wide + [("min", small)])
    expect one.int_at("candidates") == 1 and best_in(one) == ["1000,1000,1000,1000"]
    expect too_many.status() == 400 and too_many.text_at("error") == "too_many_candidates"
    expect search_sizes(ann, [q], span(0, 999)).int_at("candidates") == 999

    empty = search(ann, [q], [("memory", "[0,4]"), ("min", "[3]"), ("low", "[2]"), ("high", "[4]")])
    expect empty.status() == 400 and empty.text_at("error") == "no_candidates"
  })
}

test "a malformed search gets 400, even if a trace is unknown too" with scenarios {
  with_p_and_q((ann, p, q) => {
    malformed: List<(Text, Text)> = [
      ("traces", json.encode([p, q, p].map(id_in))),
      ("traces", json.encode(List.filled_by(21, i => "{i}"))),
      ("traces", "[]"),
      ("high", `{"from":1,"to":4,"step":0}`),
      ("high", `{"from":5,"to":4,"step":2}`),
      ("high", `{"from":1,"to":4,"step":2,"by":1}`),
      ("high", span(1, 1_001)),
      ("high", ""),
      ("min", "[-1,0]"),
      ("min", "[]"),
      ("min", "[0,{(1 << 56) + 1}]"),
      ("min", "[9]"),
      ("budget", `{"stall":1}`),
      ("budget", `{"memory":1}`),
      ("budget", `{"stalls":-1}`),
      ("budget", `{"stalls":0.5}`),
      ("budget", `{"stalls":1000001}`),
      ("budget", `{"stalls":null}`),
      ("budget", `{"stalls":0,"stalls":9}`),
      ("budget", "null"),
      ("minimize", "[]"),
      ("minimize", `["stalls","stalls"]`),
      ("minimize", `["accesses"]`),
      ("minimize", ""),
      ("top", "0"),
      ("top", "1001"),
      ("top", "null"),
      ("budgets", `{"stalls":1}`),
      ("keep", `"none"`),
      ("keep", `"Best"`),
      ("keep", `""`),
      ("keep", "true"),
      ("keep", "1"),
      ("keep", "null"),
      ("keep", `["best"]`),
      ("keep", `{"best":[]}`),
      ("keep", `{"best":null}`),
    ]

    for (name, value) in malformed {
      for other in [q, "missing"] {
        expect search(ann, [p, other], [(name, value)]).status() == 400
      }
    }

    expect count_results(ann, p) == 0
  })
}

test "a search of another team's trace gets the same 404 as one of no trace" with scenarios {
  with_p_and_q((_, _, q) => {
    cy = founder("cy")
    own = upload(cy, "own", trace_p)
    refused = search(cy, [own, q])
    expect refused.status() == 404 and refused.body == cy.get(q).body
    for made_up in ["missing", "", "x".repeat(100_000)] {
      reply = search(cy, [own, made_up])
      expect reply.status() == 404 and reply.body == refused.body
    }

    expect count_results(cy, own) == 0
  })
}

test "whatever fails, a retry finishes the search" with scenarios {
  with_p_and_q((ann, p, q) => {
    first = simulate(() => search_sizes(ann, [p, q], "[2,4]"))
    retry = search_sizes(ann, [p, q], "[2,4]")
    if first.end is :status(200) {
      expect retry.int_at("replayed") == 0 and retry.json_at("best") == first.json_at("best")
    }

    expect [0, 1].map(i => retry.int_at("best.{i}.totals.faults")) == [11, 17]
  })
}

// Q is amended only once P has been, so P's first version and Q's second are never current
// together.
test "searches that race with amendments each show one moment" with scenarios {
  with_server(() => {
    ann = founder("ann")
    bo = teammate("bo", ann)
    (p, q) = (upload(ann, "P", three_pages_twice), upload(ann, "Q", three_pages_twice))
    if each(false, true) { expect search_sizes(ann, [p, q], "[1,2]").status() == 200 }
    changes = sizes_only("[1,2]") + [("keep", Text(each(`"all"`, `"best"`)))]
    (replies, _) = simulate(
      only: [],
      () => tasks.all(
        () => tasks.map([ann, bo], client => {
          List.filled_by(3, _ => search(client, [p, q], changes))
        }),
        () => for trace in [p, q] { expect amend(bo, trace, 1, one_page).status() == 200 },
      ),
    )

    for reply in replies[0] + replies[1] {
      if reply.status() != 200 {
        expect reply.status() == 409 and reply.text_at("error") == "amended"
        continue
      }

      versions = [0, 1].map(i => reply.int_at("traces.{i}.version"))
      expect versions != [1, 2]
      for rank in 0..2 {
        faults = [0, 1].map(i => reply.int_at("best.{rank}.counts.{i}.faults"))
        expect faults == versions.map(version => if version == 1 { 6 } else { 1 })
      }
    }
  })
}

// ## Keeping only the best

fn numbers_in(reply: Reply) -> List<Int> {
  ["candidates", "qualified", "replayed"].map(name => reply.int_at(name))
}

test "a search can keep only its best, and replays the rest when they're next asked for"
    with scenarios {
  with_p_and_q((ann, p, q) => {
    first = search_best(ann, [p, q])
    expect numbers_in(first) == [12, 12, 24] and best_in(first) == ["5,0,2,3", "5,0,1,3", "4,0,1,3"]
    expect first.json_at("best.0.totals") == `{"faults":11,"refaults":1,"stalls":0,"sweeps":2}`
    for trace in [p, q] { expect listed_on(ann, trace) == usual_best }
    if each(true, false) { kill() } else { power_loss() }
    start([])
    for trace in [p, q] { expect listed_on(ann, trace) == usual_best }

    again = search_best(ann, [p, q])
    expect again.body == first.body.replace(`"replayed":24`, `"replayed":18`)
    for trace in [p, q] { expect listed_on(ann, trace) == usual_best }
    grid = try_settings(ann, p, [Setting { memory: 5, min: 0, low: 2, high: 3 }])
    expect grid.int_at("replayed") == 0

    expect search(ann, [p, q], [("keep", `"all"`)]).body == again.body
    expect count_results(ann, p) == 12 and count_results(ann, q) == 12
    expect search(ann, [p, q]).int_at("replayed") == 0
  })
}

test "a search keeps only those of its best that are within the budget" with scenarios {
  with_p_and_q((ann, p, q) => {
    nothing = search_best(ann, [p, q], [("budget", `{"stalls":142858,"sweeps":0}`)])
    expect numbers_in(nothing) == [12, 0, 24]
    for trace in [p, q] { expect count_results(ann, trace) == 0 }

    expect numbers_in(search_best(ann, [p, q], [("budget", `{"stalls":142857}`)])) == [12, 1, 24]
    for trace in [p, q] { expect listed_on(ann, trace) == ["5,0,2,3"] }
  })
}

test "a search that keeps its best removes no result that was there" with scenarios {
  with_p_and_q((ann, p, q) => {
    (loser, winner) = (
      Setting { memory: 4, min: 1, low: 1, high: 1 },
      Setting { memory: 5, min: 0, low: 2, high: 3 },
    )
    expect try_settings(ann, p, [loser, winner]).status() == 200
    expect search_best(ann, [p, q]).int_at("replayed") == 22
    expect listed_on(ann, p) == ["4,0,1,3", "4,1,1,1", "5,0,1,3", "5,0,2,3"]
    expect listed_on(ann, q) == usual_best

    everything = search(ann, [p, q])
    expect search_best(ann, [p, q]).body == everything.body.replace(`"replayed":17`, `"replayed":0`)
    expect count_results(ann, p) == 12 and count_results(ann, q) == 12
  })
}

test "a search's best reach every trace, even if they take several changes to save" with scenarios {
  set_time_limit(120s)
  with_p_and_q((ann, p, q) => {
    traces: List<Text> = [p, q, upload(ann, "R", one_read)]
    reply = search_best(ann, traces, sizes_only(span(1, 340)) + [("top", "334")])
    expect numbers_in(reply) == [340, 340, 1_020]
    for trace in traces {
      expect listed_on(ann, trace).sorted() == best_in(reply).sorted()
    }
  })
}

test "a search that keeps its best replays only what's missing" with scenarios {
  with_p_and_q(:slow_workers, (ann, p, q) => {
    expect search_sizes(ann, [p, q], span(3, 40)).status() == 200
    expect long_search(ann.with_timeout(3s), [p, q]).int_at("replayed") == 4
  })
}

test "a search ranks and leaves alone the results that a teammate saves meanwhile" with scenarios {
  with_p_and_q(:slow_workers, (ann, p, q) => {
    bo = teammate("bo", ann)

    // The search has replayed these on P by now, and hasn't got to them on Q.
    (reply, _) = tasks.all(
      () => long_search(ann, [p, q]),
      () => {
        wait(4s)
        expect search_sizes(bo, [p, q], "[1,7]").int_at("replayed") == 4
      },
    )

    expect reply.int_at("replayed") == 80
    expect best_in(reply).has("7,0,0,0") and not best_in(reply).has("1,0,0,0")
    for trace in [p, q] {
      expect listed_on(ann, trace).sorted() == (best_in(reply) + ["1,0,0,0"]).sorted()
    }

    everything = search(ann, [p, q], sizes_only(span(1, 40)) + [("top", "")])
    expect everything.json_at("best") == reply.json_at("best")
  })
}

test "teammates who search at once each keep what they chose to" with scenarios {
  with_p_and_q((ann, p, q) => {
    bo = teammate("bo", ann)
    (anns, bos, grid) = simulate(
      only: [],
      () => tasks.all(
        () => search_best(ann, [p, q], sizes_only("[1,2,4]") + [("top", "1")]),
        () => search_best(bo, [q, p], sizes_only("[1,2,6]") + [("top", "1")]),
        () => try_sizes(bo, p, [2, 4]),
      ),
    )

    expect best_in(anns) == ["4,0,0,0"] and best_in(bos) == ["6,0,0,0"] and grid.status() == 200
    expect listed_on(ann, p) == ["2,0,0,0", "4,0,0,0", "6,0,0,0"]
    expect listed_on(ann, q) == ["4,0,0,0", "6,0,0,0"]
  })
}

test "whatever fails, an answered search's best are kept, and its other candidates never are"
    with scenarios {
  with_p_and_q((ann, p, q) => {
    changes = sizes_only("[2,4]") + [("top", "1")]
    first = simulate(() => search_best(ann, [p, q], changes))
    kept = listed_on(ann, p)
    expect listed_on(ann, q) == kept
    expect kept == ["4,0,0,0"] or (kept.is_empty() and first.end is not :status(200))

    retry = search_best(ann, [p, q], changes)
    expect retry.int_at("best.0.totals.faults") == 11
    for trace in [p, q] { expect listed_on(ann, trace) == ["4,0,0,0"] }
  })
}
