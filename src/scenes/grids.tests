// Scenes of trying a grid, and listing its results.
import tasks
import server/scenarios { Reply, power_loss, start }
import ../main { with_server }
import ./helpers {
  count_results, founder, results_in, teammate, three_pages_twice, try_sizes, upload, with_p_and_q,
}

test "a replay reports its counts" with scenarios {
  with_server(() => {
    ann = founder("ann")
    trace = upload(ann, "boot", "r 1\nr 2\nr 3\nr 4\nr 5\nr 6\nr 1\n")
    reply = ann.post("{trace}/replays", `{"settings":[{"memory":5,"min":1,"low":2,"high":4}]}`)
    expect reply.json_at("results.0.setting") == `{"memory":5,"min":1,"low":2,"high":4}`
    expect reply.json_at("results.0.counts")
      == `{"accesses":7,"faults":7,"refaults":1,"stalls":1,"sweeps":1,"peak_resident":4}`
  })
}

test "each result is worked out once, and kept for the team through a power failure"
    with scenarios {
  with_server(() => {
    ann = founder("ann")
    bo = teammate("bo", ann)
    trace = upload(ann, "boot", three_pages_twice)
    first = try_sizes(ann, trace, [3, 2, 3])
    expect first.int_at("replayed") == 2
    expect [0, 1, 2].map(i => first.int_at("results.{i}.counts.faults")) == [3, 6, 3]
    power_loss()
    start([])

    second = try_sizes(bo, trace, [2, 10])
    expect second.int_at("replayed") == 1
    expect second.json_at("results.0") == first.json_at("results.1")

    page = bo.get("{trace}/results?limit=2")
    expect [0, 1].map(i => page.int_at("results.{i}.setting.memory")) == [2, 3]
    last_page = bo.get("{trace}/results?from={page.text_at("next")}")
    expect last_page.int_at("results.size") == 1 and last_page.json_at("next") == "null"

    expect ann.delete(trace).status() == 204
    expect bo.get("{trace}/results").status() == 404 and try_sizes(bo, trace, [2]).status() == 404
  })
}

fn sizes_in(page: Reply) -> List<Int> { results_in(page).map(it => Int(it.setting.memory)) }

test "a grid has at most 1,000 settings, and a page 100 results unless it asks for more"
    with scenarios {
  with_p_and_q((ann, p, _) => {
    sizes = List.filled_by(1_001, i => i + 1)
    expect try_sizes(ann, p, sizes).status() == 400 and count_results(ann, p) == 0
    expect try_sizes(ann, p, sizes[..101]).int_at("replayed") == 101

    first = ann.get("{p}/results")
    expect sizes_in(first) == sizes[..100]
    last = ann.get("{p}/results?from={first.text_at("next")}")
    expect sizes_in(last) == [101] and last.json_at("next") == "null"
    whole = ann.get("{p}/results?limit=101")
    expect sizes_in(whole) == sizes[..101] and whole.json_at("next") == "null"
    for limit in [0, 1_001] { expect ann.get("{p}/results?limit={limit}").status() == 400 }
  })
}

test "one bad setting refuses the whole grid" with scenarios {
  with_server(() => {
    ann = founder("ann")
    trace = upload(ann, "boot", three_pages_twice)
    good = `{"memory":4,"min":4,"low":4,"high":4}`
    for bad in [
      `{"memory":4,"min":2,"low":1,"high":3}`,
      `{"memory":4,"min":1,"low":3,"high":2}`,
      `{"memory":4,"min":1,"low":2,"high":5}`,
      `{"memory":0,"min":0,"low":0,"high":0}`,
      `{"memory":4,"min":-1,"low":2,"high":3}`,
      `{"memory":4}`,
    ] {
      expect ann.post("{trace}/replays", "\{\"settings\":[{good},{bad}]}").status() == 400
    }

    expect try_sizes(ann, trace, []).status() == 400
    expect ann.get("{trace}/results").int_at("results.size") == 0
  })
}

test "whatever fails, an acknowledged result is kept and a retry finishes the grid" with scenarios {
  with_server(() => {
    ann = founder("ann")
    trace = upload(ann, "boot", three_pages_twice)
    first = simulate(() => try_sizes(ann, trace, [2, 3]))
    retry = try_sizes(ann, trace, [2, 3])
    if first.end is :status(200) { expect retry.int_at("replayed") == 0 }
    expect [0, 1].map(i => retry.int_at("results.{i}.counts.faults")) == [6, 3]
  })
}

test "teammates who try overlapping grids at once all get the right counts" with scenarios {
  with_server(() => {
    ann = founder("ann")
    clients = [ann, teammate("bo", ann), teammate("cy", ann)]
    trace = upload(ann, "boot", three_pages_twice)
    replies = simulate(only: [], () => {
      tasks.map_index(3, i => try_sizes(clients[i], trace, [i + 1, i + 2, i + 3]))
    })

    peaks =
      replies.map(reply => [0, 1, 2].map(i => reply.int_at("results.{i}.counts.peak_resident")))
    expect peaks == [[1, 2, 3], [2, 3, 3], [3, 3, 3]]
    expect ann.get("{trace}/results").int_at("results.size") == 5
  })
}
