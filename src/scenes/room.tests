// Scenes of the limits on how many results a trace and a team may have.
import tasks
import server/scenarios { Reply, TestClient, set_disk_fault, wait }
import ../main { Kept }
import ../reclaimer { Reclaimer }
import ./helpers {
  amend, count_results, keep_results, listed_on, one_read, search, search_best, search_sizes,
  sizes_only, span, three_reads, try_sizes, upload, with_memory, with_p_and_q,
}

// Gives a trace this many results, at memory sizes that the searches here don't try. It needs a
// `:fillable` server, and is much quicker than replaying them.
fn fill(client: TestClient, trace: Str, count: Int) {
  keep_results(client, trace, List.filled_by(count, i => {
    setting = with_memory(1_000 + i)
    Kept { setting, counts: Reclaimer(setting).counts }
  }))
}

fn expect_no_room(reply: Reply) {
  expect reply.status() == 409 and reply.text_at("error") == "too_many_results"
}

test "a search's results have to fit in each of its traces" with scenarios {
  set_time_limit(120s)
  with_p_and_q(:fillable, (ann, full, empty) => {
    fill(ann, full, 9_995)
    expect_no_room(search(ann, [full, empty]))
    expect_no_room(search(ann, [empty, full]))
    expect_no_room(search_sizes(ann, [empty, full], span(1, 6)))
    expect search(ann, [full, "missing"]).status() == 404
    expect ann.get("{full}/results").int_at("results.0.setting.memory") == 1_000
    expect count_results(ann, empty) == 0

    // Results that are kept already need no more room.
    expect search_sizes(ann, [empty, full], span(1, 5)).int_at("replayed") == 10
    expect search_sizes(ann, [empty, full], "[1,2,1000]").int_at("replayed") == 1
  })
}

test "a search's results have to fit in its team all together" with scenarios {
  set_time_limit(5m)
  with_p_and_q(:fillable, (ann, p, q) => {
    for i in 0..10 { fill(ann, upload(ann, "full-{i}", one_read), 9_998) }
    expect_no_room(search(ann, [p, q]))
    expect count_results(ann, p) == 0 and count_results(ann, q) == 0
    expect search_sizes(ann, [p, q], span(1, 10)).int_at("replayed") == 20

    // That took the last of the room, which these amendments free again.
    for trace in [p, q] { expect amend(ann, trace, 1, three_reads).status() == 200 }
    expect_no_room(search_best(ann, [p, q], [("top", "11")]))
    expect search_best(ann, [p, q], [("top", "10")]).int_at("replayed") == 24
  })
}

test "a search needs room on each trace for its best, or for what's missing if that's less"
    with scenarios {
  set_time_limit(120s)
  with_p_and_q(:fillable, (ann, p, q) => {
    fill(ann, p, 9_995)
    expect_no_room(search_best(ann, [p, q], [("top", "6")]))
    expect_no_room(search_best(ann, [q, p], [("top", "6")]))
    expect_no_room(search(ann, [p, q], [("keep", `"all"`)]))
    expect ann.get("{p}/results").int_at("results.0.setting.memory") == 1_000
    expect count_results(ann, q) == 0

    expect search_best(ann, [p, q], [("top", "5")]).status() == 200
    expect listed_on(ann, p).count(it => not it.ends_with(",0,0,0")) == 5
    expect count_results(ann, q) == 5
    expect_no_room(try_sizes(ann, p, [2]))

    // P is full, but has a result for this candidate.
    expect search_best(ann, [p, q], sizes_only("[1000]")).int_at("replayed") == 1
  })
}

// ## Room that another call takes meanwhile

test "a search stops partway if a grid takes its room" with scenarios {
  set_time_limit(120s)
  with_p_and_q(:fillable, (ann, p, q) => {
    fill(ann, q, 9_950)
    set_disk_fault(:slow(1s))
    (reply, _) = tasks.all(
      () => search_sizes(ann.with_timeout(5m), [p, q], span(1, 50)),
      () => {
        wait(1s)
        expect try_sizes(ann, q, [999]).status() == 200
      },
    )

    // `State.rules` refuses it, as it would a grid.
    expect reply.status() == 409 and reply.text_at("error") == "conflict"
    expect reply.text_at("message") == "There's no room for more results."
    expect count_results(ann, p) == 50
  })
}

test "a search's best are refused if a grid has taken their room" with scenarios {
  set_time_limit(120s)
  with_p_and_q(:fillable, (ann, p, q) => {
    fill(ann, q, 9_997)

    // The search arrives while the grid's result is on its way to the disk.
    set_disk_fault(:slow(1s))
    expect try_sizes(ann.with_timeout(100ms), q, [999]).end is :gave_up
    reply = search_best(ann, [p, q])
    expect reply.status() == 409 and reply.text_at("error") == "conflict"
    expect count_results(ann, p) == 0
    expect listed_on(ann, q).all(it => it.ends_with(",0,0,0"))
  })
}
