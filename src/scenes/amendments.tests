// Scenes of amending a trace.
import tasks
import server/scenarios { Reply, TestClient, count_files_containing, start, wait }
import ../main { with_server }
import ./helpers {
  amend, count_results, founder, one_page, one_read, results_in, teammate, three_pages_twice,
  three_reads, trace_p, trace_q, try_sample_setting, try_sizes, two_reads, upload, with_p_and_q,
}

// ## Forgetting results

// Fails if any of the reply's results came from another version than the one that it names.
fn expect_results_match_version(reply: Reply) {
  for i in 0..reply.int_at("results.size") {
    expect (reply.int_at("results.{i}.counts.faults") == 1) == (reply.int_at("version") == 2)
  }
}

test "an amendment forgets that trace's results, and no other's" with scenarios {
  with_server(() => {
    ann = founder("ann")
    (boot, build) =
      (upload(ann, "boot", three_pages_twice), upload(ann, "build", three_pages_twice))
    repeater = ann.with_header("idempotency-key", "k")
    expect try_sizes(repeater, boot, [2, 3]).int_at("results.0.counts.faults") == 6
    expect try_sizes(ann, build, [2]).status() == 200

    amended = amend(ann, boot, 1, one_page)
    expect amended.int_at("version") == 2 and amended.int_at("accesses") == 2
    expect ann.get("{boot}/file").body == one_page
    expect ann.get("{build}/results").int_at("results.size") == 1
    expect ann.get("{boot}/results").int_at("results.size") == 0
    expect try_sizes(ann, build, [2]).int_at("replayed") == 0

    again = try_sizes(repeater, boot, [2, 3])
    expect again.int_at("version") == 2 and again.int_at("replayed") == 2
    expect_results_match_version(again)
  })
}

test "a file that's bad, or the same as before, amends nothing" with scenarios {
  with_server(() => {
    ann = founder("ann")
    trace = upload(ann, "boot", three_pages_twice)
    expect try_sizes(ann, trace, [2]).status() == 200
    before = ann.get(trace).body
    expect amend(ann, trace, 1, "r 1\noops").text_at("error") == "bad_trace"
    expect amend(ann, trace, 1, three_pages_twice).body == before
    expect ann.get("{trace}/file").body == three_pages_twice
    expect try_sizes(ann, trace, [2]).int_at("replayed") == 0
  })
}

test "a replay that races with an amendment leaves nothing stale behind" with scenarios {
  with_server(() => {
    ann = founder("ann")
    trace = upload(ann, "boot", three_pages_twice)
    expect try_sizes(ann, trace, [1]).status() == 200
    (racer, listed) = simulate(
      only: [],
      () => tasks.all(
        () => try_sizes(ann, trace, [1, 2, 3, 4]),
        () => {
          expect amend(ann, trace, 1, one_page).status() == 200
          ann.get("{trace}/results")
        },
      ),
    )

    if racer.status() == 200 {
      expect_results_match_version(racer)
    } else {
      expect racer.status() == 409 and racer.text_at("error") == "amended"
    }

    for later in [listed, ann.get("{trace}/results"), try_sizes(ann, trace, [1, 2, 3, 4])] {
      expect later.int_at("version") == 2
      expect_results_match_version(later)
    }
  })
}

test "a download that races with an amendment gets one version, whole" with scenarios {
  with_server(() => {
    ann = founder("ann")
    trace = upload(ann, "boot", three_pages_twice)
    (downloads, _) = simulate(
      only: [],
      () => tasks.all(
        () => tasks.map_index(4, _ => ann.get("{trace}/file").body),
        () => amend(ann, trace, 1, one_page),
      ),
    )

    expect downloads.all(body => body == three_pages_twice or body == one_page)
  })
}

test "whatever fails, the file and the results change together" with scenarios {
  with_server(() => {
    ann = founder("ann")
    trace = upload(ann, "boot", three_pages_twice)
    expect try_sizes(ann, trace, [2]).status() == 200
    amendment = simulate(() => amend(ann, trace, 1, one_page))

    listed = ann.get("{trace}/results")
    is_amended = listed.int_at("version") == 2
    if amendment.end is :status(200) { expect is_amended }
    expect listed.int_at("results.size") == if is_amended { 0 } else { 1 }
    expect ann.get("{trace}/file").body == if is_amended { one_page } else { three_pages_twice }
    expect amend(ann, trace, 1, one_page).int_at("version") == 2
  })
}

// ## The version that an amendment names

// Returns a trace of Ann's that she amended to `two_reads`, and Bo then to `three_reads`.
fn trace_at_version_3(ann: TestClient, bo: TestClient) -> Text {
  trace = upload(ann, "boot", one_read)
  expect amend(ann, trace, 1, two_reads).int_at("version") == 2
  expect amend(bo, trace, 2, three_reads).int_at("version") == 3
  trace
}

test "an amendment that's repeated succeeds, and keeps the results since the first" with scenarios {
  with_server(() => {
    ann = founder("ann")
    trace = upload(ann, "boot", one_read)
    first = amend(ann, trace, 1, two_reads)
    expect first.status() == 200 and first.int_at("version") == 2
    replayed = try_sample_setting(ann, trace)
    expect replayed.int_at("results.0.counts.accesses") == 2
    expect replayed.int_at("results.0.counts.faults") == 2

    for replaces in [1, 2, 3] {
      again = amend(ann, trace, replaces, two_reads)
      expect again.status() == 200 and again.body == first.body
    }

    expect results_in(ann.get("{trace}/results")) == results_in(replayed)
  })
}

test "a late retry doesn't undo a teammate's amendment" with scenarios {
  with_server(() => {
    ann = founder("ann")
    bo = teammate("bo", ann)
    trace = trace_at_version_3(ann, bo)
    replayed = try_sample_setting(bo, trace)
    expect replayed.json_at("results.0.counts")
      == `{"accesses":3,"faults":3,"refaults":0,"stalls":0,"sweeps":0,"peak_resident":3}`

    for replaces in [1, 4] {
      refused = amend(ann, trace, replaces, two_reads)
      expect refused.status() == 409 and refused.text_at("error") == "amended"
      expect refused.text_at("message").contains("version 3")
    }

    for restarts in [false, true] {
      if restarts { start([]) }
      expect ann.get("{trace}/file").body == three_reads and ann.get(trace).int_at("version") == 3
      kept = try_sample_setting(ann, trace)
      expect kept.int_at("replayed") == 0 and results_in(kept) == results_in(replayed)
    }
  })
}

test "a refused amendment's file takes up no room" with scenarios {
  with_server(() => {
    ann = founder("ann")
    trace = upload(ann, "boot", "r 1 # the kept file")
    expect amend(ann, trace, 2, "r 2 # the refused file").status() == 409
    wait(1m)
    expect count_files_containing("the kept file") == 1
    expect count_files_containing("the refused file") == 0
  })
}

test "an amendment needs a version, a good file and a trace of its own team's" with scenarios {
  with_server(() => {
    (ann, cy) = (founder("ann"), founder("cy"))
    trace = trace_at_version_3(ann, teammate("bo", ann))
    for query in ["", "?replaces=", "?replaces=0", "?replaces=-1", "?replaces=x", "?replaces=2.5"] {
      for contents in [two_reads, three_reads] {
        expect ann.put("{trace}/file{query}", contents, :text).status() == 400
      }
    }

    for replaces in [1, 3] {
      refused = amend(ann, trace, replaces, "x\n")
      expect refused.status() == 400 and refused.text_at("error") == "bad_trace"
      expect amend(cy, trace, replaces, two_reads).status() == 404
      expect amend(cy, trace, replaces, three_reads).status() == 404
    }

    expect ann.get("{trace}/file").body == three_reads and ann.get(trace).int_at("version") == 3
  })
}

test "the version that an amendment names has to fit in 63 bits" with scenarios {
  with_p_and_q((ann, p, _) => {
    kept = results_in(try_sizes(ann, p, [2, 3]))
    expect ann.put("{p}/file?replaces=9223372036854775808", trace_q, :text).status() == 400
    refused = amend(ann, p, 9_223_372_036_854_775_807, trace_q)
    expect refused.status() == 409 and refused.text_at("error") == "amended"
    expect results_in(ann.get("{p}/results")) == kept
  })
}

test "going back to earlier bytes brings back no version, result or id" with scenarios {
  with_p_and_q((ann, p, _) => {
    expect try_sizes(ann, p, [2, 3]).status() == 200
    expect amend(ann, p, 1, trace_q).status() == 200
    expect amend(ann, p, 2, trace_p).int_at("version") == 3 and count_results(ann, p) == 0

    expect ann.delete(p).status() == 204
    again = upload(ann, "P", trace_p)
    expect again != p and ann.get(again).int_at("version") == 1 and ann.get(p).status() == 404
  })
}

test "when teammates amend the same version at once, just one of them does" with scenarios {
  with_server(() => {
    ann = founder("ann")
    bo = teammate("bo", ann)
    trace = trace_at_version_3(ann, bo)
    (anns, bos) = simulate(only: [], () => {
      tasks.all(() => amend(ann, trace, 3, one_read), () => amend(bo, trace, 3, two_reads))
    })

    (won, lost, contents) = if anns.status() == 200 {
      (anns, bos, one_read)
    } else {
      (bos, anns, two_reads)
    }

    expect won.status() == 200 and won.int_at("version") == 4
    expect lost.status() == 409 and lost.text_at("error") == "amended"
    expect ann.get("{trace}/file").body == contents
  })
}
