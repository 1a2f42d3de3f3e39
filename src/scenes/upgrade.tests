// Scenes of starting on the data that an earlier release saved.
import json
import server/scenarios { checkpoint, power_loss, send_sigterm, set_disk_fault, start }
import ../main { deploy, Kept, with_server }
import ../reclaimer { Counts, Reclaimer, Setting }
import ./helpers {
  amend, founder, keep_results, one_page, one_read, results_in, three_pages_twice,
  try_sample_setting, try_settings, try_sizes, upload,
}

// A result for pages 1 to 1,000 in order, each read eight times in a row, at memory 100 and min 10.
fn scan_result(low: Size, high: Size, stalls: Int, sweeps: Int) -> Kept {
  counts = json.object()
    .put("accesses", 8_000)
    .put("faults", 1_000)
    .put("refaults", 0)
    .put("stalls", stalls)
    .put("sweeps", sweeps)
    .put("peak_resident", 90)
    .finish()
  Kept { setting: Setting { memory: 100, min: 10, low, high }, counts: json.decode<Counts>(counts) }
}

test "an upgrade forgets the results that have changed, once" with scenarios {
  with_server(:earlier_release, () => {
    ann = founder("ann")
    trace = upload(ann, "scan", List.filled_by(8_000, i => "r {i / 8 + 1}").join("\n"))
    unchanged = [scan_result(10, 10, 910, 0), scan_result(11, 50, 1, 13)]
    keep_results(ann, trace, [scan_result(10, 50, 910, 0), unchanged[0], unchanged[1]])
    deploy()
    expect ann.get(trace).int_at("version") == 1
    expect results_in(ann.get("{trace}/results")) == unchanged

    right: List<Kept> = [scan_result(10, 50, 12, 12), unchanged[1], unchanged[0]]
    for replayed in [1, 0] {
      reply = try_settings(ann, trace, right.map(it => it.setting))
      expect reply.int_at("replayed") == replayed and results_in(reply) == right
      power_loss()
      start([])
    }
  })
}

test "a stored trace stays as it is, even if its file would now be refused" with scenarios {
  with_server(:earlier_release, () => {
    ann = founder("ann")
    contents = "r 1 # c\rr 2\rr 3\r"
    trace = upload(ann, "boot", one_read)
    expect ann.put("{trace}/unchecked-file", contents, :text).status() == 204
    (described, kept) = (ann.get(trace).body, results_in(try_sample_setting(ann, trace)))
    deploy()

    expect amend(ann, trace, 2, contents).text_at("error") == "bad_trace"
    expect ann.get(trace).body == described and ann.get("{trace}/file").body == contents
    expect results_in(ann.get("{trace}/results")) == kept
    replayed = try_sizes(ann, trace, [2])
    expect replayed.int_at("replayed") == 1 and replayed.int_at("results.0.counts.accesses") == 1
  })
}

test "a new store has nothing to forget" with scenarios {
  with_server(() => {
    ann = founder("ann")
    trace = upload(ann, "boot", three_pages_twice)
    setting = Setting { memory: 4, min: 1, low: 1, high: 2 }
    expect try_settings(ann, trace, [setting]).int_at("replayed") == 1
    start([])
    expect try_settings(ann, trace, [setting]).int_at("replayed") == 0
  })
}

// A result at every setting for this memory. No trace has its counts, which are all 0.
fn blank_results(memory: Size) -> List<Kept> {
  var results = List<Kept>()
  for min in 0..=memory {
    for low in min..=memory {
      for high in low..=memory {
        setting = Setting { memory, min, low, high }
        results.push(Kept { setting, counts: Reclaimer(setting).counts })
      }
    }
  }

  results
}

test "whatever fails, an upgrade forgets every team's outdated results and nothing else"
    with scenarios {
  set_time_limit(120s)
  with_server(:earlier_release, () => {
    owners = ["ann", "bo"].map(name => {
      client = founder(name)
      trace = upload(client, "boot", one_page)
      expect amend(client, trace, 1, three_pages_twice).int_at("version") == 2
      keep_results(client, trace, blank_results(3))
      (client, trace, client.get(trace).body)
    })

    simulate(() => deploy())
    unchanged = blank_results(3)
      .filter(it => it.setting.min < it.setting.low or it.setting.min == it.setting.high)
    for (client, trace, described) in owners {
      expect results_in(client.get("{trace}/results")) == unchanged
      expect client.get(trace).body == described
      expect client.get("{trace}/file").body == three_pages_twice
    }
  })
}

test "an upgrade makes room under the limits" with scenarios {
  set_time_limit(120s)
  with_server(:earlier_release, () => {
    ann = founder("ann")
    traces = ["boot", "build"].map(name => upload(ann, name, three_pages_twice))
    outdated = List.filled_by(10_000, i => {
      setting = Setting { memory: i + 1, min: 0, low: 0, high: 1 }
      Kept { setting, counts: Reclaimer(setting).counts }
    })

    for trace in traces {
      keep_results(ann, trace, outdated)
      expect try_sizes(ann, trace, [2]).text_at("error") == "too_many_results"
    }

    deploy()
    for trace in traces {
      expect results_in(ann.get("{trace}/results")).is_empty()
      expect try_sizes(ann, trace, [2]).int_at("replayed") == 1
    }
  })
}

test "nothing is served until the upgrade is saved, and later starts need no room" with scenarios {
  with_server(:earlier_release, () => {
    ann = founder("ann")
    trace = upload(ann, "boot", three_pages_twice)
    keep_results(ann, trace, [scan_result(10, 50, 910, 0)])
    send_sigterm()
    since = checkpoint()
    set_disk_fault(:full)
    deploy()
    expect ann.get("{trace}/results").end is :refused and since.exit_codes() == [1]

    for disk in [scenarios.DiskFault.ok, :full] {
      set_disk_fault(disk)
      start([])
      expect results_in(ann.get("{trace}/results")).is_empty()
    }
  })
}
