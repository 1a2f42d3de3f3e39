fn counts(accesses: Int, faults: Int, refaults: Int, stalls: Int, sweeps: Int) -> Counts {
  text = json.object()
    .put("accesses", accesses)
    .put("faults", faults)
    .put("refaults", refaults)
    .put("stalls", stalls)
    .put("sweeps", sweeps)
    .put("peak_resident", 1)
    .finish()
  json.decode<Counts>(text)
}

fn trial_at(memory: Size, on_each: List<Counts>) -> Trial {
  Trial(Setting { memory, min: 0, low: 0, high: 0 }, on_each)
}

fn best_memories(trials: [Trial], minimize: [Measure], top: Size = 10) -> List<Size> {
  choose(trials, Budget {}, minimize, top).best.map(trial => trial.setting.memory)
}

test "each limit applies to its own count, with no rounding" {
  // Each pair is just above and just below that count's share of 7 accesses.
  (enough, too_little) = each(
    (Budget { faults: 571_429 }, Budget { faults: 571_428 }),
    (Budget { refaults: 428_572 }, Budget { refaults: 428_571 }),
    (Budget { stalls: 285_715 }, Budget { stalls: 285_714 }),
    (Budget { sweeps: 142_858 }, Budget { sweeps: 142_857 }),
  )

  expect enough.allows(counts(7, 4, 3, 2, 1)) and not too_little.allows(counts(7, 4, 3, 2, 1))
}

test "a count that's exactly at its limit is within it" {
  expect Budget { faults: 1_000_000, stalls: 0 }.allows(counts(1 << 24, 1 << 24, 0, 0, 0))
}

test "a long, quiet trace doesn't make up for one that's over the budget" {
  (quiet, busy) = (counts(1_000_000, 1, 0, 0, 0), counts(10, 1, 0, 1, 0))
  trials = [trial_at(1, [quiet, busy]), trial_at(2, [busy, quiet]), trial_at(3, [quiet, quiet])]
  expect choose(trials, Budget { stalls: 100 }, [:memory], 10)
    == Choice { qualified: 1, best: [trials[2]] }
}

test "candidates rank by their totals, one measure after another" {
  trials = [
    trial_at(1, [counts(9, 5, 0, 2, 3), counts(9, 5, 3, 2, 0)]),
    trial_at(2, [counts(9, 9, 1, 1, 1), counts(9, 2, 1, 0, 1)]),
    trial_at(3, [counts(9, 6, 4, 0, 1), counts(9, 3, 0, 0, 1)]),
  ]

  expect trials[0].totals == Totals { faults: 10, refaults: 3, stalls: 4, sweeps: 3 }
  expect best_memories(trials, [:faults]) == [3, 1, 2]
  expect best_memories(trials, [:refaults]) == [2, 1, 3]
  expect best_memories(trials, [:stalls]) == [3, 2, 1]
  expect best_memories(trials, [:sweeps]) == [2, 3, 1]
  expect best_memories(trials, [:sweeps, :faults]) == [3, 2, 1]
  expect best_memories(trials, [:memory, :faults]) == [1, 2, 3]
  expect best_memories(trials, [:faults], top: 2) == [3, 1]
}

test "ties go to the smaller memory, then min, low and high" {
  in_order: List<Setting> = [
    Setting { memory: 4, min: 0, low: 1, high: 3 },
    Setting { memory: 4, min: 0, low: 1, high: 4 },
    Setting { memory: 4, min: 0, low: 2, high: 2 },
    Setting { memory: 4, min: 1, low: 1, high: 1 },
    Setting { memory: 5, min: 0, low: 0, high: 0 },
  ]

  trials = in_order.reversed().map(setting => Trial(setting, [counts(1, 1, 0, 0, 0)]))
  expect choose(trials, Budget {}, [:faults], 10).best.map(trial => trial.setting) == in_order
}
