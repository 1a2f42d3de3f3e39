// Chooses the best of a search's candidates, given their counts on each trace.
import json { Json }
import ./reclaimer { Counts, Setting }

pub type PerMillion = Int where 0 <= it <= 1_000_000

// The most of each count that any one trace may have, for every million of its accesses.
pub data Budget {
  faults: PerMillion? = none,
  refaults: PerMillion? = none,
  stalls: PerMillion? = none,
  sweeps: PerMillion? = none,
}

pub Budget is Json { null_is_none = false }

fn Budget.allows(self, counts: Counts) -> Bool {
  is_within(@faults, counts.faults, counts.accesses)
    and is_within(@refaults, counts.refaults, counts.accesses)
    and is_within(@stalls, counts.stalls, counts.accesses)
    and is_within(@sweeps, counts.sweeps, counts.accesses)
}

fn is_within(limit: PerMillion?, count: Int, accesses: Int) -> Bool {
  limit is not some(most) or count * 1_000_000 <= most * accesses
}

pub data Totals { faults: Int, refaults: Int, stalls: Int, sweeps: Int }

// A candidate, with its counts on each trace.
pub type Trial {
  pub readonly setting: Setting,
  pub readonly totals: Totals,
  pub readonly counts: List<Counts>,
}
  claim @totals.faults == @counts.sum(it => it.faults)
  claim @totals.refaults == @counts.sum(it => it.refaults)
  claim @totals.stalls == @counts.sum(it => it.stalls)
  claim @totals.sweeps == @counts.sum(it => it.sweeps)

pub Trial is Json

pub fn Trial.new(setting: Setting, take counts: List<Counts>) -> Trial {
  var totals = Totals { faults: 0, refaults: 0, stalls: 0, sweeps: 0 }
  for one in counts {
    totals.faults += one.faults
    totals.refaults += one.refaults
    totals.stalls += one.stalls
    totals.sweeps += one.sweeps
  }

  Trial { setting, totals, counts }
}

pub type Measure = faults | refaults | stalls | sweeps | memory

fn Trial.measured(self, measure: Measure) -> Int {
  match measure {
    :faults => @totals.faults
    :refaults => @totals.refaults
    :stalls => @totals.stalls
    :sweeps => @totals.sweeps
    :memory => @setting.memory
  }
}

fn Trial.beats(self, other: Trial, minimize: [Measure]) -> Bool {
  claim result == @is_ahead_of(other, minimize)

  for at, measure in minimize {
    invariant @is_ahead_of(other, minimize) == @is_ahead_of(other, minimize[at..])

    (own, others) = (@measured(measure), other.measured(measure))
    if own != others { return own < others }
  }

  @setting < other.setting  // by memory, then min, low and high
}

fn sort_by_rank(edit trials: List<Trial>, minimize: [Measure]) {
  claim is_permutation(trials, old trials)
  claim trials.sorted((a, b) => a.is_ahead_of(b, minimize))

  prove every a: Trial, b: Trial, c: Trial {
    not (a.is_ahead_of(b, minimize) and b.is_ahead_of(a, minimize))
      and if a.is_ahead_of(c, minimize) { a.is_ahead_of(b, minimize) or b.is_ahead_of(c, minimize) }
  } by {
    ranks_are_ordered(a, b, c, minimize)
  }

  trials.sort_with((a, b) => a.beats(b, minimize))
}

pub data Choice { qualified: Int, best: List<Trial> }

// Returns how many trials are within the budget, and the first `top` of those in rank order.
pub fn choose(trials: [Trial], budget: Budget, minimize: [Measure], top: Size) -> Choice {
  claim result.qualified == trials.count(trial => qualifies(trial.counts, budget))
  claim result.best.size == min(top, result.qualified)
  claim every chosen in result.best { trials.has(chosen) and qualifies(chosen.counts, budget) }
  claim if trials.all_distinct(it => it.setting) { result.best.all_distinct(it => it.setting) }
  claim result.best.sorted((a, b) => a.is_ahead_of(b, minimize))
  claim every other in trials {
    if qualifies(other.counts, budget) and not result.best.has(other) {
      every chosen in result.best {
        not is_ahead(other.setting, other.counts, chosen.setting, chosen.counts, minimize)
      }
    }
  }

  var ranked = trials.filter(trial => trial.counts.all(counts => budget.allows(counts)))
  qualified = ranked.size
  sort_by_rank(edit ranked, minimize)
  ranked.truncate(top)
  Choice { qualified, best: ranked }
}

// ## What the claims mean
// These follow README.md, and share nothing with the code above.

pub spec fn qualifies(counts: [Counts], budget: Budget) -> Bool {
  every one in counts {
    (if budget.faults is some(limit) { one.faults * 1_000_000 <= limit * one.accesses })
      and (if budget.refaults is some(limit) { one.refaults * 1_000_000 <= limit * one.accesses })
      and (if budget.stalls is some(limit) { one.stalls * 1_000_000 <= limit * one.accesses })
      and (if budget.sweeps is some(limit) { one.sweeps * 1_000_000 <= limit * one.accesses })
  }
}

spec fn score(setting: Setting, counts: [Counts], measure: Measure) -> Int {
  match measure {
    :faults => counts.sum(it => it.faults)
    :refaults => counts.sum(it => it.refaults)
    :stalls => counts.sum(it => it.stalls)
    :sweeps => counts.sum(it => it.sweeps)
    :memory => setting.memory
  }
}

// Whether setting `a`, with its counts on each trace, ranks ahead of `b`.
pub spec fn is_ahead(
  a: Setting,
  of_a: [Counts],
  b: Setting,
  of_b: [Counts],
  minimize: [Measure],
) -> Bool {
  first =
    minimize.first() else return (a.memory, a.min, a.low, a.high) < (b.memory, b.min, b.low, b.high)
  score(a, of_a, first) < score(b, of_b, first)
    or (score(a, of_a, first) == score(b, of_b, first)
      and is_ahead(a, of_a, b, of_b, minimize[1..]))
}

proof fn ranks_are_ordered(a: Trial, b: Trial, c: Trial, minimize: [Measure]) {
  claim not (a.is_ahead_of(b, minimize) and b.is_ahead_of(a, minimize))
  claim if a.is_ahead_of(c, minimize) { a.is_ahead_of(b, minimize) or b.is_ahead_of(c, minimize) }

  if minimize.size > 0 { ranks_are_ordered(a, b, c, minimize[1..]) }
}

pub spec fn Trial.is_ahead_of(self, other: Trial, minimize: [Measure]) -> Bool {
  is_ahead(@setting, @counts, other.setting, other.counts, minimize)
}
