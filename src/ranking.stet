// Chooses the best of a search's candidates, given their counts on each trace.
import json { Json }
import ./reclaimer { Counts, Setting }

pub type PerMillion = Int where 0 <= it <= 1_000_000

// The most of each count that any one trace may have, for every million of its accesses.
pub data Budget {
  faults: PerMillion? = none,
  refaults: PerMillion? = none,
  stalls: PerMillion? = none,
  sweeps: PerMillion? = none,
}

pub Budget is Json { null_is_none = false }

fn Budget.allows(self, counts: Counts) -> Bool {
  is_within(@faults, counts.faults, counts.accesses)
    and is_within(@refaults, counts.refaults, counts.accesses)
    and is_within(@stalls, counts.stalls, counts.accesses)
    and is_within(@sweeps, counts.sweeps, counts.accesses)
}

fn is_within(limit: PerMillion?, count: Int, accesses: Int) -> Bool {
  limit is not some(most) or count * 1_000_000 <= most * accesses
}

pub data Totals { faults: Int, refaults: Int, stalls: Int, sweeps: Int }

// A candidate, with its counts on each trace.
pub type Trial {
  pub readonly setting: Setting,
  pub readonly totals: Totals,
  pub readonly counts: List<Counts>,
}

pub Trial is Json

pub fn Trial.new(setting: Setting, take counts: List<Counts>) -> Trial {
  totals = Totals {
    faults: counts.sum(it => it.faults),
    refaults: counts.sum(it => it.refaults),
    stalls: counts.sum(it => it.stalls),
    sweeps: counts.sum(it => it.sweeps),
  }

  Trial { setting, totals, counts }
}

pub type Measure = faults | refaults | stalls | sweeps | memory

fn Trial.measured(self, measure: Measure) -> Int {
  match measure {
    :faults => @totals.faults
    :refaults => @totals.refaults
    :stalls => @totals.stalls
    :sweeps => @totals.sweeps
    :memory => @setting.memory
  }
}

// Settings are ordered by memory, then min, low and high, which is how ties are broken.
fn Trial.rank(self, minimize: [Measure]) -> (List<Int>, Setting) {
  (minimize.map(measure => @measured(measure)), @setting)
}

pub data Choice { qualified: Int, best: List<Trial> }

// Returns how many trials are within the budget, and the first `top` of those in rank order.
pub fn choose(trials: [Trial], budget: Budget, minimize: [Measure], top: Size) -> Choice {
  var ranked = trials.filter(trial => trial.counts.all(counts => budget.allows(counts)))
  qualified = ranked.size
  ranked.sort_by(trial => trial.rank(minimize))
  ranked.truncate(top)
  Choice { qualified, best: ranked }
}
