// Works out which settings a search tries, from the values that it gives for each field.
import error
import json { Json }
import ./reclaimer { Setting }

const max_values = 1_000
const max_candidates = 1_000

pub type Listed = List<Size> where 1 <= it.size <= max_values, "has to list 1 to 1,000 values"

pub data Range { from: Size, to: Size, step: Size }
  where step >= 1 and from <= to and (to - from) / step < max_values,
    "needs a step of at least 1, and has to give 1 to 1,000 values"

pub type Values = listed(Listed) | range(Range)
pub Values is Json { tag = :untagged }

spec fn Values.gives(self, value: Int) -> Bool {
  match self {
    :listed(values) => any listed in values { listed == value }
    :range(Range { from, to, step }) => from <= value <= to and (value - from) % step == 0
  }
}

fn Values.spelled_out(self) -> List<Size> {
  claim every value: Size { result.has(value) == @gives(value) }

  match self {
    :listed(values) => values
    :range(Range { from, to, step }) => {
      values: List<Size> = List.filled_by((to - from) / step + 1, i => from + i * step)
      prove every value: Size {
        if @gives(value) { values[(value - from) / step] == value }
      }

      values
    }
  }
}

// Returns those that are at least `floor`, in ascending order and with no repeats.
fn Values.at_least(self, floor: Int) -> List<Size> {
  claim every value: Size { result.has(value) == (@gives(value) and value >= floor) }
  claim result.strictly_sorted((a, b) => a < b)

  var values = @spelled_out().filter(value => value >= floor).sorted()
  values.dedup()
  values
}

pub data Space { memory: Values, min: Values, low: Values, high: Values }

pub spec fn Space.has(self, setting: Setting) -> Bool {
  @memory.gives(setting.memory)
    and @min.gives(setting.min)
    and @low.gives(setting.low)
    and @high.gives(setting.high)
}

// Returns each combination that's a valid setting, once. Fails if there are none, or too many.
pub fn Space.candidates(self) -> List<Setting> {
  claim if succeeds {
    every setting: Setting { result.has(setting) == @has(setting) }
  }

  claim if succeeds {
    1 <= result.size <= 1_000 and result.all_distinct(setting => setting)
  }

  // There may be 10^12 combinations. Without the values that are too small to be in any setting,
  // every turn of the loops below finds a candidate.
  mins = @min.at_least(0)
  lows = @low.at_least(smallest(mins))
  highs = @high.at_least(smallest(lows))
  memories = @memory.at_least(max(smallest(highs), 1))
  if memories.is_empty() { fail no_candidates() }

  var found = List<Setting>()
  for m, memory in memories {
    invariant found.size <= max_candidates and found.all_distinct(it => it)

    for h, high in highs {
      invariant found.size <= max_candidates and found.all_distinct(it => it)

      if high > memory { break }
      for l, low in lows {
        invariant found.size <= max_candidates and found.all_distinct(it => it)
        invariant every it: Setting {
          found.has(it)
            == (is_among(it, memories[..m], highs, lows, mins)
              or is_among(it, [memory], highs[..h], lows, mins)
              or is_among(it, [memory], [high], lows[..l], mins))
        }

        if low > high { break }
        for n, min in mins {
          invariant found.size <= max_candidates and found.all_distinct(it => it)
          invariant every it: Setting {
            found.has(it)
              == (is_among(it, memories[..m], highs, lows, mins)
                or is_among(it, [memory], highs[..h], lows, mins)
                or is_among(it, [memory], [high], lows[..l], mins)
                or is_among(it, [memory], [high], [low], mins[..n]))
          }

          if min > low { break }
          if found.size == max_candidates { fail too_many_candidates() }
          found.push(Setting { memory, min, low, high })
        }
      }
    }
  }

  prove found.has(Setting { memory: memories[0], min: mins[0], low: lows[0], high: highs[0] })
  found
}

spec fn is_among(it: Setting, memories: [Size], highs: [Size], lows: [Size], mins: [Size]) -> Bool {
  memories.has(it.memory) and highs.has(it.high) and lows.has(it.low) and mins.has(it.min)
}

fn smallest(ascending: [Size]) -> Size { ascending.first() else fail no_candidates() }

fn no_candidates() -> error.Error {
  error.bad_request("no combination of those values is a valid setting", code: "no_candidates")
}

fn too_many_candidates() -> error.Error {
  error.bad_request("over 1,000 combinations are valid settings", code: "too_many_candidates")
}
