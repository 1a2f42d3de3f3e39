// Works out which settings a search tries, from the values that it gives for each field.
import error
import json { Json }
import ./reclaimer { Setting }

const max_values = 1_000
const max_candidates = 1_000

pub type Listed = List<Size> where 1 <= it.size <= max_values, "has to list 1 to 1,000 values"

pub data Range { from: Size, to: Size, step: Size }
  where step >= 1 and from <= to and (to - from) / step < max_values,
    "needs a step of at least 1, and has to give 1 to 1,000 values"

pub type Values = listed(Listed) | range(Range)
pub Values is Json { tag = :untagged }

// Returns those that are at least `floor`, in ascending order and with no repeats.
fn Values.at_least(self, floor: Int) -> List<Size> {
  given: List<Size> = match self {
    :listed(values) => values
    :range(Range { from, to, step }) => List.filled_by((to - from) / step + 1, i => from + i * step)
  }

  var values = given.filter(value => value >= floor).sorted()
  values.dedup()
  values
}

pub data Space { memory: Values, min: Values, low: Values, high: Values }

// Returns each combination that's a valid setting, once. Fails if there are none, or too many.
pub fn Space.candidates(self) -> List<Setting> {
  // There may be 10^12 combinations. Without the values that are too small to be in any setting,
  // every turn of the loops below finds a candidate.
  mins = @min.at_least(0)
  lows = @low.at_least(smallest(mins))
  highs = @high.at_least(smallest(lows))
  memories = @memory.at_least(max(smallest(highs), 1))
  if memories.is_empty() { fail no_candidates() }

  var found = List<Setting>()
  for memory in memories {
    for high in highs {
      if high > memory { break }
      for low in lows {
        if low > high { break }
        for min in mins {
          if min > low { break }
          if found.size == max_candidates { fail too_many_candidates() }
          found.push(Setting { memory, min, low, high })
        }
      }
    }
  }

  found
}

fn smallest(ascending: [Size]) -> Size { ascending.first() else fail no_candidates() }

fn no_candidates() -> error.Error {
  error.bad_request("no combination of those values is a valid setting", code: "no_candidates")
}

fn too_many_candidates() -> error.Error {
  error.bad_request("over 1,000 combinations are valid settings", code: "too_many_candidates")
}
