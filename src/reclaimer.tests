import random

data Totals { faults: Int = 0, refaults: Int = 0, stalls: Int = 0, sweeps: Int = 0, peak: Int = 0 }

fn totals(setting: Setting, accesses: [Access]) -> Totals {
  var reclaimer = Reclaimer(setting)
  for access in accesses { reclaimer.replay(access) }
  Counts { faults, refaults, stalls, sweeps, peak_resident, .. } = reclaimer.counts
  Totals { faults, refaults, stalls, sweeps, peak: peak_resident }
}

// Each letter is a page, and a capital is a write.
fn spelled(letters: Str) -> List<Access> {
  letters.bytes.map(letter => Access { page: letter.lower_ascii(), is_write: letter < 'a' })
}

fn worked(memory: Size, min: Size, low: Size, high: Size, letters: Str) -> (Int, Int, Int, Int) {
  seen = totals(Setting { memory, min, low, high }, spelled(letters))
  (seen.faults, seen.refaults, seen.stalls, seen.sweeps)
}

// The faults, refaults, stalls and sweeps, which were worked out by hand.
test worked {
  // What fits in memory faults once for each page.
  3, 0, 0, 0, "abcabc"  => (3, 0, 0, 0)

  // With no sweep, each fault in a full memory stalls.
  2, 0, 0, 0, "abcabc"  => (6, 3, 4, 0)

  // A page that's used again, or that's dirty, outlasts one that isn't.
  2, 0, 0, 0, "abaca"   => (3, 0, 1, 0)
  2, 0, 0, 0, "Abca"    => (3, 0, 1, 0)

  // A page is recent until `memory` more have been evicted after it.
  2, 0, 0, 0, "abcda"   => (5, 1, 3, 0)
  2, 0, 0, 0, "abcdea"  => (6, 0, 4, 0)

  // Reaching a watermark does nothing, and going below it does.
  4, 0, 2, 2, "ab"      => (2, 0, 0, 0)
  4, 0, 2, 2, "abc"     => (3, 0, 0, 1)
  4, 1, 1, 1, "abc"     => (3, 0, 0, 0)
  4, 1, 1, 1, "abcd"    => (4, 0, 1, 0)

  // The sweep stops at high, so a higher one also evicts b.
  4, 0, 2, 2, "abccccb" => (3, 0, 0, 1)
  4, 0, 2, 3, "abccccb" => (4, 1, 0, 1)

  // Waking it sooner absorbs a burst.
  4, 0, 1, 4, "abcdef"  => (6, 0, 1, 1)
  4, 0, 4, 4, "abcdef"  => (6, 0, 0, 1)

  // If min is all of memory, every fault stalls and still gets its page.
  1, 1, 1, 1, "aba"     => (3, 0, 3, 2)
}

// The accesses, faults, refaults, stalls, sweeps and peak_resident of reading these pages.
fn after_reads(
  memory: Size,
  min: Size,
  low: Size,
  high: Size,
  pages: [u64],
) -> (Int, Int, Int, Int, Int, Int) {
  var reclaimer = Reclaimer(Setting { memory, min, low, high })
  for page in pages { reclaimer.replay(Access { page, is_write: false }) }
  Counts { accesses, faults, refaults, stalls, sweeps, peak_resident } = reclaimer.counts
  (accesses, faults, refaults, stalls, sweeps, peak_resident)
}

// Pages 1 to 1,000 in order, each eight times in a row.
fn long_scan() -> List<u64> { List.filled_by(8_000, i => u64(i / 8 + 1)) }

test after_reads {
  // A stall wakes the sweep, even if it leaves exactly low free.
  100, 10, 10, 50, long_scan()            => (8000, 1000, 0, 12, 12, 90)
  100, 10, 11, 50, long_scan()            => (8000, 1000, 0, 1, 13, 90)
  4, 1, 1, 2, [1, 2, 3, 4]                => (4, 4, 0, 1, 1, 3)
  4, 1, 1, 2, [1, 2, 3, 4, 4, 4, 5]       => (7, 5, 0, 1, 1, 3)
  4, 0, 0, 2, [1, 2, 3, 4, 5, 5, 5, 5, 6] => (9, 6, 0, 1, 1, 4)

  // It doesn't if it leaves high free.
  100, 10, 10, 10, long_scan()            => (8000, 1000, 0, 910, 0, 90)
  4, 1, 1, 1, [1, 2, 3, 4]                => (4, 4, 0, 1, 0, 3)
  4, 0, 0, 0, [1, 2, 3, 4, 5, 5, 5, 5, 6] => (9, 6, 0, 2, 0, 4)

  // Nor does a fault that leaves exactly low free without stalling.
  4, 1, 1, 3, [1, 2, 3]                   => (3, 3, 0, 0, 0, 3)
}

test "a setting is read only if its watermarks are in order" {
  (memory, min, low, high) = (each(-1..4), each(-1..4), each(-1..4), each(-1..4))
  text = "\{\"memory\":{memory},\"min\":{min},\"low\":{low},\"high\":{high}}"
  is_valid = memory > 0 and min >= 0 and min <= low and low <= high and high <= memory
  expect (json.try_decode<Setting>(text) is not none) == is_valid
}

// ## A plain model
// It follows README.md's words, with lists, and shares no code with the reclaimer.

data ModelPage { number: u64, was_used: Bool, was_written: Bool }
data Model { pages: List<ModelPage> = [], evicted: List<u64> = [] }

fn Model.step(edit self) {
  oldest = @pages.remove(0)
  match (oldest.was_used, oldest.was_written) {
    (true, _) => @pages.push(ModelPage { ..oldest, was_used: false })
    (false, true) => @pages.push(ModelPage { ..oldest, was_written: false })
    (false, false) => @evicted.push(oldest.number)
  }
}

fn model_totals(setting: Setting, accesses: [Access]) -> Totals {
  var model = Model {}, seen = Totals {}, is_awake = false
  for index, access in accesses {
    var has_stalled = false
    if model.pages.find_where(page => page.number == access.page) is some(at) {
      model.pages[at].was_used = true
      if access.is_write { model.pages[at].was_written = true }
    } else {
      seen.faults += 1
      if model.evicted.last_items(setting.memory).has(access.page) { seen.refaults += 1 }
      most_pages = setting.memory - setting.min
      has_stalled = model.pages.size + 1 > most_pages
      if has_stalled { seen.stalls += 1 }
      while model.pages.size + 1 > max(most_pages, 1) { model.step() }
      model.pages.push(ModelPage {
        number: access.page,
        was_used: false,
        was_written: access.is_write,
      })
    }

    seen.peak = max(seen.peak, model.pages.size)
    free = setting.memory - model.pages.size
    if not is_awake and (free < setting.low or (has_stalled and free < setting.high)) {
      is_awake = true
      seen.sweeps += 1
    }

    if is_awake and index % 2 == 1 { model.step() }
    if setting.memory - model.pages.size >= setting.high { is_awake = false }
  }

  seen
}

test "the reclaimer agrees with the model at every small setting" (seed: u64) {
  var rng = random.new(seed)
  page_count = 1 + rng.below(12)
  accesses = List.filled_by(80, _ => {
    Access { page: u64(rng.below(page_count)), is_write: rng.below(3) == 0 }
  })

  for memory in 1..=6 {
    for high in 0..=memory {
      for low in 0..=high {
        for min in 0..=low {
          setting = Setting { memory, min, low, high }
          expect totals(setting, accesses) == model_totals(setting, accesses)
        }
      }
    }
  }
}

test "the reclaimer agrees with the model on any input" (setting: Setting, accesses: List<Access>) {
  expect totals(setting, accesses) == model_totals(setting, accesses)
}
