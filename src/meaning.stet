// What a replay's counts are meant to be: README.md's reclaimer, written with plain lists. It's
// only for claims. Keep it apart from the code that it judges, or one slip could change both.
import ./reclaimer { Access, Counts, Setting }

pub spec data Page { number: u64, is_referenced: Bool, is_dirty: Bool }

// The resident pages from the front of the queue, and every eviction so far.
pub spec data Pages { queue: List<Page>, evicted: List<u64> }

pub spec fn Pages.has(self, number: u64) -> Bool { @queue.any(page => page.number == number) }

pub spec fn Pages.after_hit(self, access: Access) -> Pages {
  queue = @queue.map(page => if page.number == access.page {
    Page { ..page, is_referenced: true, is_dirty: page.is_dirty or access.is_write }
  } else {
    page
  })

  Pages { ..self, queue }
}

pub spec fn Pages.with_new(self, access: Access) -> Pages {
  page = Page { number: access.page, is_referenced: false, is_dirty: access.is_write }
  Pages { ..self, queue: @queue + [page] }
}

pub spec fn Pages.after_step(self) -> Pages {
  claim @queue.size == 0 or result.steps_to_empty() < @steps_to_empty()

  front = @queue.first() else return self
  rest = @queue[1..]
  if front.is_referenced {
    Pages { ..self, queue: rest + [Page { ..front, is_referenced: false }] }
  } else if front.is_dirty {
    Pages { ..self, queue: rest + [Page { ..front, is_dirty: false }] }
  } else {
    Pages { queue: rest, evicted: @evicted + [front.number] }
  }
}

pub spec fn Pages.steps_to_empty(self) -> Int {
  claim result >= 0

  @queue.sum(page => 1 + Int(page.is_referenced) + Int(page.is_dirty))
}

// Takes steps until taking a page would leave min free, or nothing is left to evict.
pub spec fn Pages.with_room(self, setting: Setting) -> Pages {
  decreases @steps_to_empty()

  if @queue.size == 0 or setting.memory - (@queue.size + 1) >= setting.min { return self }
  @after_step().with_room(setting)
}

pub spec data Totals {
  accesses: Int = 0,
  faults: Int = 0,
  refaults: Int = 0,
  stalls: Int = 0,
  sweeps: Int = 0,
  peak_resident: Int = 0,
}

pub spec fn totals_in(counts: Counts) -> Totals {
  Counts { accesses, faults, refaults, stalls, sweeps, peak_resident } = counts
  Totals { accesses, faults, refaults, stalls, sweeps, peak_resident }
}

pub spec data Machine { pages: Pages, is_sweeping: Bool, totals: Totals }

pub spec fn Machine.after_fault(self, setting: Setting, access: Access) -> Machine {
  recent = @pages.evicted[max(@pages.evicted.size - setting.memory, 0)..]
  stalls = setting.memory - (@pages.queue.size + 1) < setting.min
  pages = @pages.with_room(setting).with_new(access)
  free = setting.memory - pages.queue.size
  wakes = not @is_sweeping and (free < setting.low or (stalls and free < setting.high))
  totals = Totals {
    accesses: @totals.accesses + 1,
    faults: @totals.faults + 1,
    refaults: @totals.refaults + Int(recent.has(access.page)),
    stalls: @totals.stalls + Int(stalls),
    sweeps: @totals.sweeps + Int(wakes),
    peak_resident: max(@totals.peak_resident, pages.queue.size),
  }

  Machine { pages, is_sweeping: @is_sweeping or wakes, totals }
}

pub spec fn Machine.after_access(self, setting: Setting, access: Access) -> Machine {
  served = if @pages.has(access.page) {
    totals = Totals { ..@totals, accesses: @totals.accesses + 1 }
    Machine { ..self, pages: @pages.after_hit(access), totals }
  } else {
    @after_fault(setting, access)
  }

  if not served.is_sweeping or served.totals.accesses % 2 == 1 { return served }
  pages = served.pages.after_step()
  Machine { ..served, pages, is_sweeping: setting.memory - pages.queue.size < setting.high }
}

// The machine after these accesses, starting with an empty memory.
pub spec fn replayed(setting: Setting, accesses: [Access]) -> Machine {
  last = accesses.last() else return Machine {
    pages: Pages { queue: [], evicted: [] },
    is_sweeping: false,
    totals: Totals {},
  }

  replayed(setting, accesses[..accesses.size - 1]).after_access(setting, last)
}
