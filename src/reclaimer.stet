// The simulated reclaimer. README.md describes it for users.
import json { Json }
import server/store
import ./meaning { Machine }
import ./resident_set { ResidentSet }

// All four are numbers of pages. The watermarks are compared with how many pages are free.
pub data Setting { memory: Size, min: Size, low: Size, high: Size }
  where 1 <= memory and min <= low <= high <= memory,
    "needs min <= low <= high <= memory, and a memory of at least 1"

pub Setting is Json, Ordered

// At any other setting, a stall wakes the sweep only when low would have woken it anyway.
pub fn Setting.relies_on_stall_to_wake(self) -> Bool { @min == @low and @low < @high }

pub data Access { page: u64, is_write: Bool }

pub type Counts {
  pub readonly accesses: Int = 0,
  pub readonly faults: Int = 0,
  pub readonly refaults: Int = 0,
  pub readonly stalls: Int = 0,
  pub readonly sweeps: Int = 0,
  pub readonly peak_resident: Int = 0,
}
  claim 0 <= @refaults <= @faults <= @accesses
  claim 0 <= @stalls <= @faults and 0 <= @sweeps <= @faults

pub Counts is Json, store.Row

// The sweep is slower than a run of faults, or no setting would ever stall.
const accesses_per_sweep_step = 2

pub type Reclaimer {
  pub readonly setting: Setting,
  pub readonly counts: Counts = Counts {},
  resident: ResidentSet = ResidentSet(),
  is_sweeping: Bool = false,
}
  claim @resident.size() <= @counts.peak_resident <= @setting.memory
  // At least min pages are always free, except that a task can have one page whatever min is.
  claim @resident.size() <= max(@setting.memory - @setting.min, 1)
  // Each fault brought in a page, which is still resident or has been evicted.
  claim @resident.size() + @resident.evictions == @counts.faults
  // The sweep is never asleep with fewer than low pages free.
  claim @is_sweeping or @setting.memory - @resident.size() >= @setting.low
  // Nor is it awake with high pages free, so it always has a page to scan.
  claim if @is_sweeping { @setting.memory - @resident.size() < @setting.high }

pub spec fn Reclaimer.meaning(self) -> Machine {
  Machine {
    pages: @resident.meaning(),
    is_sweeping: @is_sweeping,
    totals: meaning.totals_in(@counts),
  }
}

pub fn Reclaimer.new(setting: Setting) -> Reclaimer {
  claim result.setting == setting and result.meaning() == meaning.replayed(setting, [])

  Reclaimer { setting }
}

// Replays the next access of a trace.
pub fn Reclaimer.replay(edit self, access: Access) {
  require @counts.accesses < Int.max_value()
  claim never panics
  claim terminates
  spec setting = old @setting
  claim @setting == setting
  claim @meaning() == (old self).meaning().after_access(setting, access)

  // The claims below don't use meaning.stet, so they would catch a mistake in it too.
  claim @counts.accesses == old @counts.accesses + 1
  spec is_fault = not (old @resident).has(access.page)
  spec is_stall = is_fault and setting.memory - (old @resident.size() + 1) < setting.min
  claim @counts.faults == old @counts.faults + if is_fault { 1 } else { 0 }
  claim @counts.stalls == old @counts.stalls + if is_stall { 1 } else { 0 }

  // A refault is a fault on one of the last `memory` pages to be evicted.
  spec evicted = old @resident.evicted
  spec is_refault = is_fault and evicted[max(evicted.size - setting.memory, 0)..].has(access.page)
  claim @counts.refaults == old @counts.refaults + if is_refault { 1 } else { 0 }

  // A stall leaves min pages free, or all but its own. Only a fault can wake the sweep, and each
  // waking is counted once. After that, it's awake until high pages are free.
  spec free_with_page = if is_stall {
    min(setting.min, setting.memory - 1)
  } else {
    setting.memory - (old @resident.size() + 1)
  }

  spec wakes = is_fault
    and not old @is_sweeping
    and (free_with_page < setting.low or (is_stall and free_with_page < setting.high))
  claim @counts.sweeps == old @counts.sweeps + if wakes { 1 } else { 0 }
  claim @is_sweeping
    == ((old @is_sweeping or wakes) and setting.memory - @resident.size() < setting.high)

  // If min is low, only a stall can wake the sweep.
  claim if setting.min == setting.low and not is_stall and not old @is_sweeping {
    not @is_sweeping and @counts.sweeps == old @counts.sweeps
  }

  // No page is evicted unless the task stalls or the sweep is awake.
  claim is_stall or old @is_sweeping or wakes or @resident.evicted == evicted

  // After a stall, the sweep is never left asleep with fewer than high pages free.
  claim if is_stall {
    @is_sweeping or setting.memory - @resident.size() >= setting.high
  }

  if @resident.touch(access) { @counts.accesses += 1 } else { @fault(access) }

  if @is_sweeping and @counts.accesses % accesses_per_sweep_step == 0 {
    @resident.scan_next()
    if free_pages(@setting, @resident) >= @setting.high { @is_sweeping = false }
  }
}

fn free_pages(setting: Setting, resident: ResidentSet) -> Int { setting.memory - resident.size() }

fn Reclaimer.fault(edit self, access: Access) {
  proved require not @resident.has(access.page) and @counts.accesses < Int.max_value()
  claim @meaning() == (old self).meaning().after_fault(@setting, access)

  // This is why the results that earlier releases kept for these settings are still right.
  claim if not @setting.relies_on_stall_to_wake() {
    @is_sweeping == (old @is_sweeping or @setting.memory - @resident.size() < @setting.low)
  }

  is_refault = @resident.was_just_evicted(access.page, @setting.memory)

  // The task stalls if taking a page would leave fewer than min free, and reclaims until it
  // wouldn't. If min is all of memory, it can only get as far as evicting everything.
  is_stall = free_pages(@setting, @resident) <= @setting.min
  while free_pages(@setting, @resident) <= @setting.min and @resident.size() > 0 {
    invariant @resident.size() == old @resident.size()
      or (is_stall and @resident.size() >= @setting.memory - @setting.min - 1)
    invariant @resident.meaning().with_room(@setting)
      == (old @resident).meaning().with_room(@setting)
    decreases @resident.meaning().steps_to_empty()

    @resident.scan_next()
  }

  @resident.add(access)
  @counts.peak_resident = max(@counts.peak_resident, @resident.size())

  @counts.accesses += 1
  @counts.faults += 1
  if is_refault { @counts.refaults += 1 }
  if is_stall { @counts.stalls += 1 }

  // A stalled task was below min, and so below low, even if it has just reclaimed its way back.
  wake_below = if is_stall { @setting.high } else { @setting.low }
  if free_pages(@setting, @resident) < wake_below and not @is_sweeping {
    @is_sweeping = true
    @counts.sweeps += 1
  }
}
