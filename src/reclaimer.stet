// The simulated reclaimer. README.md describes it for users.
import json { Json }
import server/store

// All four are numbers of pages. The watermarks are compared with how many pages are free.
pub data Setting { memory: Size, min: Size, low: Size, high: Size }
  where 1 <= memory and min <= low <= high <= memory,
    "needs min <= low <= high <= memory, and a memory of at least 1"

pub Setting is Json, Ordered

// At any other setting, a stall wakes the sweep only when low would have woken it anyway.
pub fn Setting.relies_on_stall_to_wake(self) -> Bool { @min == @low and @low < @high }

pub data Access { page: u64, is_write: Bool }

pub type Counts {
  pub readonly accesses: Int = 0,
  pub readonly faults: Int = 0,
  pub readonly refaults: Int = 0,
  pub readonly stalls: Int = 0,
  pub readonly sweeps: Int = 0,
  pub readonly peak_resident: Int = 0,
}
  claim 0 <= @refaults <= @faults <= @accesses
  claim 0 <= @stalls <= @faults and 0 <= @sweeps <= @faults

pub Counts is Json, store.Row

// The sweep is slower than a run of faults, or no setting would ever stall.
const accesses_per_sweep_step = 2

data Frame { is_referenced: Bool, is_dirty: Bool }

pub type Reclaimer {
  pub readonly setting: Setting,
  pub readonly counts: Counts = Counts {},
  resident: Map<u64, Frame> = Map(),
  queue: Deque<u64> = Deque(),  // the resident pages, starting with the next to be scanned
  evictions: Int = 0,
  evicted_at: Map<u64, Int> = Map(),  // the value of `evictions` just after each page's latest one
  is_sweeping: Bool = false,
}
  claim @resident.size <= @counts.peak_resident <= @setting.memory

pub fn Reclaimer.new(setting: Setting) -> Reclaimer { Reclaimer { setting } }

// Replays the next access of a trace.
pub fn Reclaimer.replay(edit self, access: Access) {
  claim @setting == old @setting
  claim @counts.accesses == old @counts.accesses + 1
  spec is_fault = not (old @resident).has(access.page)
  spec is_stall = is_fault and old @setting.memory - (old @resident.size + 1) < old @setting.min
  claim @counts.faults == old @counts.faults + if is_fault { 1 } else { 0 }
  claim @counts.stalls == old @counts.stalls + if is_stall { 1 } else { 0 }

  // After a stall, the sweep is never left asleep with fewer than high pages free.
  claim if is_stall {
    @is_sweeping or @setting.memory - @resident.size >= @setting.high
  }

  if edit @resident.get(access.page) is some(frame) {
    frame.is_referenced = true
    if access.is_write { frame.is_dirty = true }
    @counts.accesses += 1
  } else {
    @fault(access)
  }

  if @is_sweeping and @counts.accesses % accesses_per_sweep_step == 0 {
    @scan_next()
    if @free() >= @setting.high { @is_sweeping = false }
  }
}

fn Reclaimer.free(self) -> Int { @setting.memory - @resident.size }

fn Reclaimer.fault(edit self, access: Access) {
  proved require not @resident.has(access.page)

  // This is why the results that earlier releases kept for these settings are still right.
  claim if not @setting.relies_on_stall_to_wake() {
    @is_sweeping == (old @is_sweeping or @setting.memory - @resident.size < @setting.low)
  }

  is_refault = @evicted_at.get(access.page) is some(at) and @evictions - at < @setting.memory

  // The task stalls if taking a page would leave fewer than min free, and reclaims until it
  // wouldn't. If min is all of memory, it can only get as far as evicting everything.
  is_stall = @free() <= @setting.min
  while @free() <= @setting.min and not @resident.is_empty() { @scan_next() }

  @resident[access.page] = Frame { is_referenced: false, is_dirty: access.is_write }
  @queue.push_back(access.page)
  @counts.peak_resident = max(@counts.peak_resident, @resident.size)

  @counts.accesses += 1
  @counts.faults += 1
  if is_refault { @counts.refaults += 1 }
  if is_stall { @counts.stalls += 1 }

  // A stalled task was below min, and so below low, even if it has just reclaimed its way back.
  wake_below = if is_stall { @setting.high } else { @setting.low }
  if @free() < wake_below and not @is_sweeping {
    @is_sweeping = true
    @counts.sweeps += 1
  }
}

// One step of reclaim, for the sweep or a stalled task. A page that's been used again gets a second
// chance, and a dirty one has to be written back, so an eviction can take three steps.
fn Reclaimer.scan_next(edit self) {
  page = @queue.pop_front() else panic("reclaim only runs while a page is resident")
  edit frame = @resident.get(page) else panic("a queued page is resident")
  if frame.is_referenced {
    frame.is_referenced = false
    @queue.push_back(page)
  } else if frame.is_dirty {
    frame.is_dirty = false
    @queue.push_back(page)
  } else {
    @resident.swap_remove(page)
    @evictions += 1
    @evicted_at[page] = @evictions
  }
}
