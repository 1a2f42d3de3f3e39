// The pages that the reclaimer has in memory, and when it evicted the others.
import ./meaning { Page, Pages }
import ./reclaimer { Access }

data Frame { is_referenced: Bool, is_dirty: Bool }

pub type ResidentSet {
  frames: Map<u64, Frame> = Map(),
  queue: Deque<u64> = Deque(),  // starting with the next page to be scanned
  pub readonly evictions: Int = 0,
  evicted_at: Map<u64, Int> = Map(),  // the value of `evictions` just after each page's latest one
  pub readonly evicted: ProofOnly<List<u64>> = proof_only([]),  // in order, with repeats
}
  // The queue has each resident page once, and no other page.
  claim @queue.size == @frames.size
  claim every page: u64 {
    @queue.count(queued => queued == page) == Int(@frames.has(page))
  }
  // `evicted_at` has the latest place of each page in `evicted`.
  claim @evictions == @evicted.size
  claim every page, at in @evicted_at { 0 < at <= @evicted.size and @evicted[at - 1] == page }
  claim every i in 0..@evicted.size { @evicted_at.get(@evicted[i]) is some(at) and at > i }

pub spec fn ResidentSet.meaning(self) -> Pages {
  claim result.queue.size == @size() and result.evicted == @evicted

  queue = @queue.map(number => {
    frame = @frames.get(number) else Frame { is_referenced: false, is_dirty: false }
    Page { number, is_referenced: frame.is_referenced, is_dirty: frame.is_dirty }
  })

  Pages { queue, evicted: @evicted }
}

pub fn ResidentSet.new() -> ResidentSet { ResidentSet {} }

pub fn ResidentSet.size(self) -> Size { @frames.size }

pub fn ResidentSet.has(self, page: u64) -> Bool { @frames.has(page) }

// Whether `page` was among the last `count` to be evicted.
pub fn ResidentSet.was_just_evicted(self, page: u64, count: Size) -> Bool {
  claim result == @evicted[max(@evicted.size - count, 0)..].has(page)

  @evicted_at.get(page) is some(at) and @evictions - at < count
}

// Records an access to a resident page. Returns false if the page isn't resident.
pub fn ResidentSet.touch(edit self, access: Access) -> Bool {
  claim result == (old self).meaning().has(access.page)
  claim @meaning()
    == if result { (old self).meaning().after_hit(access) } else { (old self).meaning() }

  edit frame = @frames.get(access.page) else return false
  frame.is_referenced = true
  if access.is_write { frame.is_dirty = true }
  true
}

pub fn ResidentSet.add(edit self, access: Access) {
  proved require not @has(access.page)
  claim @meaning() == (old self).meaning().with_new(access)

  @frames[access.page] = Frame { is_referenced: false, is_dirty: access.is_write }
  @queue.push_back(access.page)
}

// One step of reclaim, for the sweep or a stalled task. A page that's been used again gets a second
// chance, and a dirty one has to be written back, so an eviction can take three steps.
pub fn ResidentSet.scan_next(edit self) {
  proved require @size() > 0 and @evictions < Int.max_value()
  claim never panics
  claim @size() + @evictions == (old self).size() + old @evictions
  claim (old self).size() - 1 <= @size() <= (old self).size()
  claim every page: u64 {
    if @has(page) { (old self).has(page) }
  }

  claim @meaning() == (old self).meaning().after_step()

  page = @queue.pop_front() else panic("reclaim only runs while a page is resident")
  edit frame = @frames.get(page) else panic("a queued page is resident")
  if frame.is_referenced {
    frame.is_referenced = false
    @queue.push_back(page)
  } else if frame.is_dirty {
    frame.is_dirty = false
    @queue.push_back(page)
  } else {
    @frames.swap_remove(page)
    @evictions += 1
    @evicted_at[page] = @evictions
    @evicted = proof_only(@evicted + [page])
  }
}
