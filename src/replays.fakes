// Helpers for tests that need a replay to take a while.

// With these four workers, a replay takes a second, unless its memory size is from `sizes_taking`.
pub fn add_slow_workers(edit router: http.Router<Text>) {
  router.background(() => run_workers(job => {
    if job.setting.memory == size_that_panics { panic("this replay is meant to panic") }
    ms = job.setting.memory / sizes_per_ms
    _ = tasks.sleep(if ms > 0 { Duration.from_ms(ms) } else { 1s })
    work(job)
  }))
}

pub const size_that_panics = 999_999

const sizes_per_ms = 1_000_000

// The first of a million memory sizes whose replays take this long.
pub fn sizes_taking(time: Duration) -> Int { time.ms() * sizes_per_ms }
