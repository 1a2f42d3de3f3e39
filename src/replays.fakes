// Helpers for tests that need a replay to take a while.

// With these four workers, every replay takes a second.
pub fn add_slow_workers(edit router: http.Router<Text>) {
  router.background(() => tasks.each_index(worker_count, _ => work_queue.worker(Queue, job => {
    _ = tasks.sleep(1s)
    work(job)
  })))
}
