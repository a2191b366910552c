// Checks that jobs with no data near a worker don't slow its joining or moving.

import nearby { Scheduler, Task }
import ./load { machine }

const job_count = 10_000
const joins = 40_000
const moves = 1000
const allowed_ratio = 5

table Change | count: Int {
  join       | joins
  move       | moves
}

fn set_up(tasks: [Task]) -> Scheduler {
  var scheduler = load.new_scheduler()
  scheduler.add_worker("store", "store/r/m")
  for n in 0..job_count { scheduler.submit("job {n}", tasks) }
  scheduler
}

fn make(edit scheduler: Scheduler, change: Change, n: Int) {
  match change {
    :join => scheduler.add_worker("w{n}", machine(n))
    :move => scheduler.move_worker("w{n}", "{machine(n)}b")
  }
}

// Stops early once it has taken longer than `limit`.
fn time(edit scheduler: Scheduler, change: Change, limit: Duration = 1h) -> Duration {
  began = Clock.monotonic()
  for n in 0..change.count {
    make(edit scheduler, change, n)
    if Clock.monotonic() - began > limit { break }
  }

  Clock.monotonic() - began
}

fn is_fast(title: Str, task: Task) -> Bool {
  // A job with no tasks is over at once.
  var without = set_up([]), with_jobs = set_up([task])
  for change in Change.all {
    usual = time(edit without, change)
    taken = time(edit with_jobs, change, limit: usual * allowed_ratio)
    if taken > usual * allowed_ratio {
      Console.print("{change.name} {title}: too slow, against {usual} with no jobs")
      return false
    }

    Console.print("{change.name} {title}: {taken}, against {usual} with no jobs")
  }

  true
}

// The machine may be busy, so one good try of three is enough.
fn main() -> u8 {
  if [1, 2, 3].any(_ => is_fast("far from the data", Task { prefers: ["store/r/m"] })) {
    0
  } else {
    1
  }
}
