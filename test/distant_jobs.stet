// Checks that jobs with no data near a worker don't slow its joining, moving or leaving.

import nearby { Scheduler, Task }
import ./load { machine }
import ./timing { keeps_to_ratio }

const job_count = 10_000
const joins = 40_000
const moves = 1000
const allowed_ratio = 5

// These are made in order, each to the first `count` workers.
table Change       | count: Int {
  join             | joins
  move_in_rack     | moves
  move_to_new_site | moves
  leave            | joins
}

type Wish = data_elsewhere | data_with_no_worker | kept_elsewhere | no_preference

fn task_for(wish: Wish) -> Task {
  match wish {
    :data_elsewhere => Task { prefers: ["store/r/m"] }
    :data_with_no_worker => Task { prefers: ["lost"] }
    :kept_elsewhere => Task { only_in: ["store"] }
    :no_preference => Task {}
  }
}

fn set_up(tasks: [Task]) -> Scheduler {
  var scheduler = load.new_scheduler()
  scheduler.add_worker("store", "store/r/m")
  scheduler.add_place("lost")
  for n in 0..job_count { scheduler.submit("job {n}", tasks) }
  scheduler
}

fn make(edit scheduler: Scheduler, change: Change, n: Int) {
  match change {
    :join => scheduler.add_worker("w{n}", machine(n))
    :move_in_rack => scheduler.move_worker("w{n}", "{machine(n)}b")
    :move_to_new_site => scheduler.move_worker("w{n}", "new{n}/r/m")
    :leave => _ = scheduler.remove_worker("w{n}")
  }
}

// Stops early once it has taken longer than `limit`.
fn time(edit scheduler: Scheduler, change: Change, limit: Duration = 1h) -> Duration {
  began = Clock.monotonic()
  for n in 0..change.count {
    make(edit scheduler, change, n)
    if Clock.monotonic() - began > limit { break }
  }

  Clock.monotonic() - began
}

fn is_fast(wish: Wish) -> Bool {
  // A job with no tasks is over at once.
  var without = set_up([]), with_jobs = set_up([task_for(wish)])
  Change.all.all(change => {
    usual = time(edit without, change)
    taken = time(edit with_jobs, change, limit: usual * allowed_ratio)
    keeps_to_ratio("{change.name}, {wish.name}", taken, usual, allowed_ratio)
  })
}

fn main() -> u8 { timing.check_each(Wish.all, is_fast) }
