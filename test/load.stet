// The cluster and the loop that the benchmark shares with the scripts which time a whole run.

import nearby { Assignment, Level, Scheduler }
import random

pub fn machine(n: Int) -> Text { "site{n / 1000}/rack{n / 40}/m{n}" }

pub fn new_scheduler() -> Scheduler {
  Scheduler.new([
    Level { name: "rack", delay: 1s },
    Level { name: "site", delay: 2s },
    Level { name: "anywhere", delay: 3s },
  ])
}

// Adds `slots` workers on each of the first machines.
pub fn add_workers(edit scheduler: Scheduler, machine_count: Int, slots: Int) {
  for n in 0..machine_count * slots { scheduler.add_worker("w{n}", machine(n / slots)) }
}

// `finished` is in the order that the tasks ended.
pub data Run { time: Duration, finished: List<Assignment> }

// Runs the jobs to the end, with a round after each task that finishes. Returns none as soon as
// that has taken longer than `limit`.
pub fn run(take scheduler: Scheduler, limit: Duration = 1h) -> Run? {
  began = Clock.monotonic()
  var rng = random.new(1), now = MonotonicTime.distant_past()
  var running = List<Assignment>(), finished = List<Assignment>()
  while Clock.monotonic() - began <= limit {
    round = scheduler.assign(now)
    running.extend(round.assignments)
    if running.is_empty() {
      now = round.call_again_at else return Run { time: Clock.monotonic() - began, finished }
    } else {
      ended = running.swap_remove(rng.below(running.size))
      scheduler.finish(ended)
      finished.push(ended)
      now += 1ms
    }
  }

  none
}
