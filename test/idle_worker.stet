// Checks that a worker which no job may use doesn't slow a run, or change it.

import nearby { Scheduler, Task }
import random
import ./load { machine }

const machine_count = 1000
const allowed_ratio = 3

// Every job is kept to the first site.
fn busy_site(slots: Int, job_count: Int, tasks_each: Size) -> Scheduler {
  var scheduler = load.new_scheduler(), rng = random.new(1)
  for n in 0..machine_count * slots { scheduler.add_worker("w{n}", machine(n / slots)) }
  for n in 0..job_count {
    tasks = List.filled_by(tasks_each, _ => Task {
      prefers: List.filled_by(3, _ => machine(rng.below(machine_count))),
      only_in: ["site0"],
    })

    scheduler.submit("job {n}", tasks)
  }

  scheduler
}

// The machine may be busy, so one good try of three is enough.
fn is_fast(title: Str, without: Scheduler, with_idle: Scheduler) -> Bool {
  for _ in 0..3 {
    usual = load.run(copy without) else panic("the run took an hour")
    run = load.run(copy with_idle, limit: usual.time * allowed_ratio) else {
      Console.print("{title}: too slow, against {usual.time} without")
      continue
    }

    if run.finished != usual.finished { panic("every assignment should be the same") }
    Console.print("{title}: {run.time} for {run.finished.size} tasks, against {usual.time} without")
    return true
  }

  false
}

fn main() -> u8 {
  without = busy_site(slots: 8, job_count: 2000, tasks_each: 50)
  var with_idle = copy without
  with_idle.add_worker("idle", machine(1000))
  if is_fast("one in another site", without, with_idle) { 0 } else { 1 }
}
