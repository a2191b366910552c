// Checks that a worker which no job may use doesn't slow a run, or change it.

import nearby { Scheduler, Task }
import random
import ./load { machine }
import ./timing

const machine_count = 1000
const allowed_ratio = 3
const start = MonotonicTime.distant_past()

// How the second site's workers come to be idle.
type Reason = never_wanted | many | moved_there | tasks_started | tasks_finished | jobs_canceled

// Adds workers and jobs that are kept to the first site.
fn fill_first_site(edit scheduler: Scheduler, slots: Int, job_count: Int, tasks_each: Size) {
  var rng = random.new(1)
  load.add_workers(edit scheduler, machine_count, slots)
  for n in 0..job_count {
    tasks = List.filled_by(tasks_each, _ => Task {
      prefers: List.filled_by(3, _ => machine(rng.below(machine_count))),
      only_in: ["site0"],
    })

    scheduler.submit("job {n}", tasks)
  }
}

fn set_up(reason: Reason, has_idle: Bool) -> Scheduler {
  var scheduler = load.new_scheduler()

  // These jobs want the second site for a time, and each has a task that keeps it unfinished.
  scheduler.add_place("lost")
  if reason is :tasks_started | :tasks_finished | :jobs_canceled {
    for n in 0..100 {
      scheduler.add_worker("early{n}", machine(1000 + n))
      count = if reason == :jobs_canceled { 2 } else { 1 }
      scheduler.submit("early {n}", List.filled(count, Task {}) + [Task { only_in: ["lost"] }])
    }
  }

  for each in scheduler.assign(start).assignments {
    if reason == :jobs_canceled { _ = scheduler.cancel(each.job) }
    if reason == :tasks_finished {
      scheduler.finish(each)
      _ = scheduler.remove_worker(each.worker)
    }
  }

  fill_first_site(edit scheduler, slots: 1, job_count: 1000, tasks_each: 10)
  if not has_idle { return scheduler }

  scheduler.add_worker("idle", machine(if reason == :moved_there { 0 } else { 1000 }))
  scheduler.move_worker("idle", machine(1000))
  if reason == :many {
    for n in 1001..5000 { scheduler.add_worker("idle{n}", machine(n)) }
  }

  scheduler
}

// Two schedulers that differ only in their idle workers.
data Comparison { title: Text, without: Scheduler, with_idle: Scheduler }

fn comparison_for(reason: Reason) -> Comparison {
  Comparison {
    title: reason.name,
    without: set_up(reason, has_idle: false),
    with_idle: set_up(reason, has_idle: true),
  }
}

fn at_full_size() -> Comparison {
  var without = load.new_scheduler()
  fill_first_site(edit without, slots: 8, job_count: 2000, tasks_each: 50)
  var with_idle = copy without
  with_idle.add_worker("idle", machine(1000))
  Comparison { title: "full size", without, with_idle }
}

fn is_fast(comparison: Comparison) -> Bool {
  Comparison { title, without, with_idle } = comparison
  usual = load.run(copy without) else panic("the run took an hour")
  run = load.run(copy with_idle, limit: usual.time * allowed_ratio) else {
    Console.print("{title}: too slow, against {usual.time} without")
    return false
  }

  if run.finished != usual.finished { panic("every assignment should be the same") }
  Console.print("{title}: {run.time} for {run.finished.size} tasks, against {usual.time} without")
  true
}

fn main() -> u8 {
  timing.check_each(Reason.all.map(comparison_for) + [at_full_size()], is_fast)
}
