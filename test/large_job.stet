// Checks that nothing that a caller may do once for each task takes longer when the job is large,
// since the whole job's time would then be quadratic.

import nearby { Level, Scheduler, Task }

const small = 1000
const large = 200_000
const repeats = 500
const now = MonotonicTime.distant_past()

// A call that visits every task takes up to 200 times as long for the large job.
const allowed_ratio = 10

type Action =
  | ask_status
  | finish_task
  | retry_task
  | join_and_leave
  | cancel_other_job
  | move_job
  | set_delays

// Each round starts a task at home, and passes up the other worker.
fn with_job(size: Size) -> Scheduler {
  var scheduler = Scheduler.new([Level { name: "anywhere", delay: 1s }])
  for machine in ["home", "away"] { scheduler.add_worker(machine, machine) }
  scheduler.add_class("quick", [1ms])
  scheduler.submit("job", List.filled(size, Task { prefers: ["home"] }))
  scheduler
}

fn act(edit scheduler: Scheduler, action: Action) {
  match action {
    :ask_status => if scheduler.status("job")?.stranded != 0 { panic("every task has a worker") }
    :finish_task => scheduler.finish(scheduler.assign(now).assignments[0])
    :retry_task => scheduler.retry(scheduler.assign(now).assignments[0])
    :join_and_leave => {
      scheduler.add_worker("second", "home")
      _ = scheduler.remove_worker("second")
    }
    :cancel_other_job => {
      scheduler.submit("other", [Task {}])
      _ = scheduler.cancel("other")
    }
    :move_job => for class in ["quick", "default"] { scheduler.move_job("job", class) }
    :set_delays => scheduler.set_delays("default", [2s])
  }
}

fn time(edit scheduler: Scheduler, action: Action) -> Duration {
  began = Clock.monotonic()
  for _ in 0..repeats { act(edit scheduler, action) }

  // A shorter time is mostly the clock's rounding.
  max(Clock.monotonic() - began, 20us)
}

// The machine may be busy, so one good try of three is enough.
fn is_fast(action: Action) -> Bool {
  for _ in 0..3 {
    var with_small = with_job(small), with_large = with_job(large)
    (short, long) = (time(edit with_small, action), time(edit with_large, action))
    Console.print("{action.name}: {short} with a small job, and {long} with a large one")
    if long <= short * allowed_ratio { return true }
  }

  false
}

fn main() -> u8 {
  if Action.all.count(action => not is_fast(action)) == 0 { 0 } else { 1 }
}
