// Checks that nothing that a caller may do once for each task takes longer when the job is large,
// since the whole job's time would then be quadratic.

import nearby { Scheduler, Task }
import ./growth { at_home, now }
import ./timing

const small = 1000
const large = 200_000

type Action =
  | ask_status
  | finish_task
  | retry_task
  | join_and_leave
  | cancel_other_job
  | move_job
  | set_delays

fn with_job(size: Size) -> Scheduler {
  var scheduler = growth.home_and_away()
  scheduler.add_class("quick", [1ms])
  scheduler.submit("job", List.filled(size, at_home))
  scheduler
}

fn act(edit scheduler: Scheduler, action: Action) {
  match action {
    :ask_status => if scheduler.status("job")?.stranded != 0 { panic("every task has a worker") }
    :finish_task => scheduler.finish(scheduler.assign(now).assignments[0])
    :retry_task => scheduler.retry(scheduler.assign(now).assignments[0])
    :join_and_leave => {
      scheduler.add_worker("second", "home")
      _ = scheduler.remove_worker("second")
    }
    :cancel_other_job => {
      scheduler.submit("other", [Task {}])
      _ = scheduler.cancel("other")
    }
    :move_job => for class in ["quick", "default"] { scheduler.move_job("job", class) }
    :set_delays => scheduler.set_delays("default", [2s])
  }
}

fn is_fast(action: Action) -> Bool {
  title = "{action.name} with a large job"
  growth.is_as_fast(
    title,
    with_job(small),
    with_job(large),
    (scheduler, _) => act(edit scheduler, action),
  )
}

fn main() -> u8 { timing.check_each(Action.all, is_fast) }
