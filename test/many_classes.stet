// Checks that neither a round nor any call on one class takes longer when there are many classes,
// since a program may give every job its own.

import nearby { Scheduler }
import ./growth { at_home, now, repeats }
import ./timing

const few = 10
const many = 100_000

type Action = start_task | cancel_paused_job | move_job | set_delays | read_report | add_class

// The job is in the last class.
fn with_classes(count: Size) -> Scheduler {
  var scheduler = growth.home_and_away()
  for n in 1..count { scheduler.add_class("class {n}", [2s]) }
  scheduler.add_class("last", [3s])
  scheduler.submit("job", List.filled(repeats, at_home), class: "last")
  scheduler
}

fn act(edit scheduler: Scheduler, action: Action, n: Int) {
  match action {
    :start_task => scheduler.finish(scheduler.assign(now).assignments[0])
    :cancel_paused_job => {
      scheduler.submit("other", [at_home, at_home], class: "last")
      _ = scheduler.assign(now)
      _ = scheduler.cancel("other")
    }
    :move_job => scheduler.move_job("job", if n % 2 == 0 { "default" } else { "last" })
    :set_delays => scheduler.set_delays("last", [1s * n])
    :read_report => if scheduler.class_report("last") is none { panic("that class was added") }
    :add_class => scheduler.add_class("new {n}", [1s])
  }
}

fn is_fast(action: Action) -> Bool {
  title = "{action.name} with many classes"
  growth.is_as_fast(
    title,
    with_classes(few),
    with_classes(many),
    (scheduler, n) => act(edit scheduler, action, n),
  )
}

fn main() -> u8 { timing.check_each(Action.all, is_fast) }
