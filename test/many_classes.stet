// Checks that neither a round nor any call on one class takes longer when there are many classes,
// since a program may give every job its own.

import nearby { Level, Scheduler, Task }

const few = 10
const many = 100_000
const repeats = 500
const now = MonotonicTime.distant_past()

// A call that visits every class takes hundreds of times as long when there are many.
const allowed_ratio = 10

type Action = start_task | cancel_paused_job | move_job | set_delays | read_report | add_class

const at_home = Task { prefers: ["home"] }

// Each round starts a task at home, and passes up the other worker. The job is in the last class.
fn with_classes(count: Size) -> Scheduler {
  var scheduler = Scheduler.new([Level { name: "anywhere", delay: 1s }])
  for machine in ["home", "away"] { scheduler.add_worker(machine, machine) }
  for n in 1..count { scheduler.add_class("class {n}", [2s]) }
  scheduler.add_class("last", [3s])
  scheduler.submit("job", List.filled(repeats, at_home), class: "last")
  scheduler
}

fn act(edit scheduler: Scheduler, action: Action, n: Int) {
  match action {
    :start_task => scheduler.finish(scheduler.assign(now).assignments[0])
    :cancel_paused_job => {
      scheduler.submit("other", [at_home, at_home], class: "last")
      _ = scheduler.assign(now)
      _ = scheduler.cancel("other")
    }
    :move_job => scheduler.move_job("job", if n % 2 == 0 { "default" } else { "last" })
    :set_delays => scheduler.set_delays("last", [1s * n])
    :read_report => if scheduler.class_report("last") is none { panic("that class was added") }
    :add_class => scheduler.add_class("new {n}", [1s])
  }
}

fn time(edit scheduler: Scheduler, action: Action) -> Duration {
  began = Clock.monotonic()
  for n in 0..repeats { act(edit scheduler, action, n) }

  // A shorter time is mostly the clock's rounding.
  max(Clock.monotonic() - began, 20us)
}

// The machine may be busy, so one good try of three is enough.
fn is_fast(action: Action) -> Bool {
  for _ in 0..3 {
    var with_few = with_classes(few), with_many = with_classes(many)
    (short, long) = (time(edit with_few, action), time(edit with_many, action))
    Console.print("{action.name}: {short} with a few classes, and {long} with many")
    if long <= short * allowed_ratio { return true }
  }

  false
}

fn main() -> u8 {
  if Action.all.count(action => not is_fast(action)) == 0 { 0 } else { 1 }
}
