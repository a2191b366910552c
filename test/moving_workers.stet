// Checks that moving a worker takes about as long as removing it and adding it again, or less.

import nearby { Level, Scheduler, Task }
import ./timing { keeps_to_ratio, time_of }

const workers = 2000
const tasks_each = 10

// This leaves room for noise. A move that visits every task or worker takes far longer.
const allowed_ratio = 2

// A worker that's alone empties its machine, so the tasks with data there are indexed again.
table Situation | is_busy: Bool | is_alone: Bool {
  free          | false         | false
  busy          | true          | false
  free_alone    | false         | true
  busy_alone    | true          | true
}

type Way = move | remove_and_add

fn set_up(situation: Situation) -> Scheduler {
  var scheduler = Scheduler.new(["rack", "anywhere"].map(name => Level { name, delay: 1s }))
  for n in 0..workers {
    scheduler.add_worker("w{n}", "rack{n}/old")
    if not situation.is_alone { scheduler.add_worker("neighbor{n}", "rack{n}/old") }
  }

  tasks = List.filled_by(workers * tasks_each, i => {
    rack = "rack{i % workers}"
    Task { prefers: ["{rack}/old"], only_in: [rack] }
  })

  scheduler.submit("job", tasks)
  if situation.is_busy { _ = scheduler.assign(MonotonicTime.distant_past()) }
  scheduler
}

fn relocate(edit scheduler: Scheduler, way: Way, name: Str, machine: Str) {
  match way {
    :move => scheduler.move_worker(name, machine)
    :remove_and_add => {
      _ = scheduler.remove_worker(name)
      scheduler.add_worker(name, machine)
    }
  }
}

fn time(situation: Situation, way: Way) -> Duration {
  var scheduler = set_up(situation)
  time_of(() => {
    for n in 0..workers { relocate(edit scheduler, way, "w{n}", "rack{n}/new") }
  })
}

fn is_fast(situation: Situation) -> Bool {
  (moved, replaced) = (time(situation, :move), time(situation, :remove_and_add))
  keeps_to_ratio("moving, {situation.name}", moved, replaced, allowed_ratio)
}

fn main() -> u8 { timing.check_each(Situation.all, is_fast) }
