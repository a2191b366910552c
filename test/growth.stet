// Checks that a call takes no longer in a large scheduler than in a small one.

import nearby { Level, Problem, Scheduler, Task }
import ./timing { keeps_to_ratio, time_of }

pub const repeats = 500
pub const now = MonotonicTime.distant_past()
pub const at_home = Task { prefers: ["home"] }

// A call that visits everything takes hundreds of times as long in the large one.
const allowed_ratio = 10

// With tasks that are `at_home`, each round starts one there, and passes up the other worker.
pub fn home_and_away() -> Scheduler {
  var scheduler = Scheduler.new([Level { name: "anywhere", delay: 1s }])
  for machine in ["home", "away"] { scheduler.add_worker(machine, machine) }
  scheduler
}

// `act` is told how many times it has acted on that scheduler before.
pub fn is_as_fast(
  title: Str,
  take small: Scheduler,
  take large: Scheduler,
  act: fn(edit Scheduler, Int) fails Problem,
) -> Bool {
  usual = time_repeats(edit small, act)
  keeps_to_ratio(title, time_repeats(edit large, act), usual, allowed_ratio)
}

fn time_repeats(edit scheduler: Scheduler, act: fn(edit Scheduler, Int) fails Problem) -> Duration {
  taken = time_of(() => {
    for n in 0..repeats { act(edit scheduler, n) }
  })

  // A shorter time is mostly the clock's rounding.
  max(taken, 20us)
}
