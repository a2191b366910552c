// Checks that submitting a task takes time in proportion to the places that it names, however its
// preferences and its requirement overlap.

import nearby { Level, Scheduler, Task }
import ./timing { keeps_to_ratio, time_of }

const size = 2000

// The same places, shared out among many tasks, measure the machine. Trying each preference with
// each requirement takes hundreds of times as long as that.
const allowed_ratio = 10

type Shape = machines | their_racks | one_site | other_sites

fn paths(shape: Shape) -> List<Text> {
  List.filled_by(size, n => match shape {
    :machines => "east/rack{n}/m"
    :their_racks => "east/rack{n}"
    :one_site => "east"
    :other_sites => "site{n}"
  })
}

fn time(edit scheduler: Scheduler, tasks: [Task]) -> Duration {
  time_of(() => {
    scheduler.submit("job", tasks)
    _ = scheduler.cancel("job")
  })
}

fn is_fast(preferred: Shape, allowed: Shape) -> Bool {
  var scheduler = Scheduler.new(["rack", "site", "anywhere"].map(name => Level { name, delay: 1s }))
  (prefers, only_in) = (paths(preferred), paths(allowed))
  for path in prefers + only_in { scheduler.add_place(path) }

  shared_out = List.filled_by(size, n => Task { prefers: [prefers[n]], only_in: [only_in[n]] })
  many = time(edit scheduler, shared_out)
  one = time(edit scheduler, [Task { prefers, only_in }])
  keeps_to_ratio("{preferred.name} in {allowed.name}, as one task", one, many, allowed_ratio)
}

fn main() -> u8 {
  pairs = Shape.all.flat_map(preferred => Shape.all.map(allowed => (preferred, allowed)))
  timing.check_each(pairs, ((preferred, allowed)) => is_fast(preferred, allowed))
}
