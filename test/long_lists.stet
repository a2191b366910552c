// Checks that a task's preferences and its requirement cost their sum to submit, and not their
// product.

import nearby { Level, Scheduler, Task }

const size = 2000

// Trying each preference with each requirement takes about a thousand times as long.
const allowed_ratio = 20

fn machines() -> List<Text> {
  List.filled_by(size, n => "site{n / 1000}/rack{n / 40}/m{n}")
}

fn time(edit scheduler: Scheduler, task: Task) -> Duration {
  began = Clock.monotonic()
  scheduler.submit("job", [task])
  _ = scheduler.cancel("job")
  Clock.monotonic() - began
}

// The machine may be busy, so one good try of three is enough.
fn is_fast(title: Str, prefers: [Text], only_in: [Text]) -> Bool {
  var scheduler = Scheduler.new(["rack", "site", "anywhere"].map(name => Level { name, delay: 1s }))
  for path in prefers + only_in { scheduler.add_place(path) }
  for _ in 0..3 {
    apart = time(edit scheduler, Task { prefers }) + time(edit scheduler, Task { only_in })
    together = time(edit scheduler, Task { prefers, only_in })
    Console.print("{title}: {apart} apart, and {together} together")
    if together <= apart * allowed_ratio { return true }
  }

  false
}

fn main() -> u8 {
  if is_fast("machines", machines(), machines()) { 0 } else { 1 }
}
