// Checks that asking for a job's status takes no longer when the job is large. A caller may ask
// after every task.

import nearby { Level, Scheduler, Task }

const small = 1000
const large = 200_000
const repeats = 500

// A call that visits every task takes up to 200 times as long for the large job.
const allowed_ratio = 10

fn with_job(size: Size) -> Scheduler {
  var scheduler = Scheduler.new([Level { name: "anywhere", delay: 1s }])
  for machine in ["home", "away"] { scheduler.add_worker(machine, machine) }
  scheduler.submit("job", List.filled(size, Task { prefers: ["home"] }))
  scheduler
}

fn time(scheduler: Scheduler) -> Duration {
  began = Clock.monotonic()
  for _ in 0..repeats {
    if scheduler.status("job")?.stranded != 0 { panic("every task has a worker") }
  }

  max(Clock.monotonic() - began, 10us)
}

// The machine may be busy, so one good try of three is enough.
fn main() -> u8 {
  for _ in 0..3 {
    (short, long) = (time(with_job(small)), time(with_job(large)))
    Console.print("status: {short} with a small job, and {long} with a large one")
    if long <= short * allowed_ratio { return 0 }
  }

  1
}
