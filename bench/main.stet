// Times the scheduler on a large cluster, in the situations that cost it most.

import nearby { Scheduler, Task }
import random { Rng }
import /test/load { machine }
import /test/timing { time_of }

const machine_count = 5000
const slots = 8

fn cluster() -> Scheduler {
  var scheduler = load.new_scheduler()
  load.add_workers(edit scheduler, machine_count, slots)
  scheduler
}

// Each task's data is on three of the first `spread` machines.
fn tasks(edit rng: Rng, count: Size, spread: Int) -> List<Task> {
  List.filled_by(count, _ => Task { prefers: List.filled_by(3, _ => machine(rng.below(spread))) })
}

fn run(title: Str, job_count: Int, tasks_each: Size, spread: Int = machine_count) {
  var scheduler = cluster(), rng = random.new(1)
  submitting = time_of(() => {
    for n in 0..job_count {
      scheduler.submit("job {n}", tasks(edit rng, tasks_each, spread))
    }
  })

  load.Run { time, finished } = load.run(scheduler) else panic("the run took an hour")
  if finished.size != job_count * tasks_each { panic("every task should have run once") }
  Console.print("{title}: {submitting} to submit, then {(time / finished.size).micros()} us a task")
}

// One task holds out against half of the cluster, while the others have lost their site and needn't
// wait. They have to find the workers that it isn't closer to.
fn lose_a_site() {
  var scheduler = cluster()
  scheduler.add_place("lost")
  now = Clock.monotonic()
  homes = [0, 1000, 2000].map(n => machine(n))
  scheduler.submit("blocker", List.filled(homes.size * slots, Task { only_in: homes }))
  _ = scheduler.assign(now)

  scheduler.submit(
    "job",
    List.filled(20_000, Task { prefers: ["lost"] }) + [Task { prefers: homes }],
  )
  started = scheduler.assign(now).assignments.size
  Console.print("a round that starts {started} tasks from a lost site: {Clock.monotonic() - now}")
  repeat_round(edit scheduler, now, "while that job holds out")
}

// The data is on every other machine, and just those are busy, so no search can skip ahead.
fn alternate_machines() {
  var scheduler = cluster()
  now = Clock.monotonic()
  homes = List.filled_by(machine_count / 2, n => machine(2 * n))
  for slot in 0..slots {
    scheduler.submit("blocker {slot}", homes.map(home => Task { only_in: [home] }))
  }

  _ = scheduler.assign(now)

  for n in 0..100 {
    scheduler.submit("job {n}", homes.map(home => Task { prefers: [home] }))
  }

  _ = scheduler.assign(now)
  repeat_round(edit scheduler, now, "while 100 jobs pass up every other machine")
}

fn repeat_round(edit scheduler: Scheduler, now: MonotonicTime, title: Str) {
  began = Clock.monotonic()
  if scheduler.assign(now).assignments.size > 0 { panic("nothing has changed") }
  Console.print("each further round {title}: {Clock.monotonic() - began}")
}

fn main() {
  lose_a_site()
  alternate_machines()
  run("1 job of 500,000 tasks", 1, 500_000)
  run("100 jobs of 2,000 tasks", 100, 2000)
  run("2,000 jobs of 50 tasks", 2000, 50)
  run("100 jobs of 1,000 tasks whose data is on one rack", 100, 1000, spread: 40)
  run("1,000 jobs of 50 tasks whose data is on one rack", 1000, 50, spread: 40)
}
