// Simulates one workload on a busy cluster with more and more patience, to show what waiting buys.
// `simulate_with` is the loop that a real program would run, with its clock and workers made up.

import nearby { Assignment, Level, Report, Scheduler, Task }
import random
import unicode

// A task takes longer the farther it is from its data.
const run_times: List<Duration> = [10s, 14s, 20s, 30s]

data Arrival { after: Duration, tasks: List<Task> }
data Running { assignment: Assignment, ends_at: MonotonicTime }
data Outcome { report: Report, mean_job_time: Duration }

// Two sites, each with five racks of six machines.
fn machine_paths() -> List<Text> {
  List.filled_by(60, n => "site{n / 30}/rack{n / 6 % 5}/m{n % 6}")
}

// Small jobs that arrive at random. Each task's data is on two machines, and one job in eight reads
// a popular file that's on just a few.
fn workload() -> List<Arrival> {
  machines = machine_paths()
  var rng = random.new(7), after = 0s
  List.filled_by(400, _ => {
    after += 1ms * rng.below(1400)
    count = rng.between(1, 10)
    holders = machines[..if rng.below(8) == 0 { 3 } else { machines.size }]
    Arrival { after, tasks: List.filled_by(count, _ => Task { prefers: rng.sample(holders, 2) }) }
  })
}

fn simulate_with(rack_delay: Duration) -> Outcome {
  var scheduler = Scheduler.new([
    Level { name: "rack", delay: rack_delay },
    Level { name: "site", delay: rack_delay * 2 },
    Level { name: "anywhere", delay: rack_delay * 3 },
  ])

  for machine in machine_paths() {
    for slot in 0..2 { scheduler.add_worker("{machine}#{slot}", machine) }
  }

  arrivals = workload()
  start = Clock.monotonic()
  var now = start, arrived = 0, running = List<Running>(), job_time = 0s
  loop {
    // Tell the scheduler what has happened.
    while arrivals.get(arrived) is some(job) and start + job.after <= now {
      scheduler.submit("job {arrived}", job.tasks)
      job_time -= job.after
      arrived += 1
    }

    for each in running {
      if each.ends_at > now { continue }
      scheduler.finish(each.assignment)
      if scheduler.status(each.assignment.job) is none { job_time += now - start }
    }

    running.retain(each => each.ends_at > now)

    // Start what it decides.
    round = scheduler.assign(now)
    for assignment in round.assignments {
      running.push(Running { assignment, ends_at: now + run_times[assignment.distance] })
    }

    // Sleep until something else happens, or until it asked to be called again.
    var next = running.map(each => each.ends_at)
    if arrivals.get(arrived) is some(job) { next.push(start + job.after) }
    if round.call_again_at is some(time) { next.push(time) }
    now = next.min() else break
  }

  Outcome { report: scheduler.report, mean_job_time: job_time / arrivals.size }
}

fn summary(rack_delay: Duration, outcome: Outcome) -> List<Text> {
  counts = List.filled_by(run_times.size, distance => outcome.report.tasks_at(distance))
  total = F64(counts.sum())
  var cells: List<Text> = ["{rack_delay}"]
  for count in counts { cells.push("{(100.0 * F64(count) / total).to_fixed(0)}%") }
  cells.push("{(outcome.report.waited().float_seconds() / total).to_fixed(2)}s")
  cells.push("{outcome.mean_job_time.float_seconds().to_fixed(1)}s")
  cells
}

fn main() {
  var lines: List<List<Text>> = [
    ["rack delay", "preferred", "rack", "site", "anywhere", "wait per task", "time per job"],
  ]

  for delay in [0s, 1s, 3s, 10s, 30s, 2m] { lines.push(summary(delay, simulate_with(delay))) }
  Console.print(unicode.format_table(lines, List.filled(7, unicode.Align.right)))
  Console.print("The report for a rack delay of 3s:\n{simulate_with(3s).report}")
}
