// Simulates one workload on a busy cluster with more and more patience, to show what waiting buys.
// Then it compares shared and separate delays on a mix of short queries and long scans.
// `run_jobs` is the loop that a real program would run, with its clock and workers made up.

import nearby { Assignment, Level, Report, Scheduler, Task }
import random
import unicode

// A task takes longer the farther it is from its data.
const run_time_percents: List<Int> = [100, 140, 200, 300]

// `run_time` is how long each task takes next to its data.
data Arrival { after: Duration, class: Text, run_time: Duration, tasks: List<Task> }
data Running { assignment: Assignment, ends_at: MonotonicTime }
data Outcome { report: Report, mean_job_time: Duration }
data MixedOutcome { queries: Outcome, scans: Outcome }

// Two sites, each with five racks of six machines.
fn machine_paths() -> List<Text> {
  List.filled_by(60, n => "site{n / 30}/rack{n / 6 % 5}/m{n % 6}")
}

// Small jobs that arrive at random. Each task's data is on two machines, and one job in eight reads
// a popular file that's on just a few.
fn workload() -> List<Arrival> {
  machines = machine_paths()
  var rng = random.new(7), after = 0s
  List.filled_by(400, _ => {
    after += 1ms * rng.below(1400)
    count = rng.between(1, 10)
    holders = machines[..if rng.below(8) == 0 { 3 } else { machines.size }]
    tasks = List.filled_by(count, _ => Task { prefers: rng.sample(holders, 2) })
    Arrival { after, class: "default", run_time: 10s, tasks }
  })
}

// Small queries with 1 s tasks, and one job in twenty that's a larger scan with 20 s tasks.
fn mixed_workload() -> List<Arrival> {
  machines = machine_paths()
  var rng = random.new(7), after = 0s
  List.filled_by(1000, _ => {
    after += 1ms * rng.below(1400)
    (class, run_time, count) = if rng.below(20) == 0 { ("scan", 20s, 20) } else { ("query", 1s, 3) }
    tasks = List.filled_by(count, _ => Task { prefers: rng.sample(machines, 2) })
    Arrival { after, class, run_time, tasks }
  })
}

fn delays(rack_delay: Duration) -> List<Duration> { [rack_delay, rack_delay * 2, rack_delay * 3] }

fn cluster(rack_delay: Duration, slots: Int) -> Scheduler {
  [rack, site, anywhere] = delays(rack_delay) else panic("there are three levels")
  var scheduler = Scheduler.new([
    Level { name: "rack", delay: rack },
    Level { name: "site", delay: site },
    Level { name: "anywhere", delay: anywhere },
  ])

  for machine in machine_paths() {
    for slot in 0..slots { scheduler.add_worker("{machine}#{slot}", machine) }
  }

  scheduler
}

// Runs the jobs to the end, and returns the outcome for each class that had any.
fn run_jobs(take scheduler: Scheduler, arrivals: [Arrival]) -> Map<Text, Outcome> {
  var jobs = Map<Text, Arrival>(), job_time = Map<Text, Duration>()
  start = Clock.monotonic()
  var now = start, arrived = 0, running = List<Running>()
  loop {
    // Tell the scheduler what has happened.
    while arrivals.get(arrived) is some(job) and start + job.after <= now {
      name = "job {arrived}"
      scheduler.submit(name, job.tasks, class: job.class)
      jobs[name] = job
      arrived += 1
    }

    for each in running {
      if each.ends_at > now { continue }
      scheduler.finish(each.assignment)
      if scheduler.status(each.assignment.job) is none {
        job = jobs[each.assignment.job]
        job_time.get_or_insert(job.class, 0s) += now - (start + job.after)
      }
    }

    running.retain(each => each.ends_at > now)

    // Start what it decides.
    round = scheduler.assign(now)
    for assignment in round.assignments {
      run_time = jobs[assignment.job].run_time * run_time_percents[assignment.distance] / 100
      running.push(Running { assignment, ends_at: now + run_time })
    }

    // Sleep until something else happens, or until it asked to be called again.
    var next = running.map(each => each.ends_at)
    if arrivals.get(arrived) is some(job) { next.push(start + job.after) }
    if round.call_again_at is some(time) { next.push(time) }
    now = next.min() else break
  }

  Map.of_pairs(job_time.map((class, total) => {
    report = scheduler.class_report(class) else panic("a job was submitted in it")
    (class, Outcome { report, mean_job_time: total / arrivals.count(job => job.class == class) })
  }))
}

fn simulate_with(rack_delay: Duration) -> Outcome {
  run_jobs(cluster(rack_delay, slots: 2), workload())["default"]
}

fn simulate_mix(query_delay: Duration, scan_delay: Duration) -> MixedOutcome {
  var scheduler = cluster(0s, slots: 1)
  scheduler.add_class("query", delays(query_delay))
  scheduler.add_class("scan", delays(scan_delay))
  outcomes = run_jobs(scheduler, mixed_workload())
  MixedOutcome { queries: outcomes["query"], scans: outcomes["scan"] }
}

fn seconds(time: Duration) -> Text { "{time.float_seconds().to_fixed(1)}s" }

fn summary(rack_delay: Duration, outcome: Outcome) -> List<Text> {
  counts = List.filled_by(run_time_percents.size, distance => outcome.report.tasks_at(distance))
  total = F64(counts.sum())
  var cells: List<Text> = ["{rack_delay}"]
  for count in counts { cells.push("{(100.0 * F64(count) / total).to_fixed(0)}%") }
  cells.push("{outcome.report.total_distance()}")
  cells.push("{(outcome.report.waited().float_seconds() / total).to_fixed(2)}s")
  cells.push(seconds(outcome.mean_job_time))
  cells
}

fn compare_classes() {
  var lines: List<List<Text>> = [
    ["rack delays", "for queries", "for scans", "time per query", "time per scan"],
  ]

  for (query, scan) in [(0s, 0s), (1s, 1s), (5s, 5s), (20s, 20s), (0s, 20s)] {
    MixedOutcome { queries, scans } = simulate_mix(query, scan)
    kind = if query == scan { "shared" } else { "separate" }
    lines.push([
      kind,
      "{query}",
      "{scan}",
      seconds(queries.mean_job_time),
      seconds(scans.mean_job_time),
    ])
  }

  Console.print("Queries and scans together:")
  Console.print(unicode.format_table(lines, List.filled(5, unicode.Align.right)))
  Console.print("The scans' report with separate delays:\n{simulate_mix(0s, 20s).scans.report}")
}

fn main() {
  var lines: List<List<Text>> = [
    [
      "rack delay", "preferred", "rack", "site", "anywhere", "total distance", "wait per task",
      "time per job",
    ],
  ]

  for delay in [0s, 1s, 3s, 10s, 30s, 2m] { lines.push(summary(delay, simulate_with(delay))) }
  Console.print(unicode.format_table(lines, List.filled(8, unicode.Align.right)))
  Console.print("The report for a rack delay of 3s:\n{simulate_with(3s).report}")
  compare_classes()
}
