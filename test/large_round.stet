// Checks that a round doesn't search the workers that a job has passed over again for each task
// that it starts. That gives the same assignments, so only the time shows it.

import nearby { Level, Scheduler, Task }
import ./timing { keeps_to_ratio, time_of }

const size = 1000

// Submitting the job does no searching, so it measures the machine. The round takes a few times as
// long as that, and hundreds of times as long if any part of the search starts over.
const allowed_ratio = 40

fn homes() -> List<Text> { List.filled_by(size, n => "held{n}/rack/home") }

// The homes are busy, and each has a free neighbor. There are as many free workers in "open" sites,
// and as many again in one remote site.
fn cluster() -> Scheduler {
  var scheduler = Scheduler.new(["rack", "site", "anywhere"].map(name => Level { name, delay: 1s }))
  for home in homes() { scheduler.add_worker(home, home) }
  scheduler.submit("blocker", homes().map(home => Task { only_in: [home] }))
  _ = scheduler.assign(MonotonicTime.distant_past())

  scheduler.add_place("lost")
  for n in 0..size { scheduler.add_worker("remote{n}", "remote/rack/m{n}") }
  for site in sites() {
    scheduler.add_worker(site, "{site}/rack/spare")
    scheduler.add_place("{site}/lost")
  }

  scheduler
}

fn sites() -> List<Text> {
  ["held", "open"].flat_map(kind => List.filled_by(size, n => "{kind}{n}"))
}

// One task holds out for the homes, and so keeps their neighbors from the others. Those needn't
// wait, since their data is where there's no worker. Their search meets the neighbors first: at an
// earlier distance, in an earlier site and by an earlier name.
fn tasks() -> List<Task> {
  sites().map(site => Task { prefers: ["{site}/lost"] })
    + List.filled(size, Task { prefers: ["lost"] })
    + [Task { prefers: homes() }]
}

fn is_fast(job: List<Task>) -> Bool {
  var scheduler = cluster()
  now = Clock.monotonic()
  submit = time_of(() => scheduler.submit("job", job))
  round = time_of(() => {
    if scheduler.assign(now).assignments.size != 2 * size { panic("the wrong tasks were started") }
  })

  keeps_to_ratio("a round, beside submitting its job", round, submit, allowed_ratio)
}

fn main() -> u8 { timing.check_each([tasks()], is_fast) }
