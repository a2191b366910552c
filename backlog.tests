import ./places { Places }
import ./zones { Task }

// Each worker is named after its machine. Any other machine has no worker.
fn set_up(free: [Str], busy: [Str], tasks: [Task]) -> (Backlog, Pool) {
  var places = Places.new(2), pool = Pool.new()
  for path in ["r1/m1", "r1/m2", "r2/m1", "r2/m2", "r3/m1"] {
    machine = places.add(path)
    if free.has(path) or busy.has(path) { _ = pool.add(path, places.lineage(machine)) }
    if busy.has(path) { pool.occupy(path) }
  }

  (Backlog.new(tasks.map(task => zones.of_task(places, task)), pool), pool)
}

fn near(path: Str) -> Task { Task { prefers: [path] } }

test "the closest pair of a task and a free worker comes first" {
  (backlog, pool) = set_up(["r1/m2", "r2/m2"], ["r1/m1"], [near("r1/m1"), near("r2/m2")])
  expect backlog.best_match(pool, 2) is some(Match { task: 1, worker: "r2/m2", .. })

  var rest = copy backlog
  rest.remove(1)
  expect rest.best_match(pool, 2) is some(Match { task: 0, worker: "r1/m2", .. })
}

test "a worker beyond reach is offered, but isn't a match" {
  (backlog, pool) = set_up(["r2/m1"], ["r1/m1"], [near("r1/m1")])
  expect backlog.best_match(pool, 1) is none and backlog.closest_offer(pool)?.tier.distance == 2
  expect backlog.best_match(pool, 2)?.tier == Tier { distance: 2, could_be_closer: true }
}

test "reach doesn't matter when no closer worker exists" {
  (backlog, pool) = set_up(["r1/m2", "r2/m1"], [], [near("r1/m1")])
  expect backlog.best_match(pool, 0) is some(Match {
    task: 0,
    worker: "r1/m2",
    tier: Tier { distance: 1, could_be_closer: false },
    ..,
  })
}

test "a task that needn't wait gets only a worker that no other task is closer to" {
  tasks = [near("r1/m1"), near("r3/m1")]
  (blocked, one_rack) = set_up(["r1/m2"], ["r1/m1"], tasks)
  expect blocked.best_match(one_rack, 0) is none

  (backlog, two_racks) = set_up(["r1/m2", "r2/m1"], ["r1/m1"], tasks)
  expect backlog.best_match(two_racks, 0) is some(Match { task: 1, worker: "r2/m1", .. })
}

test "a task with data on the machine goes before one that could run anywhere" {
  (backlog, pool) = set_up(["r1/m1"], [], [Task {}, near("r1"), near("r1/m1")])
  expect backlog.best_match(pool, 0)?.task == 2
}

test "a worker that no task may run on isn't even offered" {
  (backlog, pool) = set_up(["r2/m1"], ["r1/m1"], [Task { only_in: ["r1"] }])
  expect backlog.best_match(pool, 2) is none and backlog.closest_offer(pool) is none
}

// A round never frees a worker, so no real search has a match to skip. Here that shows where one
// resumes.
test "a search resumes at the previous match's tier, place and worker" {
  free = ["r1/m1", "r1/m2", "r2/m1", "r2/m2"]
  (backlog, pool) = set_up(free, [], [Task { prefers: ["r1", "r2"] }])
  first = backlog.best_match(pool, 2) else panic("the task has four workers")
  expect first.worker == "r1/m1"
  expect backlog.best_match(pool, 2, Match { ..first, worker: "r1/m2" })?.worker == "r1/m2"

  second_rack = pool.lineage("r2/m1")[1]
  expect backlog.best_match(pool, 2, Match { ..first, place: second_rack })?.worker == "r2/m1"

  later_tier = Tier { distance: 0, could_be_closer: true }
  expect backlog.best_match(pool, 2, Match { ..first, tier: later_tier }) is none
}
