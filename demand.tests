import ./backlog { Backlog }
import ./places { Places }
import ./zones { Task }

data World { places: Places, pool: Pool, jobs: Map<Text, Job>, demand: Demand }

// Each machine has a free worker, and each job has one task that's kept to the place it's named
// for.
fn set_up(machines: [Str], jobs: [Str]) -> World {
  var world = World { places: Places.new(2), pool: Pool.new(), jobs: Map(), demand: Demand.new() }
  for path in machines {
    machine = world.places.add(path)
    _ = world.pool.add(path, world.places.lineage(machine))
  }

  for arrival, path in jobs {
    backlog = Backlog.new(zones.of_tasks(world.places, [Task { only_in: [path] }]), world.pool)
    world.jobs[path] = Job.new(backlog, [false], 1, arrival, 0)
    world.demand.add_job(path, world.jobs[path])
  }

  world
}

fn World.search(edit self, from: Place = last_place) -> Place? {
  @demand.prune_until_wanted(from, @jobs, @pool)
}

test "the widest place that's both wanted and free is found, from where a search resumes" {
  var world = set_up(["r1/m1", "r2/m1", "r3/m1"], ["r1/m1", "r2"])
  expect world.search() == world.places.find("r2")
  expect world.search(from: world.places.find("r1")) == world.places.find("r1/m1")

  world.pool.occupy("r2/m1")
  expect world.search() == world.places.find("r1/m1")
  world.pool.occupy("r1/m1")
  expect world.search() is none
}

test "a search drops a job that no longer wants a place, and a retry lists it again" {
  var world = set_up(["r1/m1"], ["r1"])
  before = copy world.jobs["r1"]
  _ = world.jobs["r1"].cancel()
  expect world.search() is none and world.demand.listed.is_empty()

  world.jobs["r1"] = before
  world.demand.add_task(before, 0)
  expect world.search() == world.places.find("r1")
}

test "each job that wants any of some places is found once, and no other is" {
  world = set_up(["r1/m1", "r2/m1", "r3/m1"], ["r1", "r2", "r3"])
  places = ["r3", "r1", "r3", "r2/m1"].map(path => world.places.find(path))
  expect world.demand.jobs_at(places) == ["r3", "r1"]
}

test "a job that's removed leaves nothing behind" {
  var world = set_up(["r1/m1", "r2/m1"], ["r1/m1", "r2"])
  for arrival in [0, 1] { world.demand.remove_job(arrival) }
  expect world.demand.listed.is_empty() and world.demand.listings.is_empty()
}
