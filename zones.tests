const machines: List<Text> = ["east/r1/m1", "east/r1/m2", "east/r2/m1", "west/r1/m1"]

fn two_sites() -> Places {
  var places = Places.new(3)
  for machine in machines { _ = places.add(machine) }
  places
}

// The task's distance from each of `machines`, or none where it may not run.
fn distances(task: Task) -> List<Int?> {
  places = two_sites()
  zones = of_task(places, task)
  machines.map(path => {
    lineage = places.lineage(places.find(path))
    zones.first_where(zone => lineage.has(zone.place)).map(zone => Int(zone.distance))
  })
}

test "distance grows by one for each level that separates a worker from the data" {
  expect distances(Task { prefers: ["east/r1/m1"] }) == [0, 1, 2, 3]
}

test "the closest preferred place counts" {
  expect distances(Task { prefers: ["west/r1/m1", "east/r1/m2"] }) == [1, 0, 2, 0]
}

test "every machine in a preferred rack is at distance 0" {
  expect distances(Task { prefers: ["east/r1"] }) == [0, 0, 2, 3]
}

test "a task with no preference is at distance 0 wherever it may run" {
  expect distances(Task {}) == [0, 0, 0, 0]
  expect distances(Task { only_in: ["east/r2", "west"] }) == [none, none, 0, 0]
}

test "a requirement overrules a preference" {
  expect distances(Task { prefers: ["east/r1/m1"], only_in: ["east/r1/m2", "west"] })
    == [none, 1, none, 3]
}

test "an empty requirement or an unknown place is refused" {
  places = two_sites()
  expect of_task(places, Task { only_in: [] }) fails :allowed_nowhere
  expect of_task(places, Task { only_in: [""] }) fails :unknown_place("")
  expect of_task(places, Task { prefers: ["east/r3"] }) fails :unknown_place("east/r3")
}
