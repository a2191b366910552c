import random

test "adding a machine adds the places around it, once" {
  var places = Places.new(3)
  machine = places.add("east/r1/m1")
  expect places.add("east/r1/m1") == machine
  expect places.lineage(machine)
    == [places.cluster, places.find("east"), places.find("east/r1"), machine]
  expect places.lineage(machine).map(place => place.height) == [3, 2, 1, 0]
}

test "places with the same name in different sites are different" {
  var places = Places.new(3)
  east_rack = places.add("east/r1")
  west_machine = places.add("west/r1/m1")
  expect not places.lineage(west_machine).has(east_rack)
  expect places.lineage(west_machine).has(places.find("west/r1"))
}

test "a bad path adds nothing" {
  var places = Places.new(3)
  path = each("", "/east", "east/", "east//m1", "east/r1/m1/core1")
  expect places.add(path) fails :bad_path(_)
  expect places.find_around(path) fails :bad_path(_)
  expect places.find("east") fails :unknown_place("east")
}

test "a path is traced as far as its places are known" {
  var places = Places.new(3)
  machine = places.add("east/r1/m1")
  expect places.find_around("east/r1/m1") == machine
  expect places.find_around("east/r1/m10") == places.find("east/r1")
  expect places.find_around("east/r10/m1") == places.find("east")
  expect places.find_around("west/r1/m1") == places.cluster
}

// A search skips a whole site or rack in one step only if no other's places are sorted among its.
test "the places inside another sort together, whichever order they're added in" (seed: Int) {
  var rng = random.new(seed)
  depth = rng.between(1, 8)
  var places = Places.new(depth), added = List<Place>()
  for _ in 0..60 {
    parts = List.filled_by(rng.between(1, depth), _ => "p{rng.below(4)}")
    added.push(places.add(parts.join("/")))
  }

  for same_height in added.sorted().chunks_by(place => place.height) {
    for level in 0..depth - same_height[0].height {
      var around = same_height.map(place => places.lineage(place)[level])
      around.dedup()
      expect around.size == Set.of(around).size
    }
  }
}
