test "adding a machine adds the places around it, once" {
  var places = Places.new(3)
  machine = places.add("east/r1/m1")
  expect places.add("east/r1/m1") == machine
  expect places.lineage(machine)
    == [places.cluster, places.find("east"), places.find("east/r1"), machine]
  expect places.lineage(machine).map(place => place.height) == [3, 2, 1, 0]
}

test "places with the same name in different sites are different" {
  var places = Places.new(3)
  east_rack = places.add("east/r1")
  west_machine = places.add("west/r1/m1")
  expect not places.lineage(west_machine).has(east_rack)
  expect places.lineage(west_machine).has(places.find("west/r1"))
}

test "a bad path adds nothing" {
  var places = Places.new(3)
  path = each("", "/east", "east/", "east//m1", "east/r1/m1/core1")
  expect places.add(path) fails :bad_path(_)
  expect places.find_around(path) fails :bad_path(_)
  expect places.find("east") fails :unknown_place("east")
}

test "a path is traced as far as its places are known" {
  var places = Places.new(3)
  machine = places.add("east/r1/m1")
  expect places.find_around("east/r1/m1") == machine
  expect places.find_around("east/r1/m10") == places.find("east/r1")
  expect places.find_around("east/r10/m1") == places.find("east")
  expect places.find_around("west/r1/m1") == places.cluster
}
