import ./places { Places }

test "only a place's first worker opens it" {
  var places = Places.new(2), pool = Pool.new()
  first = places.add("r1/m1")
  second = places.add("r1/m2")
  expect pool.add("a", places.lineage(first)) == [places.cluster, places.find("r1"), first]
  expect pool.add("b", places.lineage(first)) == []
  expect pool.add("c", places.lineage(second)) == [second]
}

test "a busy worker still exists, but isn't found until it's released" {
  var places = Places.new(2), pool = Pool.new()
  first = places.add("r1/m1")
  second = places.add("r1/m2")
  _ = pool.add("a", places.lineage(first))
  _ = pool.add("b", places.lineage(second))

  pool.occupy("a")
  expect pool.has_worker_in(first) and pool.find_free(first, "", _ => true) is none
  expect pool.next_free_place(first) == second
  expect pool.previous_free_place(first) is none and pool.previous_free_place(second) == second
  expect pool.find_free(places.cluster, "", _ => true) == "b"

  pool.release("a")
  expect pool.find_free(places.cluster, "", _ => true) == "a"
  expect pool.find_free(places.cluster, "", worker => worker != "a") == "b"
  expect pool.find_free(places.cluster, "b", _ => true) == "b"
}

test "a move changes just the places that lose their last worker or get their first" {
  var places = Places.new(2), pool = Pool.new()
  first = places.add("r1/m1")
  second = places.add("r1/m2")
  _ = pool.add("a", places.lineage(first))
  expect pool.move("a", places.lineage(first)) == []
  expect pool.move("a", places.lineage(second)) == [first, second]

  _ = pool.add("b", places.lineage(second))
  expect pool.move("a", places.lineage(first)) == [first]
  expect pool.move("b", places.lineage(first)) == [second]
}

test "a worker that moves stays as free or as busy as it was" {
  var places = Places.new(2), pool = Pool.new()
  first = places.add("r1/m1")
  second = places.add("r2/m1")
  _ = pool.add("a", places.lineage(first))
  is_free = each(true, false)
  if not is_free { pool.occupy("a") }

  _ = pool.move("a", places.lineage(second))
  expect not pool.has_worker_in(first) and pool.find_free(first, "", _ => true) is none
  for place in places.lineage(second) {
    expect pool.has_worker_in(place)
    expect (pool.find_free(place, "", _ => true) == "a") == is_free
  }
}
