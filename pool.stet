// The workers, indexed by the places that contain them.

part terms/pool

import sorted { SortedMap }
import ./place_order { Place }

pub type Pool {
  // For each worker's name, the places that contain it.
  pub readonly lineages: Map<Text, List<Place>>,
  // How many workers each place has, busy or free. Places that have none are left out.
  counts: Map<Place, Size>,
  // A free worker is listed once for each place that contains it.
  free: SortedMap<(Place, Text), ()>,
}
  claim @free.is_valid()
  claim every entry in @free.entries() {
    @lineages.get(entry.key.1) is some(lineage) and lineage.has(entry.key.0)
  }

  claim every _, lineage in @lineages { lineage.size > 0 }
  claim every entry in @free.entries() {
    every place in @lineages[entry.key.1] { @free.has((place, entry.key.1)) }
  }

  claim every _, count in @counts { count > 0 }
  claim every place: Place { (@counts.get(place) else 0) == count_in(@lineages, place) }

pub fn Pool.new() -> Pool {
  claim result.lineages.is_empty()

  Pool { lineages: Map(), counts: Map(), free: SortedMap.new() }
}

pub fn Pool.has(self, worker: Str) -> Bool { @lineages.has(worker) }

pub fn Pool.lineage(self, worker: Str) -> [Place] {
  require @has(worker)

  @lineages[worker]
}

pub fn Pool.has_worker_in(self, place: Place) -> Bool {
  claim result == @is_staffed(place)

  @counts.has(place)
}

pub fn Pool.has_free_worker(self) -> Bool {
  claim result == any worker, _ in @lineages { @is_free(worker) }

  not @free.is_empty()
}

// Adds a free worker, and returns the places that had no worker before.
pub fn Pool.add(edit self, worker: Str, lineage: [Place]) -> List<Place> {
  require not @has(worker)
  proved require lineage.size > 0
  claim @lineages.get(worker) == lineage and @is_free(worker)
  claim @differs_only_in(worker, old self)
  claim every place: Place {
    result.has(place) == (@is_staffed(place) != (old self).is_staffed(place))
  }

  opened = lineage.filter(place => not @has_worker_in(place))
  for i, place in lineage {
    invariant every _, count in @counts { count > 0 }
    invariant every each: Place {
      (@counts.get(each) else 0) == count_in(@lineages, each) + lineage[..i].count_of(each)
    }

    @counts.get_or_insert(place, 0) += 1
  }

  @lineages[worker] = lineage
  @release(worker)
  opened
}

// Removes a worker, and returns the places that are left with none.
pub fn Pool.remove(edit self, worker: Str) -> List<Place> {
  require @has(worker)
  claim not @has(worker) and @differs_only_in(worker, old self)
  claim every place: Place {
    result.has(place) == (@is_staffed(place) != (old self).is_staffed(place))
  }

  @occupy(worker)
  lineage = @lineages.swap_remove(worker) else panic("the worker is in the pool")
  for i, place in lineage {
    invariant every _, count in @counts { count > 0 }
    invariant every each: Place {
      (@counts.get(each) else 0) == count_in(@lineages, each) + lineage[i..].count_of(each)
    }

    @counts[place] -= 1
    if @counts[place] == 0 { @counts.swap_remove(place) }
  }

  lineage.filter(place => not @has_worker_in(place))
}

// Moves a worker, which stays as free or as busy as it was. Returns the places that lost their last
// worker or got their first.
pub fn Pool.move(edit self, worker: Str, lineage: [Place]) -> List<Place> {
  require @has(worker)
  proved require lineage.size > 0
  claim @lineages.get(worker) == lineage and @is_free(worker) == (old self).is_free(worker)
  claim @differs_only_in(worker, old self)
  claim every place: Place {
    result.has(place) == (@is_staffed(place) != (old self).is_staffed(place))
  }

  claim if (old @lineages)[worker] == lineage { identical(self, old self) and result.is_empty() }

  if @lineages[worker] == lineage { return [] }

  was_free = @free.has((@lineages[worker][0], worker))
  emptied = @remove(worker)
  opened = @add(worker, lineage)
  if not was_free { @occupy(worker) }

  // A place that contains both machines may be in both lists, and hasn't changed.
  (emptied + opened).filter(place => emptied.has(place) != opened.has(place))
}

pub fn Pool.occupy(edit self, worker: Str) {
  require @has(worker)
  claim @is_part_of(old self) and not @is_free(worker)
  claim @differs_only_in(worker, old self)

  for i, place in @lineages[worker] {
    invariant every entry in @free.entries() {
      (old @free).has(entry.key)
        and not (entry.key.1 == worker and @lineages[worker][..i].has(entry.key.0))
    }

    invariant every entry in (old @free).entries() { entry.key.1 == worker or @free.has(entry.key) }

    _ = @free.remove((place, worker))
  }
}

pub fn Pool.release(edit self, worker: Str) {
  require @has(worker)
  claim identical(@lineages, old @lineages) and @is_free(worker)
  claim @differs_only_in(worker, old self)

  for i, place in @lineages[worker] {
    invariant @free.is_valid()
    invariant every entry in (old @free).entries() { @free.has(entry.key) }
    invariant every done in @lineages[worker][..i] { @free.has((done, worker)) }
    invariant every entry in @free.entries() {
      (old @free).has(entry.key) or (entry.key.1 == worker and @lineages[worker].has(entry.key.0))
    }

    _ = @free.put((place, worker), ())
  }
}

// Returns the first place that has a free worker, among those that sort at or after `from`.
pub fn Pool.next_free_place(self, from: Place) -> Place? {
  claim if result is some(place) {
    place >= from and any entry in @free.entries() { entry.key.0 == place }
  }

  claim every worker: Text {
    every place: Place {
      if @is_free(worker) and @is_in(worker, place) and place >= from {
        result is some(first) and first <= place
      }
    }
  }

  first = @free.iter().at_least((from, "")).first()
  prove every entry in @free.entries() {
    if entry.key.0 >= from { first is some(least) and least.key <= entry.key }
  }

  (try first).key.0
}

// Returns the last place that has a free worker, among those that sort at or before `from`.
pub fn Pool.previous_free_place(self, from: Place) -> Place? {
  claim every worker: Text {
    every place: Place {
      if @is_free(worker) and @is_in(worker, place) and place <= from {
        result is some(last) and place <= last
      }
    }
  }

  // No worker's name sorts last, so this looks back from the start of the next place.
  last = @free.iter().less_than((from.successor(), "")).descending().first()
  prove every entry in @free.entries() {
    if entry.key.0 <= from { last is some(greatest) and entry.key <= greatest.key }
  }

  (try last).key.0
}

// Returns the first free worker in a place that passes the test, in order of name from `first` on.
pub fn Pool.find_free(self, place: Place, first: Str, is_suitable: fn(Str) -> Bool) -> Text? {
  claim if result is some(worker) {
    @is_free(worker) and @is_in(worker, place) and is_suitable(worker)
  }

  claim every other: Text {
    if @is_free(other) and @is_in(other, place) and other >= first and is_suitable(other) {
      result is some(worker) and worker <= other
    }
  }

  for entry in @free.iter().at_least((place, first)) {
    invariant _rest.is_valid() and not _rest.is_reversed()
    invariant every left in _rest.entries() { left.key >= (place, first) and @free.has(left.key) }
    invariant every each in @free.entries() {
      if each.key.0 == place and each.key.1 >= first and is_suitable(each.key.1) {
        _rest.entries().has(each)
      }
    }

    (listed_in, worker) = entry.key
    if listed_in != place { break }
    prove every left in _rest.entries() { left.key > entry.key }
    if is_suitable(worker) {
      prove every each in @free.entries() {
        if each.key.0 == place and each.key.1 >= first and is_suitable(each.key.1) {
          worker <= each.key.1
        }
      }

      prove every other: Text {
        if @is_free(other) and @is_in(other, place) { @free.has((place, other)) }
      }

      return worker
    }
  }

  none
}
