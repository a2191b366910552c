// The workers, indexed by the places that contain them.

import sorted { SortedMap }
import ./places { Place }

pub type Pool {
  // For each worker's name, the places that contain it.
  lineages: Map<Text, List<Place>>,
  // How many workers each place has, busy or free. Places that have none are left out.
  counts: Map<Place, Size>,
  // A free worker is listed once for each place that contains it.
  free: SortedMap<(Place, Text), ()>,
}
  claim @free.is_valid()
  claim every entry in @free.entries() {
    @lineages.get(entry.key.1) is some(lineage) and lineage.has(entry.key.0)
  }

pub spec fn Pool.is_in(self, worker: Str, place: Place) -> Bool {
  @lineages.get(worker) is some(lineage) and lineage.has(place)
}

pub spec fn Pool.is_free(self, worker: Str) -> Bool {
  any entry in @free.entries() { entry.key.1 == worker }
}

// Whether this is what's left of an earlier pool, once some of its workers have become busy.
pub spec fn Pool.is_part_of(self, earlier: Pool) -> Bool {
  identical(@lineages, earlier.lineages)
    and every entry in @free.entries() { earlier.free.has(entry.key) }
}

pub fn Pool.new() -> Pool {
  Pool { lineages: Map(), counts: Map(), free: SortedMap.new() }
}

pub fn Pool.has(self, worker: Str) -> Bool { @lineages.has(worker) }

pub fn Pool.lineage(self, worker: Str) -> [Place] {
  require @has(worker)

  @lineages[worker]
}

pub fn Pool.has_worker_in(self, place: Place) -> Bool { @counts.has(place) }

pub fn Pool.has_free_worker(self) -> Bool { not @free.is_empty() }

// Adds a free worker, and returns the places that had no worker before.
pub fn Pool.add(edit self, worker: Str, lineage: [Place]) -> List<Place> {
  require not @has(worker)

  opened = lineage.filter(place => not @has_worker_in(place))
  for place in lineage { @counts.get_or_insert(place, 0) += 1 }
  @lineages[worker] = lineage
  @release(worker)
  opened
}

// Removes a worker, and returns the places that are left with none.
pub fn Pool.remove(edit self, worker: Str) -> List<Place> {
  require @has(worker)

  @occupy(worker)
  lineage = @lineages.swap_remove(worker) else panic("the worker is in the pool")
  for place in lineage {
    @counts[place] -= 1
    if @counts[place] == 0 { @counts.swap_remove(place) }
  }

  lineage.filter(place => not @has_worker_in(place))
}

pub fn Pool.occupy(edit self, worker: Str) {
  require @has(worker)
  claim @is_part_of(old self) and not @is_free(worker)

  for i, place in @lineages[worker] {
    invariant @free.is_valid()
    invariant every entry in @free.entries() {
      (old @free).has(entry.key)
        and not (entry.key.1 == worker and @lineages[worker][..i].has(entry.key.0))
    }

    _ = @free.remove((place, worker))
  }
}

pub fn Pool.release(edit self, worker: Str) {
  require @has(worker)

  for place in @lineages[worker] { _ = @free.put((place, worker), ()) }
}

// Returns the first place that has a free worker, among those that sort at or after `from`.
pub fn Pool.next_free_place(self, from: Place) -> Place? {
  (try @free.iter().at_least((from, "")).first()).key.0
}

// Returns the first free worker in a place that passes the test, in order of name from `first` on.
pub fn Pool.find_free(self, place: Place, first: Str, is_suitable: fn(Str) -> Bool) -> Text? {
  claim if result is some(worker) { @is_free(worker) and @is_in(worker, place) }

  for entry in @free.iter().at_least((place, first)) {
    (listed_in, worker) = entry.key
    if listed_in != place { break }
    if is_suitable(worker) { return worker }
  }

  none
}
