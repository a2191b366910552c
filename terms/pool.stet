// The terms of a pool's claims.

part of pool

spec fn count_in(lineages: Map<Text, List<Place>>, place: Place) -> Int {
  lineages.values().sum(lineage => lineage.count_of(place))
}

pub spec fn Pool.is_in(self, worker: Str, place: Place) -> Bool {
  @lineages.get(worker) is some(lineage) and lineage.has(place)
}

// Whether the place has a worker, busy or free.
pub spec fn Pool.is_staffed(self, place: Place) -> Bool {
  opaque
  any _, lineage in @lineages { lineage.has(place) }
}

pub spec fn Pool.is_free(self, worker: Str) -> Bool {
  any entry in @free.entries() { entry.key.1 == worker }
}

// Whether this is what's left of an earlier pool, once some of its workers have become busy.
pub spec fn Pool.is_part_of(self, earlier: Pool) -> Bool {
  identical(@lineages, earlier.lineages)
    and every entry in @free.entries() { earlier.free.has(entry.key) }
}

// Whether every other worker is where it was, and is as free or as busy.
pub spec fn Pool.differs_only_in(self, worker: Str, earlier: Pool) -> Bool {
  every other: Text {
    other == worker
      or (@lineages.get(other) == earlier.lineages.get(other)
        and @is_free(other) == earlier.is_free(other))
  }
}
