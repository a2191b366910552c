// The terms of the claims about places.

part of places

// Whether `inner` is a known place, and is `outer` or is inside it.
pub spec fn Places.encloses(self, outer: Place, inner: Place) -> Bool {
  lineage_has(@lineages, outer, inner)
}

// Whether the machine is inside `home`, or shares with it a place that's no higher than `distance`.
pub spec fn Places.meet_within(self, distance: Int, home: Place, machine: Place) -> Bool {
  @lineages.get(home) is some(lineage) and any outer in lineage {
    (outer == home or outer.height <= distance) and @encloses(outer, machine)
  }
}

pub spec fn Places.has(self, place: Place) -> Bool { @lineages.has(place) }

// Whether a worker with this lineage is in `machine`, and in just the places around it.
pub spec fn Places.is_lineage_of(self, machine: Place, lineage: [Place]) -> Bool {
  @lineages.get(machine) is some(known) and known == lineage
}

// Whether places have only been added since `earlier`. As far as the earlier places can tell, each
// new one is where one of them was.
pub spec fn Places.grew_from(self, earlier: Places) -> Bool {
  @cluster == earlier.cluster
    and (every path, place in earlier.by_path { @at(path) == place })
    and (every place, lineage in earlier.lineages { @is_lineage_of(place, lineage) })
    and every inner, _ in @lineages {
      any anchor, _ in earlier.lineages { @is_anchored(inner, anchor, earlier) }
    }
}

pub spec fn Places.is_anchored(self, inner: Place, anchor: Place, earlier: Places) -> Bool {
  every outer, _ in earlier.lineages { @encloses(outer, inner) == earlier.encloses(outer, anchor) }
}

// Whether a place is inside just the known places that a path is, even if the path is new.
pub spec fn Places.stands_for(self, place: Place, path: Str) -> Bool {
  (place == @cluster or any _, named in @by_path { named == place })
    and every known, outer in @by_path { @encloses(outer, place) == is_inside(path, known) }
}

pub spec fn Places.at(self, path: Str) -> Place? { @by_path.get(path) }

spec fn lineage_has(lineages: Map<Place, List<Place>>, outer: Place, inner: Place) -> Bool {
  lineages.get(inner) is some(lineage) and lineage.has(outer)
}

pub spec fn has_empty_part(path: Str) -> Bool {
  any piece in path.parts('/') { piece.size == 0 }
}

// Whether two paths begin with the same `count` parts.
pub spec fn share_parts(a: Str, b: Str, count: Int) -> Bool {
  count <= a.parts('/').size
    and count <= b.parts('/').size
    and every i in 0..count { a.parts('/')[i] == b.parts('/')[i] }
}

// Whether "east/r1/m1" is inside "east/r1", for example. A path is inside itself.
pub spec fn is_inside(path: Str, outer: Str) -> Bool {
  share_parts(path, outer, outer.parts('/').size)
}

// Each lineage goes down from the cluster, one level at a time.
spec fn are_layered(lineages: Map<Place, List<Place>>, cluster: Place) -> Bool {
  lineages.get(cluster) is some([_]) and every _, lineage in lineages {
    lineage.first() == cluster and every k, outer in lineage { outer.height == cluster.height - k }
  }
}

// A path has a place for each of its parts, and each of those has a path too.
spec fn are_named(by_path: Map<Text, Place>, lineages: Map<Place, List<Place>>) -> Bool {
  opaque
  (every path, place in by_path {
    lineages.get(place) is some(lineage) and lineage.size == path.parts('/').size + 1
  })
    and (every path, _ in by_path { has_outer_paths(path, by_path) })
    and every a, place in by_path {
      every b, other in by_path { agree(a, lineages[place], b, lineages[other]) }
    }
}

spec fn has_outer_paths(path: Str, by_path: Map<Text, Place>) -> Bool {
  every count in 1..=path.parts('/').size {
    any outer, _ in by_path {
      outer.parts('/').size == count and share_parts(path, outer, count)
    }
  }
}

// Whether two lineages are the same for just as long as their paths are.
spec fn agree(a: Str, a_lineage: [Place], b: Str, b_lineage: [Place]) -> Bool {
  opaque
  every k in 0..min(a_lineage.size, b_lineage.size) {
    (a_lineage[k] == b_lineage[k]) == share_parts(a, b, k)
  }
}

spec fn is_parent(parent: Place, path: Str, by_path: Map<Text, Place>, cluster: Place) -> Bool {
  count = path.parts('/').size - 1
  if count == 0 { return parent == cluster }
  any outer, place in by_path {
    place == parent and outer.parts('/').size == count and share_parts(path, outer, count)
  }
}
