// The tree of nested places, such as machines within racks within sites.

part proofs/places

import ./place_order { Numbering, Place, cluster_number }
import ./problem { Problem }

pub type Places {
  pub readonly cluster: Place,
  by_path: Map<Text, Place>,
  // For each place, all the places that contain it, from the cluster down to the place itself.
  lineages: Map<Place, List<Place>>,
  numbering: Numbering = Numbering.new(),
}
  claim @lineages.has(@cluster)
  claim every _, place in @by_path { @lineages.has(place) }
  claim every place, _ in @lineages { not @numbering.is_unused(place.number) }
  claim every place, lineage in @lineages { lineage.has(place) and lineage.has(@cluster) }
  claim every place, lineage in @lineages { lineage.last() == place }
  claim are_layered(@lineages, @cluster)
  claim are_named(@by_path, @lineages)

  // Whatever contains a place contains all that's in it.
  claim every _, lineage in @lineages {
    every outer in lineage {
      @lineages.has(outer) and every wider in @lineages[outer] { lineage.has(wider) }
    }
  }

  // Of two places that contain a third, one contains the other.
  claim every _, lineage in @lineages {
    every a in lineage {
      every b in lineage { is_in(@lineages, a, b) or is_in(@lineages, b, a) }
    }
  }

// Whether `inner` is a known place, and is `outer` or is inside it.
pub spec fn Places.encloses(self, outer: Place, inner: Place) -> Bool {
  is_in(@lineages, outer, inner)
}

// Whether the machine is inside `home`, or shares with it a place that's no higher than `distance`.
pub spec fn Places.is_within(self, distance: Int, home: Place, machine: Place) -> Bool {
  @lineages.get(home) is some(lineage) and any outer in lineage {
    (outer == home or outer.height <= distance) and @encloses(outer, machine)
  }
}

pub spec fn Places.has(self, place: Place) -> Bool { @lineages.has(place) }

// Whether a worker with this lineage is in `machine`, and in just the places around it.
pub spec fn Places.is_lineage_of(self, machine: Place, lineage: [Place]) -> Bool {
  @lineages.get(machine) is some(known) and known == lineage
}

// Whether places have only been added since `earlier`. As far as the earlier places can tell, each
// new one is where one of them was.
pub spec fn Places.grew_from(self, earlier: Places) -> Bool {
  @cluster == earlier.cluster
    and (every path, place in earlier.by_path { @at(path) == place })
    and (every place, lineage in earlier.lineages { @is_lineage_of(place, lineage) })
    and every inner, _ in @lineages {
      any anchor, _ in earlier.lineages { @is_anchored(inner, anchor, earlier) }
    }
}

pub spec fn Places.is_anchored(self, inner: Place, anchor: Place, earlier: Places) -> Bool {
  every outer, _ in earlier.lineages { @encloses(outer, inner) == earlier.encloses(outer, anchor) }
}

// Whether a place is inside just the known places that a path is, even if the path is new.
pub spec fn Places.stands_for(self, place: Place, path: Str) -> Bool {
  (place == @cluster or any _, named in @by_path { named == place })
    and every known, outer in @by_path { @encloses(outer, place) == is_inside(path, known) }
}

pub spec fn Places.at(self, path: Str) -> Place? { @by_path.get(path) }

spec fn is_in(lineages: Map<Place, List<Place>>, outer: Place, inner: Place) -> Bool {
  lineages.get(inner) is some(lineage) and lineage.has(outer)
}

pub spec fn has_empty_part(path: Str) -> Bool {
  any piece in path.parts('/') { piece.size == 0 }
}

// Whether two paths begin with the same `count` parts.
pub spec fn share_parts(a: Str, b: Str, count: Int) -> Bool {
  count <= a.parts('/').size
    and count <= b.parts('/').size
    and every i in 0..count { a.parts('/')[i] == b.parts('/')[i] }
}

// Whether "east/r1/m1" is inside "east/r1", for example. A path is inside itself.
pub spec fn is_inside(path: Str, outer: Str) -> Bool {
  share_parts(path, outer, outer.parts('/').size)
}

// The tree of places says just what their paths do.
pub proof fn Places.follow_paths(self, home: Str, machine: Str, distance: Size) {
  require @at(home) is not none, @at(machine) is not none
  claim if @at(home) is some(outer) and @at(machine) is some(inner) {
    @encloses(outer, inner) == is_inside(machine, home)
      and @is_within(distance, outer, inner)
        == (is_inside(machine, home) or share_parts(machine, home, @cluster.height - distance))
  }

  outer = @by_path[home]
  inner = @by_path[machine]
  prove every k, each in @lineages[outer] {
    @encloses(each, inner) == share_parts(machine, home, k)
  }
}

// `depth` is the number of parts in a machine's path.
pub fn Places.new(depth: Size) -> Places {
  cluster = Place { height: depth, number: cluster_number }
  Places { cluster, by_path: Map(), lineages: Map.of_pairs([(cluster, [cluster])]) }
}

// Adds the place at a path such as "east/rack1", and those around it, unless they're known already.
pub fn Places.add(edit self, path: Str) -> Place fails Problem {
  claim fails == (path.parts('/').size > old @cluster.height or has_empty_part(path))
  claim if succeeds {
    @at(path) == result and @grew_from(old self)
  } else {
    identical(self, old self)
  }

  claim if (old self).at(path) is not none { identical(self, old self) }

  parts = split_path(path, @cluster.height)
  var place = @cluster
  for i in 0..parts.size {
    invariant @has(place) and @grew_from(old self)
    invariant if i == 0 { place == @cluster } else { @at(parts[..i].join("/")) == place }
    invariant if (old self).at(path) is not none { identical(self, old self) }

    prefix = parts[..i + 1].join("/")
    proof joined_prefix_has_parts(path, parts, i + 1)
    proof prefix_is_known(old self, path, prefix)
    prove if i > 0 { parts[..i].join("/").parts('/') == parts[..i] } by {
      joined_prefix_has_parts(path, parts, i)
    }

    place = @by_path.get(prefix) else @add_inside(place, prefix)
  }

  proof parts_rejoin(path, parts, "/")
  prove parts[..parts.size].join("/") == path
  place
}

fn split_path(path: Str, depth: Size) -> List<Str> fails Problem {
  parts = path.split('/').list()
  if parts.size > depth or parts.has("") { fail :bad_path(path) }
  parts
}

fn Places.add_inside(edit self, parent: Place, path: Str) -> Place {
  require @lineages.has(parent)
  proved require not @by_path.has(path) and is_parent(parent, path, @by_path, @cluster)
  claim @grew_from(old self) and @at(path) == result

  height = parent.height - 1
  place = Place { height, number: @numbering.next_inside(parent.number, is_machine: height == 0) }

  @lineages[place] = @lineages[parent] + [place]
  @by_path[path] = place
  proof new_place_is_named(old self, @by_path, @lineages, parent, path, place)

  // The new place is where its parent was, and each of the others is where it was itself.
  prove every inner, _ in @lineages {
    anchor = if inner == place { parent } else { inner }
    (old self).has(anchor) and @is_anchored(inner, anchor, old self)
  }

  place
}

pub fn Places.find(self, path: Str) -> Place fails Problem {
  @by_path.get(path) else fail :unknown_place(path)
}

// Returns the narrowest known place that a path is inside, which may be the whole cluster.
pub fn Places.find_around(self, path: Str) -> Place fails Problem {
  claim fails == (path.parts('/').size > @cluster.height or has_empty_part(path))
  claim if succeeds { @stands_for(result, path) }

  parts = split_path(path, @cluster.height)
  for i in reverse 0..parts.size {
    invariant every known, _ in @by_path {
      if is_inside(path, known) { known.parts('/').size <= i }
    }

    prefix = parts[..i + 1].join("/")
    proof prefix_is_unique(path, prefix)
    if @by_path.get(prefix) is some(place) {
      proof longest_prefix_stands_for(self, prefix, path)
      return place
    }
  }

  @cluster
}

pub fn Places.lineage(self, place: Place) -> [Place] { @lineages[place] }
