// The tree of nested places, such as machines within racks within sites.

part terms/places, proofs/places

import ./place_order { Numbering, Place, cluster_number }
import ./problem { Problem }

pub type Places {
  pub readonly cluster: Place,
  by_path: Map<Text, Place>,
  // For each place, all the places that contain it, from the cluster down to the place itself.
  lineages: Map<Place, List<Place>>,
  numbering: Numbering = Numbering.new(),
}
  claim @lineages.has(@cluster)
  claim every _, place in @by_path { @lineages.has(place) }
  claim every place, _ in @lineages { not @numbering.is_unused(place.number) }
  claim every place, lineage in @lineages { lineage.has(place) and lineage.has(@cluster) }
  claim every place, lineage in @lineages { lineage.last() == place }
  claim are_layered(@lineages, @cluster)
  claim are_named(@by_path, @lineages)

  // Whatever contains a place contains all that's in it.
  claim every _, lineage in @lineages {
    every outer in lineage {
      @lineages.has(outer) and every wider in @lineages[outer] { lineage.has(wider) }
    }
  }

  // Of two places that contain a third, one contains the other.
  claim every _, lineage in @lineages {
    every a in lineage {
      every b in lineage { lineage_has(@lineages, a, b) or lineage_has(@lineages, b, a) }
    }
  }

// `depth` is the number of parts in a machine's path.
pub fn Places.new(depth: Size) -> Places {
  cluster = Place { height: depth, number: cluster_number }
  Places { cluster, by_path: Map(), lineages: Map.of_pairs([(cluster, [cluster])]) }
}

// Adds the place at a path such as "east/rack1", and those around it, unless they're known already.
pub fn Places.add(edit self, path: Str) -> Place fails Problem {
  claim fails == (path.parts('/').size > old @cluster.height or has_empty_part(path))
  claim if succeeds {
    @at(path) == result and @grew_from(old self)
  } else {
    identical(self, old self)
  }

  claim if (old self).at(path) is not none { identical(self, old self) }

  parts = split_path(path, @cluster.height)
  var place = @cluster
  for i in 0..parts.size {
    invariant @has(place) and @grew_from(old self)
    invariant if i == 0 { place == @cluster } else { @at(parts[..i].join("/")) == place }
    invariant if (old self).at(path) is not none { identical(self, old self) }

    prefix = parts[..i + 1].join("/")
    proof joined_prefix_has_parts(path, parts, i + 1)
    proof prefix_is_known(old self, path, prefix)
    prove if i > 0 { parts[..i].join("/").parts('/') == parts[..i] } by {
      joined_prefix_has_parts(path, parts, i)
    }

    place = @by_path.get(prefix) else @add_inside(place, prefix)
  }

  proof parts_rejoin(path, parts, "/")
  prove parts[..parts.size].join("/") == path
  place
}

fn split_path(path: Str, depth: Size) -> List<Str> fails Problem {
  parts = path.split('/').list()
  if parts.size > depth or parts.has("") { fail :bad_path(path) }
  parts
}

fn Places.add_inside(edit self, parent: Place, path: Str) -> Place {
  require @lineages.has(parent)
  proved require not @by_path.has(path) and is_parent(parent, path, @by_path, @cluster)
  claim @grew_from(old self) and @at(path) == result

  height = parent.height - 1
  place = Place { height, number: @numbering.next_inside(parent.number, is_machine: height == 0) }

  @lineages[place] = @lineages[parent] + [place]
  @by_path[path] = place
  proof new_place_is_named(old self, @by_path, @lineages, parent, path, place)

  // The new place is where its parent was, and each of the others is where it was itself.
  prove every inner, _ in @lineages {
    anchor = if inner == place { parent } else { inner }
    (old self).has(anchor) and @is_anchored(inner, anchor, old self)
  }

  place
}

pub fn Places.find(self, path: Str) -> Place fails Problem {
  @by_path.get(path) else fail :unknown_place(path)
}

// Returns the narrowest known place that a path is inside, which may be the whole cluster.
pub fn Places.find_around(self, path: Str) -> Place fails Problem {
  claim fails == (path.parts('/').size > @cluster.height or has_empty_part(path))
  claim if succeeds { @stands_for(result, path) }

  parts = split_path(path, @cluster.height)
  for i in reverse 0..parts.size {
    invariant every known, _ in @by_path {
      if is_inside(path, known) { known.parts('/').size <= i }
    }

    prefix = parts[..i + 1].join("/")
    proof prefix_is_unique(path, prefix)
    if @by_path.get(prefix) is some(place) {
      proof longest_prefix_stands_for(self, prefix, path)
      return place
    }
  }

  @cluster
}

pub fn Places.lineage(self, place: Place) -> [Place] { @lineages[place] }
