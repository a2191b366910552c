// The tree of nested places, such as machines within racks within sites.

import ./problem { Problem }

// A machine's height is 0, its rack's is 1, and so on up to the whole cluster. The height comes
// first so that narrow places sort before wide ones.
pub data Place { height: Size, number: Size }

pub Place is Ordered

pub type Places {
  pub readonly cluster: Place,
  by_path: Map<Text, Place>,
  // For each place, all the places that contain it, from the cluster down to the place itself.
  lineages: Map<Place, List<Place>>,
}

// `depth` is the number of parts in a machine's path.
pub fn Places.new(depth: Size) -> Places {
  cluster = Place { height: depth, number: 0 }
  Places { cluster, by_path: Map(), lineages: Map.of_pairs([(cluster, [cluster])]) }
}

// Adds the place at a path such as "east/rack1", and those around it, unless they're known already.
pub fn Places.add(edit self, path: Str) -> Place fails Problem {
  parts = path.split('/').list()
  if parts.size > @cluster.height or parts.has("") { fail :bad_path(path) }

  var place = @cluster
  for count in 1..=parts.size {
    prefix = parts[..count].join("/")
    place = @by_path.get(prefix) else @add_inside(place)
    @by_path[prefix] = place
  }

  place
}

fn Places.add_inside(edit self, parent: Place) -> Place {
  place = Place { height: parent.height - 1, number: @lineages.size }
  @lineages[place] = @lineages[parent] + [place]
  place
}

pub fn Places.find(self, path: Str) -> Place fails Problem {
  @by_path.get(path) else fail :unknown_place(path)
}

pub fn Places.lineage(self, place: Place) -> [Place] { @lineages[place] }

// A place contains itself.
pub fn Places.contains(self, outer: Place, inner: Place) -> Bool { @lineage(inner).has(outer) }

// Returns what two places have in common. Since places nest, that's one of them or nothing.
pub fn Places.overlap(self, a: Place, b: Place) -> Place? {
  if @contains(a, b) { b } else if @contains(b, a) { a } else { none }
}
