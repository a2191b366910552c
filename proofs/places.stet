// Why the tree of places has the shape that their paths describe.

part of places

proof fn joined_prefix_has_parts(path: Str, parts: [[u8]], count: Int) {
  require parts == path.parts('/'), 1 <= count <= parts.size
  claim parts[..count].join("/").parts('/') == parts[..count]

  if count > 1 { joined_prefix_has_parts(path, parts, count - 1) }
}

proof fn same_parts_make_same_path(a: Str, b: Str) {
  require a.parts('/').size == b.parts('/').size, is_inside(a, b)
  claim a == b

  parts_rejoin(a, a.parts('/'), "/")
  parts_rejoin(b, b.parts('/'), "/")
}

proof fn prefix_is_unique(path: Str, prefix: Str) {
  require is_inside(path, prefix)
  claim every other: Text {
    if is_inside(path, other) and other.parts('/').size == prefix.parts('/').size {
      other == prefix
    }
  }
}

proof fn prefix_is_known(places: Places, path: Str, prefix: Str) {
  require is_inside(path, prefix)
  claim if places.by_path.has(path) { places.by_path.has(prefix) }

  prefix_is_unique(path, prefix)
}

proof fn longest_prefix_stands_for(places: Places, prefix: Str, path: Str) {
  require places.by_path.has(prefix), is_inside(path, prefix)
  require every known, _ in places.by_path {
    if is_inside(path, known) { known.parts('/').size <= prefix.parts('/').size }
  }

  claim places.stands_for(places.by_path[prefix], path)

  prove every known, outer in places.by_path {
    places.encloses(outer, places.by_path[prefix]) == is_inside(path, known)
  } by {
    places.follow_paths(known, prefix, 0)
  }
}

// Once a path is added, it's inside all that the place which stood for it was.
pub proof fn added_path_stays_inside(earlier: Places, places: Places, around: Place, path: Str) {
  about earlier.stands_for(around, path), places.grew_from(earlier)

  require earlier.stands_for(around, path), places.grew_from(earlier)

  claim if places.at(path) is some(place) {
    every outer: Place {
      if earlier.encloses(outer, around) { places.encloses(outer, place) }
    }
  }

  place = places.at(path) else return
  prove every known, named in earlier.by_path {
    if named == around { places.encloses(around, place) }
  } by {
    places.follow_paths(known, path, 0)
  }

  prove places.encloses(around, place)
}

// No known path is inside a new one, and the others share with it what they do with its parent.
proof fn new_place_agrees(earlier: Places, parent: Place, path: Str, place: Place, other: Str) {
  require earlier.has(parent), not earlier.has(place), earlier.by_path.has(other)
  require not earlier.by_path.has(path), is_parent(parent, path, earlier.by_path, earlier.cluster)
  claim agree(
    path,
    earlier.lineages[parent] + [place],
    other,
    earlier.lineages[earlier.by_path[other]],
  )
  claim agree(
    other,
    earlier.lineages[earlier.by_path[other]],
    path,
    earlier.lineages[parent] + [place],
  )

  count = path.parts('/').size
  prove earlier.lineages[parent].size == count
  prove every outer, _ in earlier.by_path {
    not (outer.parts('/').size == count and share_parts(path, outer, count))
  } by {
    if outer.parts('/').size == count and share_parts(path, outer, count) {
      same_parts_make_same_path(path, outer)
    }
  }

  prove has_outer_paths(other, earlier.by_path)
  lineage = earlier.lineages[earlier.by_path[other]]
  prove every outer, known in earlier.by_path {
    if known == parent and share_parts(path, outer, count - 1) {
      every k in 0..min(count, lineage.size) {
        (earlier.lineages[parent][k] == lineage[k]) == share_parts(path, other, k)
      }
    }
  } by {
    prove agree(outer, earlier.lineages[parent], other, lineage)
  }
}

// The paths around a new one are its own, and those around its parent's.
proof fn new_path_has_outer_paths(
  earlier: Places,
  by_path: Map<Text, Place>,
  parent: Place,
  path: Str,
) {
  require is_parent(parent, path, earlier.by_path, earlier.cluster)
  require by_path.has(path), every known, _ in earlier.by_path { by_path.has(known) }
  claim has_outer_paths(path, by_path)

  prove every count in 1..path.parts('/').size {
    any outer, _ in earlier.by_path {
      outer.parts('/').size == count and share_parts(path, outer, count)
    }
  }
}

proof fn new_place_is_named(
  earlier: Places,
  by_path: Map<Text, Place>,
  lineages: Map<Place, List<Place>>,
  parent: Place,
  path: Str,
  place: Place,
) {
  require earlier.has(parent), not earlier.has(place)
  require not earlier.by_path.has(path), is_parent(parent, path, earlier.by_path, earlier.cluster)
  require by_path.get(path) == place
  require every each: Text {
    each == path or by_path.get(each) == earlier.by_path.get(each)
  }

  require every each: Place {
    each == place or lineages.get(each) == earlier.lineages.get(each)
  }

  require lineages.get(place) is some(lineage) and lineage == earlier.lineages[parent] + [place]
  claim are_named(by_path, lineages)

  prove lineages[place].size == path.parts('/').size + 1

  new_path_has_outer_paths(earlier, by_path, parent, path)
  prove every other, _ in earlier.by_path { has_outer_paths(other, by_path) }
  prove every other, known in earlier.by_path {
    agree(path, lineages[place], other, lineages[known])
      and agree(other, lineages[known], path, lineages[place])
  } by {
    new_place_agrees(earlier, parent, path, place, other)
  }
}

// The tree of places says just what their paths do.
pub proof fn Places.follow_paths(self, home: Str, machine: Str, distance: Size) {
  require @at(home) is not none, @at(machine) is not none
  claim if @at(home) is some(outer) and @at(machine) is some(inner) {
    @encloses(outer, inner) == is_inside(machine, home)
      and @meet_within(distance, outer, inner)
        == (is_inside(machine, home) or share_parts(machine, home, @cluster.height - distance))
  }

  outer = @by_path[home]
  inner = @by_path[machine]
  prove every k, each in @lineages[outer] {
    @encloses(each, inner) == share_parts(machine, home, k)
  }
}
