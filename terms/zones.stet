// The terms of the claims about zones.

part of zones

// Whether the task's requirement allows the machine at this path.
pub spec fn may_run_on(task: Task, machine: Str) -> Bool {
  paths = task.only_in else return true
  any path in paths { is_inside(machine, path) }
}

// Whether the machine is no farther than `distance` from the task's data, in a cluster with this
// many levels.
pub spec fn has_data_within(task: Task, distance: Int, machine: Str, levels: Int) -> Bool {
  task.prefers.is_empty() or any home in task.prefers {
    is_inside(machine, home) or share_parts(machine, home, levels - distance)
  }
}

// Whether the task names only known places, and its requirement has at least one.
pub spec fn is_valid(task: Task, places: Places) -> Bool {
  (every path in task.prefers { places.at(path) is not none })
    and if task.only_in is some(paths) {
      paths.size > 0 and every path in paths { places.at(path) is not none }
    }
}

pub spec fn is_closest_first(zones: [Zone]) -> Bool {
  every j in 0..zones.size {
    every i in 0..j { zones[i].distance <= zones[j].distance }
  }
}

// Whether the zones reach just the machines that the task's requirement allows, at their true
// distances.
pub spec fn describes(places: Places, task: Task, zones: [Zone]) -> Bool {
  opaque
  is_valid(task, places)
    and (every zone in zones { places.has(zone.place) })
    and (every zone in zones {
      every machine: Place {
        if places.encloses(zone.place, machine) { suits(places, task, machine, zone.distance) }
      }
    })
    and every machine: Place {
      every distance: Size {
        if suits(places, task, machine, distance) { reaches(places, zones, machine, distance) }
      }
    }
}

// Whether the task may run on a machine, and is then within this distance of a place that it
// prefers.
pub spec fn suits(places: Places, task: Task, machine: Place, distance: Int) -> Bool {
  is_allowed(places, task, machine) and is_near(places, task, machine, distance)
}

spec fn is_allowed(places: Places, task: Task, machine: Place) -> Bool {
  paths = task.only_in else return places.encloses(places.cluster, machine)
  any path in paths {
    places.at(path) is some(limit) and places.encloses(limit, machine)
  }
}

spec fn is_near(places: Places, task: Task, machine: Place, distance: Int) -> Bool {
  task.prefers.is_empty() or any path in task.prefers {
    places.at(path) is some(home) and places.meet_within(distance, home, machine)
  }
}

spec fn reaches(places: Places, zones: [Zone], machine: Place, distance: Int) -> Bool {
  any zone in zones {
    zone.distance <= distance and places.encloses(zone.place, machine)
  }
}

spec fn has_lineages(places: Places, homes: [Place], widened: Map<Place, Size>) -> Bool {
  every home in homes {
    places.has(home) and every outer in places.lineage(home) { widened.has(outer) }
  }
}

spec fn has_every_overlap(
  places: Places,
  preferred: [Place],
  allowed: [Place],
  zones: [Zone],
) -> Bool {
  every home in preferred {
    every outer in places.lineage(home) {
      every limit in allowed {
        distance = if preferred.has(outer) { 0 } else { outer.height }
        (if places.encloses(limit, outer) { zones.has(Zone { distance, place: outer }) })
          and if places.encloses(outer, limit) { zones.has(Zone { distance, place: limit }) }
      }
    }
  }
}

// Whether these are the places at the paths, or just the cluster if there are no paths.
spec fn are_found(places: Places, paths: [Text], found: [Place]) -> Bool {
  if paths.is_empty() { return found == [places.cluster] }
  found.size == paths.size and every i, path in paths { places.at(path) == found[i] }
}

spec fn is_described(places: Places, task: Task, zones: [Zone], machine: Place) -> Bool {
  (every zone in zones {
    if places.encloses(zone.place, machine) { suits(places, task, machine, zone.distance) }
  })
    and every distance: Size {
      if suits(places, task, machine, distance) { reaches(places, zones, machine, distance) }
    }
}
