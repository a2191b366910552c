// Why no machine that suits a task is missing from its zones.

part of zones

proof fn overlaps_reach(
  places: Places,
  preferred: [Place],
  allowed: [Place],
  zones: [Zone],
  machine: Place,
  distance: Size,
) {
  require has_every_overlap(places, preferred, allowed, zones)
  require any limit in allowed { places.encloses(limit, machine) }
  require any home in preferred { places.meet_within(distance, home, machine) }
  claim reaches(places, zones, machine, distance)

  limit = allowed.first_where(each => places.encloses(each, machine)) else return
  home = preferred.first_where(each => places.meet_within(distance, each, machine)) else return
  outer = places.lineage(home).first_where(
    each => (each == home or each.height <= distance) and places.encloses(each, machine)
  ) else return

  // Both contain the machine, so one of them is inside the other, and that one is a zone.
  prove places.encloses(limit, outer) or places.encloses(outer, limit)
}

proof fn found_places_suit(
  places: Places,
  task: Task,
  preferred: [Place],
  allowed: [Place],
  machine: Place,
  distance: Size,
) {
  require is_valid(task, places)
  require are_found(places, task.prefers, preferred),
    are_found(places, task.only_in else [], allowed)
  claim if any limit in allowed { places.encloses(limit, machine) } {
    is_allowed(places, task, machine)
  }

  claim if any home in preferred { places.meet_within(distance, home, machine) } {
    is_near(places, task, machine, distance)
  }
}

// A task's zones stay right when places are added, even inside them.
pub proof fn zones_outlast_growth(earlier: Places, places: Places, task: Task, zones: [Zone]) {
  about describes(earlier, task, zones), places.grew_from(earlier)

  require describes(earlier, task, zones), places.grew_from(earlier)

  claim describes(places, task, zones)

  prove every machine: Place {
    if places.has(machine) { is_described(places, task, zones, machine) }
  } by {
    prove every anchor: Place {
      if earlier.has(anchor) and places.is_anchored(machine, anchor, earlier) {
        is_described(places, task, zones, machine)
      }
    } by {
      prove every distance: Size {
        suits(places, task, machine, distance) == suits(earlier, task, anchor, distance)
      } by {
        prove is_allowed(places, task, machine) == is_allowed(earlier, task, anchor)
        prove every home: Place {
          if earlier.has(home) {
            places.meet_within(distance, home, machine)
              == earlier.meet_within(distance, home, anchor)
          }
        }
      }
    }
  }
}

pub proof fn zones_follow_paths(
  places: Places,
  task: Task,
  zones: [Zone],
  machine: Str,
  place: Place,
  distance: Size,
) {
  require describes(places, task, zones), places.at(machine) == place
  claim (any zone in zones {
    zone.distance <= distance and places.encloses(zone.place, place)
  })
    == (may_run_on(task, machine)
      and has_data_within(task, distance, machine, places.cluster.height))

  prove is_described(places, task, zones, place)
  prove reaches(places, zones, place, distance) == suits(places, task, place, distance)
  prove every path in task.prefers + (task.only_in else []) {
    places.at(path) is some(outer)
      and places.encloses(outer, place) == is_inside(machine, path)
      and places.meet_within(distance, outer, place)
        == (is_inside(machine, path)
          or share_parts(machine, path, places.cluster.height - distance))
  } by {
    places.follow_paths(path, machine, distance)
  }

  prove is_allowed(places, task, place) == may_run_on(task, machine)
}

// The zones say whether a task may run on a machine, even before the machine is added.
pub proof fn zones_decide_new_paths(
  places: Places,
  task: Task,
  zones: [Zone],
  place: Place,
  machine: Str,
) {
  require describes(places, task, zones), places.stands_for(place, machine)
  claim (any zone in zones { places.encloses(zone.place, place) }) == may_run_on(task, machine)

  prove is_described(places, task, zones, place)

  // Nowhere is farther than the last level, so only the requirement can rule a machine out.
  prove is_near(places, task, place, places.cluster.height)
}
