// Turns a task's preferences and its requirement into zones, which are all that the rest of the
// scheduler knows of them. A task may run on a worker exactly if one of its zones contains the
// worker, and their distance is the least among those zones.

part terms/zones, proofs/zones

import ./place_order { Place }
import ./places { Places, is_inside, share_parts }
import ./problem { Problem }

// Both fields hold paths of places, at any level.
pub data Task {
  // The places that have the task's data. If there are none, any worker is as good as another.
  prefers: List<Text> = [],
  // A hard requirement: the task runs inside one of these places, or not at all.
  only_in: List<Text>? = none,
}

// The task may run anywhere in `place`, and is then at most `distance` from its data.
pub data Zone { distance: Size, place: Place }

pub Zone is Ordered

pub fn of_tasks(places: Places, tasks: [Task]) -> List<List<Zone>> fails Problem {
  claim succeeds == every task in tasks { is_valid(task, places) }
  claim if succeeds {
    result.size == tasks.size and every i, task in tasks { describes(places, task, result[i]) }
  }

  claim if succeeds {
    every zones in result { is_closest_first(zones) }
  }

  tasks.map(task => of_task(places, task))
}

// Returns the task's zones, closest first.
pub fn of_task(places: Places, task: Task) -> List<Zone> fails Problem {
  claim succeeds == is_valid(task, places)
  claim if succeeds { describes(places, task, result) }
  claim if succeeds { is_closest_first(result) }

  // Reading an empty list as "anywhere" would relax a requirement that no place happened to meet.
  if task.only_in is some([]) { fail :allowed_nowhere }

  preferred = find_or_cluster(places, task.prefers)
  allowed = find_or_cluster(places, task.only_in else [])
  var zones = around(places, preferred, allowed)
  zones.sort()
  zones.dedup()

  prove has_every_overlap(places, preferred, allowed, zones)
  prove every machine: Place {
    every distance: Size {
      if suits(places, task, machine, distance) { reaches(places, zones, machine, distance) }
    }
  } by {
    overlaps_reach(places, preferred, allowed, zones, machine, distance)
  }

  // Without this step, the proof needs the longest search, which an importer's release may not
  // finish.
  prove every zone in zones {
    every machine: Place {
      if places.encloses(zone.place, machine) { suits(places, task, machine, zone.distance) }
    }
  } by {
    found_places_suit(places, task, preferred, allowed, machine, zone.distance)
  }

  zones
}

fn find_or_cluster(places: Places, paths: [Text]) -> List<Place> fails Problem {
  if paths.is_empty() { [places.cluster] } else { paths.map(path => places.find(path)) }
}

// Returns each place that contains a preferred one, and the distance that it stands for.
fn widen(places: Places, preferred: [Place]) -> Map<Place, Size> {
  claim every outer, distance in result {
    (distance == 0 and preferred.has(outer))
      or (distance == outer.height and any home in preferred { places.encloses(outer, home) })
  }

  claim has_lineages(places, preferred, result)
  claim every home in preferred { result.get(home) == 0 }

  var widened = Map<Place, Size>()
  for home in preferred {
    for outer in places.lineage(home) { widened[outer] = outer.height }
  }

  for home in preferred { widened[home] = 0 }

  widened
}

// Widens the preferred places, and keeps the parts that are allowed. Places nest, so each part is a
// whole widened place or a whole allowed one, and there's no need to try every pair.
fn around(places: Places, preferred: [Place], allowed: [Place]) -> List<Zone> {
  claim every zone in result {
    every machine: Place {
      if places.encloses(zone.place, machine) {
        (any limit in allowed { places.encloses(limit, machine) })
          and any home in preferred { places.meet_within(zone.distance, home, machine) }
      }
    }
  }

  claim has_every_overlap(places, preferred, allowed, result)
  claim every zone in result { places.has(zone.place) }

  widened = widen(places, preferred)
  widened_in_allowed(places, widened, allowed) + allowed_in_widened(places, widened, allowed)
}

fn widened_in_allowed(places: Places, widened: Map<Place, Size>, allowed: [Place]) -> List<Zone> {
  claim every zone: Zone {
    result.has(zone)
      == (widened.get(zone.place) == zone.distance
        and any limit in allowed { places.encloses(limit, zone.place) })
  }

  limits = Set.of(allowed)
  widened.keys()
    .filter(place => places.lineage(place).any(outer => limits.has(outer)))
    .map(place => Zone { distance: widened[place], place })
}

fn allowed_in_widened(places: Places, widened: Map<Place, Size>, allowed: [Place]) -> List<Zone> {
  claim every zone in result {
    allowed.has(zone.place) and any outer, distance in widened {
      distance == zone.distance and places.encloses(outer, zone.place)
    }
  }

  claim every place in allowed {
    every outer in places.lineage(place) {
      if widened.get(outer) is some(distance) { result.has(Zone { distance, place }) }
    }
  }

  var zones = List<Zone>()
  for place in allowed {
    for outer in places.lineage(place) {
      if widened.get(outer) is some(distance) { zones.push(Zone { distance, place }) }
    }
  }

  zones
}
