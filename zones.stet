// Turns a task's preferences and its requirement into zones, which are all that the rest of the
// scheduler knows of them. A task may run on a worker exactly if one of its zones contains the
// worker, and their distance is the least among those zones.

import ./places { Place, Places }
import ./problem { Problem }

// Both fields hold paths of places, at any level.
pub data Task {
  // The places that have the task's data. If there are none, any worker is as good as another.
  prefers: List<Text> = [],
  // A hard requirement: the task runs inside one of these places, or not at all.
  only_in: List<Text>? = none,
}

// The task may run anywhere in `place`, and is then at most `distance` from its data.
pub data Zone { distance: Size, place: Place }

pub Zone is Ordered

// Returns the task's zones, closest first.
pub fn of_task(places: Places, task: Task) -> List<Zone> fails Problem {
  // Reading an empty list as "anywhere" would relax a requirement that no place happened to meet.
  if task.only_in is some([]) { fail :allowed_nowhere }

  preferred = find_or_cluster(places, task.prefers)
  allowed = find_or_cluster(places, task.only_in else [])
  var zones = around(places, preferred, allowed)
  zones.sort()
  zones.dedup()
  zones
}

fn find_or_cluster(places: Places, paths: [Text]) -> List<Place> fails Problem {
  if paths.is_empty() { [places.cluster] } else { paths.map(path => places.find(path)) }
}

// Widens each preferred place a level at a time, and keeps the parts that are allowed.
fn around(places: Places, preferred: [Place], allowed: [Place]) -> List<Zone> {
  var zones = List<Zone>()
  for home in preferred {
    for outer in places.lineage(home) {
      distance = if outer == home { 0 } else { outer.height }
      for limit in allowed {
        if places.overlap(outer, limit) is some(place) { zones.push(Zone { distance, place }) }
      }
    }
  }

  zones
}
