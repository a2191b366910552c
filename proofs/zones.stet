// Why no machine that suits a task is missing from its zones.

part of zones

spec fn has_every_overlap(
  places: Places,
  preferred: [Place],
  allowed: [Place],
  zones: [Zone],
) -> Bool {
  every home in preferred {
    every outer in places.lineage(home) {
      every limit in allowed {
        if places.overlap(outer, limit) is some(place) {
          zones.has(Zone { distance: if outer == home { 0 } else { outer.height }, place })
        }
      }
    }
  }
}

proof fn overlaps_reach(
  places: Places,
  preferred: [Place],
  allowed: [Place],
  zones: [Zone],
  machine: Place,
  distance: Size,
) {
  require has_every_overlap(places, preferred, allowed, zones)
  require any limit in allowed { places.encloses(limit, machine) }
  require any home in preferred { places.is_within(distance, home, machine) }
  claim reaches(places, zones, machine, distance)

  limit = allowed.first_where(each => places.encloses(each, machine)) else return
  home = preferred.first_where(each => places.is_within(distance, each, machine)) else return
  outer = places.lineage(home).first_where(
    each => (each == home or each.height <= distance) and places.encloses(each, machine)
  ) else return
  prove places.overlap(outer, limit) is some(place) and places.encloses(place, machine)
}
