// Why a search misses no match, even when it resumes partway.

part of backlog

// If the job passed over a closer worker, that was out of its reach. So this task is going beyond
// its reach too, which it may do only if no closer worker exists.
pub proof fn match_is_closest(backlog: Backlog, pool: Pool, reach: Size, found: Match) {
  require backlog.is_fresh(pool), backlog.can_resume(pool, reach, found)
  require backlog.is_pair(pool, found.entry(), found.worker)
  require not backlog.is_barred(pool, reach, found.tier, found.worker)
  require not backlog.has_task_closer(pool, found.worker, found.tier.distance)
  claim backlog.is_closest_pair(pool, found.task, found.worker, found.tier.distance)

  closest = backlog.nearest[found.task]
  prove is_nearest(closest, backlog.zones[found.task], pool)
  prove every zone in backlog.zones[found.task] {
    every other: Text {
      if pool.is_free(other) and pool.is_in(other, zone.place) {
        zone.distance >= found.tier.distance
      }
    }
  } by {
    // A closer free worker would have been passed over, and this task would have had to wait too.
    if zone.distance < found.tier.distance {
      entry = entry_for(found.task, zone, closest)
      prove backlog.is_pair(pool, entry, other)
      prove backlog.is_barred(pool, reach, entry.tier, other)
      prove found.tier.could_be_closer
    }
  }
}

// A task that goes beyond the job's reach has no closer worker, so it wasn't what kept any worker
// from another task.
pub proof fn taking_keeps_resumption(
  before: Backlog,
  after: Backlog,
  pool: Pool,
  reach: Size,
  found: Match,
) {
  require before.is_fresh(pool), before.can_resume(pool, reach, found)
  require before.is_pair(pool, found.entry(), found.worker)
  require found.tier.distance <= reach or not found.tier.could_be_closer
  require after.differs_only_in(found.task, before), not after.is_waiting(found.task)
  claim after.can_resume(pool, reach, found)

  prove every entry: Entry {
    if after.index.has(entry) { before.index.has(entry) }
  }

  if found.tier.distance > reach {
    prove every zone in before.zones[found.task] {
      zone.distance >= found.tier.distance or not pool.is_staffed(zone.place)
    }

    prove every worker: Text {
      every distance: Size {
        if distance <= found.tier.distance and before.has_task_closer(pool, worker, distance) {
          after.has_task_closer(pool, worker, distance)
        }
      }
    }
  }
}

pub proof fn Backlog.was_offered(self, pool: Pool, first: Backlog, first_pool: Pool) {
  about @has_offer(pool), first.has_offer(first_pool)

  require @is_part_of(first), pool.is_part_of(first_pool)

  claim if @has_offer(pool) { first.has_offer(first_pool) }
}

pub proof fn Backlog.closer_task_is_offered(self, pool: Pool, worker: Str, distance: Size) {
  require pool.is_free(worker), @has_task_closer(pool, worker, distance)
  claim any task: Size {
    any less: Size { less < distance and @is_offered(pool, task, worker, less) }
  }
}

// Busy workers count as much as free ones.
proof fn Backlog.stays_fresh(self, earlier: Pool, pool: Pool) {
  about @is_fresh(earlier), @is_fresh(pool)

  require identical(pool.lineages, earlier.lineages)

  claim @is_fresh(earlier) == @is_fresh(pool)
}

// A task's nearest worker can change only if one of its zones gains its first or loses its last.
proof fn Backlog.stays_fresh_outside(self, changed: [Place], earlier: Pool, pool: Pool) {
  about @is_fresh_outside(changed, pool), @is_fresh(earlier)

  require @is_fresh(earlier)
  require every place: Place {
    changed.has(place) == (pool.is_staffed(place) != earlier.is_staffed(place))
  }

  claim @is_fresh_outside(changed, pool)
}

proof fn Backlog.wanted_places_are_indexed(self, place: Place) {
  claim @is_wanting(place) == any entry: Entry {
    @index.has(entry) and entry.place == place and entry.tier.distance <= @farthest
  }
}

pub proof fn Backlog.is_fresh_if_unwanted(self, changed: [Place], pool: Pool) {
  require @is_fresh_outside(changed, pool)
  claim @is_fresh(pool) or any place in changed { @is_wanting(place) }
}
