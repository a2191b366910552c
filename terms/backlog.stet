// The terms of a backlog's claims.

part of backlog

// Whether each of a task's zones has its entry.
spec fn is_indexed(
  task: Size,
  closest: Size?,
  zones: [List<Zone>],
  index: SortedMap<Entry, ()>,
) -> Bool {
  task < zones.size and every zone in zones[task] { index.has(entry_for(task, zone, closest)) }
}

// Whether an entry is for one of a waiting task's zones.
spec fn is_current(entry: Entry, zones: [List<Zone>], nearest: Map<Size, Size?>) -> Bool {
  entry.task < zones.size
    and zones[entry.task].has(Zone { distance: entry.tier.distance, place: entry.place })
    and nearest.get(entry.task) is some(closest)
    and entry.tier.could_be_closer == (closest is some(distance) and distance < entry.tier.distance)
}

pub spec fn Backlog.is_waiting(self, task: Size) -> Bool { @nearest.has(task) }

// Whether some waiting task has this place as a zone.
pub spec fn Backlog.is_wanting(self, place: Place) -> Bool {
  any task, _ in @nearest {
    any zone in @zones[task] { zone.place == place }
  }
}

// Whether this is what's left of an earlier backlog, once some of its tasks have started.
pub spec fn Backlog.is_part_of(self, earlier: Backlog) -> Bool {
  identical(@zones, earlier.zones) and every task, _ in @nearest { earlier.is_waiting(task) }
}

// Whether one of a task's zones has this distance, and contains the worker.
pub spec fn Backlog.permits(self, pool: Pool, task: Size, worker: Str, distance: Size) -> Bool {
  task < @zones.size
    and any zone in @zones[task] { zone.distance == distance and pool.is_in(worker, zone.place) }
}

// Whether the task is waiting, the worker is free, and they meet in a zone at this distance.
pub spec fn Backlog.is_offered(self, pool: Pool, task: Size, worker: Str, distance: Size) -> Bool {
  @is_waiting(task) and pool.is_free(worker) and @permits(pool, task, worker, distance)
}

// Whether some waiting task is less than `distance` from a worker.
pub spec fn Backlog.has_task_closer(self, pool: Pool, worker: Str, distance: Size) -> Bool {
  any task, _ in @nearest {
    any zone in @zones[task] { zone.distance < distance and pool.is_in(worker, zone.place) }
  }
}

// Whether no waiting task is closer to the worker, and no free worker is closer to the task.
pub spec fn Backlog.is_closest_pair(
  self,
  pool: Pool,
  task: Size,
  worker: Str,
  distance: Size,
) -> Bool {
  every less: Size {
    less >= distance
      or ((every other: Size { not @is_offered(pool, other, worker, less) })
        and every other: Text { not @is_offered(pool, task, other, less) })
  }
}

// Whether some worker, busy or free, is less than `distance` from a task.
pub spec fn Backlog.could_be_closer(self, pool: Pool, task: Size, distance: Size) -> Bool {
  task < @zones.size
    and any zone in @zones[task] { zone.distance < distance and pool.is_staffed(zone.place) }
}

pub spec fn Backlog.has_offer(self, pool: Pool) -> Bool {
  opaque
  any task: Size {
    any worker: Text {
      any distance: Size { @is_offered(pool, task, worker, distance) }
    }
  }
}

// Whether there's reason to wait: the task could have a closer worker, or the worker a closer task.
pub spec fn Backlog.could_do_better(
  self,
  pool: Pool,
  task: Size,
  worker: Str,
  distance: Size,
) -> Bool {
  @could_be_closer(pool, task, distance) or @has_task_closer(pool, worker, distance)
}

// Whether every offer is beyond `reach`, and there's reason to wait for a better one.
pub spec fn Backlog.must_pass_up_all(self, pool: Pool, reach: Size) -> Bool {
  every task: Size {
    every worker: Text {
      every distance: Size {
        if @is_offered(pool, task, worker, distance) {
          distance > reach and @could_do_better(pool, task, worker, distance)
        }
      }
    }
  }
}

// Whether each waiting task knows its distance from the nearest of this pool's workers.
pub spec fn Backlog.is_fresh(self, pool: Pool) -> Bool {
  opaque
  every task, closest in @nearest { is_nearest(closest, @zones[task], pool) }
}

// The same, except for tasks that have one of these places as a zone.
pub spec fn Backlog.is_fresh_outside(self, changed: [Place], pool: Pool) -> Bool {
  opaque
  every task, closest in @nearest {
    is_nearest(closest, @zones[task], pool) or any zone in @zones[task] { changed.has(zone.place) }
  }
}

// Whether `closest` is the least distance among the zones that have a worker.
spec fn is_nearest(closest: Size?, zones: [Zone], pool: Pool) -> Bool {
  distance = closest else return every zone in zones { not pool.is_staffed(zone.place) }
  (any zone in zones { zone.distance == distance and pool.is_staffed(zone.place) })
    and every zone in zones { zone.distance >= distance or not pool.is_staffed(zone.place) }
}

// Whether the same tasks are waiting as in an earlier backlog, apart from this one.
pub spec fn Backlog.differs_only_in(self, task: Size, earlier: Backlog) -> Bool {
  identical(@zones, earlier.zones) and every other: Size {
    other == task or @nearest.get(other) == earlier.nearest.get(other)
  }
}

// Whether just the same tasks are waiting as in an earlier backlog.
pub spec fn Backlog.has_same_tasks(self, earlier: Backlog) -> Bool {
  identical(@zones, earlier.zones)
    and every task: Size { @is_waiting(task) == earlier.is_waiting(task) }
}

// A tier's position in the order of all tiers.
spec fn rank(tier: Tier) -> Int {
  2 * tier.distance + if tier.could_be_closer { 1 } else { 0 }
}

spec fn Match.entry(self) -> Entry { Entry { tier: @tier, place: @place, task: @task } }

// Whether an entry of the index has this free worker in its place.
spec fn Backlog.is_pair(self, pool: Pool, entry: Entry, worker: Str) -> Bool {
  @index.has(entry) and pool.is_free(worker) and pool.is_in(worker, entry.place)
}

// The order in which a tier is searched.
spec fn is_before(place: Place, worker: Str, other: Match) -> Bool {
  place < other.place or (place == other.place and worker < other.worker)
}

// Whether the job may not take this worker in this tier.
spec fn Backlog.is_barred(self, pool: Pool, reach: Size, tier: Tier, worker: Str) -> Bool {
  tier.distance > reach and (tier.could_be_closer or @has_task_closer(pool, worker, tier.distance))
}

// Whether that's so of every pair in the first `count` tiers.
spec fn Backlog.is_barred_below(self, pool: Pool, reach: Size, count: Int) -> Bool {
  every entry: Entry {
    every worker: Text {
      if @is_pair(pool, entry, worker) and rank(entry.tier) < count {
        @is_barred(pool, reach, entry.tier, worker)
      }
    }
  }
}

// Whether a search loses nothing by skipping all that's before `previous`.
pub spec fn Backlog.can_resume(self, pool: Pool, reach: Size, previous: Match?) -> Bool {
  last = previous else return true
  every entry: Entry {
    every worker: Text {
      if @is_pair(pool, entry, worker)
          and (entry.tier < last.tier
            or (entry.tier == last.tier and is_before(entry.place, worker, last))) {
        @is_barred(pool, reach, entry.tier, worker)
      }
    }
  }
}
