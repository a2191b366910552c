// A job's waiting tasks, indexed so that the closest to any free worker is found without a scan.

part terms/backlog, proofs/backlog

import sorted { SortedMap }
import ./place_order { Place, first_place }
import ./pool { Pool }
import ./zones { Zone, is_closest_first }

// A distance, and whether some worker, busy or free, is closer to the task than that.
pub data Tier { distance: Size, could_be_closer: Bool }

pub Tier is Ordered

// One zone of a waiting task. The order of the fields is the order in which tasks are chosen.
data Entry { tier: Tier, place: Place, task: Size }

Entry is Ordered

// A waiting task, and a free worker that it may run on. `place` is the zone that they met in.
pub data Match { task: Size, worker: Text, tier: Tier, place: Place }

// A task is known by its position in its job.
pub type Backlog {
  // Each task's zones, closest first, whether or not it's waiting.
  pub readonly zones: List<List<Zone>>,
  // The greatest distance of any zone.
  farthest: Size,
  // For each waiting task, its distance from the nearest worker, or none if it has nowhere to run.
  nearest: Map<Size, Size?>,
  // How many of the waiting tasks have a requirement that no worker meets.
  pub readonly stranded: Size = 0,
  index: SortedMap<Entry, ()>,
}
  claim @stranded == @nearest.values().count(closest => closest is none)
  claim @index.is_valid()
  claim every item in @index.entries() { is_current(item.key, @zones, @nearest) }
  claim every task, closest in @nearest { is_indexed(task, closest, @zones, @index) }
  claim every list in @zones { is_closest_first(list) }
  claim every list in @zones {
    every zone in list { zone.distance <= @farthest }
  }

// Returns a backlog in which every task is waiting.
pub fn Backlog.new(take zones: List<List<Zone>>, pool: Pool) -> Backlog {
  proved require every list in zones { is_closest_first(list) }
  claim identical(result.zones, old zones) and result.is_fresh(pool)
  claim every task: Size { result.is_waiting(task) == (task < result.zones.size) }

  farthest = zones.filter_map(each => each.last()?.distance).max() else 0
  var backlog = Backlog { zones, farthest, nearest: Map(), index: SortedMap.new() }
  for task in 0..backlog.zones.size {
    invariant identical(backlog.zones, old zones) and backlog.is_fresh(pool)
    invariant every other: Size { backlog.is_waiting(other) == (other < task) }

    backlog.add(task, pool)
  }

  backlog
}

pub fn Backlog.size(self) -> Size { @nearest.size }

// Whether a task, waiting or not, may run on a worker with this lineage.
pub fn Backlog.allows(self, task: Size, lineage: [Place]) -> Bool {
  // A task with no requirement has the whole cluster as its last zone, however many it has.
  @zones[task].find_last_where(zone => lineage.has(zone.place)) is not none
}

// Returns the places of all the tasks' zones, each once.
pub fn Backlog.places(self) -> List<Place> {
  claim every list in @zones {
    every zone in list { result.has(zone.place) }
  }

  var all = Set<Place>()
  for list in @zones {
    for zone in list { all.add(zone.place) }
  }

  all.keys()
}

// Whether some waiting task has this place as a zone.
pub fn Backlog.wants(self, place: Place) -> Bool {
  claim result == @is_wanting(place)

  proof @wanted_places_are_indexed(place)
  @tiers().any(tier => @has_entry(tier, place))
}

pub fn Backlog.add(edit self, task: Size, pool: Pool) {
  require not @nearest.has(task)
  claim @differs_only_in(task, old self)
  claim @nearest.get(task) is some(closest) and is_nearest(closest, @zones[task], pool)

  nearest = nearest_distance(@zones[task], pool)
  @nearest[task] = nearest
  if nearest is none { @stranded += 1 }
  for i, zone in @zones[task] {
    invariant @index.is_valid()
    invariant every item in @index.entries() { is_current(item.key, @zones, @nearest) }
    invariant every entry: Entry {
      if (old @index).has(entry) { @index.has(entry) }
    }

    invariant every done in @zones[task][..i] { @index.has(entry_for(task, done, nearest)) }

    _ = @index.put(entry_for(task, zone, nearest), ())
  }
}

pub fn Backlog.remove(edit self, task: Size) {
  claim @is_part_of(old self) and not @is_waiting(task)
  claim @differs_only_in(task, old self)

  nearest = @nearest.swap_remove(task) else panic("only a waiting task is removed")
  if nearest is none { @stranded -= 1 }
  for i, zone in @zones[task] {
    invariant @index.is_valid()
    invariant every item in @index.entries() {
      (old @index).has(item.key)
        and every done in @zones[task][..i] { item.key != entry_for(task, done, nearest) }
    }

    invariant every entry: Entry {
      if entry.task != task and (old @index).has(entry) { @index.has(entry) }
    }

    _ = @index.remove(entry_for(task, zone, nearest))
  }
}

pub fn Backlog.clear(edit self) {
  claim identical(@zones, old @zones) and every task: Size { not @is_waiting(task) }

  @nearest.clear()
  @stranded = 0
  @index.clear()
}

// Brings the index up to date after these places got their first worker, or lost their last.
pub fn Backlog.refresh(edit self, changed: [Place], pool: Pool) {
  proved require @is_fresh_outside(changed, pool)
  claim @is_fresh(pool) and @has_same_tasks(old self)

  var affected = List<Size>()
  tiers = @tiers()
  for i, tier in tiers {
    invariant every item in @index.entries() {
      if tiers[..i].has(item.key.tier) and changed.has(item.key.place) {
        affected.has(item.key.task)
      }
    }

    for j, place in changed {
      invariant every item in @index.entries() {
        if (tiers[..i].has(item.key.tier) and changed.has(item.key.place))
            or (item.key.tier == tier and changed[..j].has(item.key.place)) {
          affected.has(item.key.task)
        }
      }

      @list_tasks(tier, place, edit affected)
    }
  }

  for i, task in affected {
    invariant @has_same_tasks(old self)
    invariant every other, closest in @nearest {
      is_nearest(closest, @zones[other], pool) or affected[i..].has(other)
    }

    if @nearest[task] != nearest_distance(@zones[task], pool) {
      @remove(task)
      @add(task, pool)
    }

    // Without these steps, the proof needs a long search.
    prove is_nearest(@nearest[task], @zones[task], pool)
    prove every other in affected[i..] { other == task or affected[i + 1..].has(other) }
  }
}

// Adds the tasks that have an entry for this tier and place.
fn Backlog.list_tasks(self, tier: Tier, place: Place, edit tasks: List<Size>) {
  claim every task in old tasks { tasks.has(task) }
  claim every entry: Entry {
    if @index.has(entry) and entry.tier == tier and entry.place == place { tasks.has(entry.task) }
  }

  for item in @index.iter().at_least(Entry { tier, place, task: 0 }) {
    invariant every task in old tasks { tasks.has(task) }
    invariant _rest.is_valid() and not _rest.is_reversed()
    invariant every left in _rest.entries() { left.key >= Entry { tier, place, task: 0 } }
    invariant every each in @index.entries() {
      if each.key.tier == tier and each.key.place == place {
        tasks.has(each.key.task) or _rest.entries().has(each)
      }
    }

    entry = item.key
    if entry.tier != tier or entry.place != place { break }
    tasks.push(entry.task)
  }
}

fn nearest_distance(zones: [Zone], pool: Pool) -> Size? {
  claim if is_closest_first(zones) { is_nearest(result, zones, pool) }

  zones.first_where(zone => pool.has_worker_in(zone.place))?.distance
}

fn entry_for(task: Size, zone: Zone, nearest: Size?) -> Entry {
  could_be_closer = nearest is some(distance) and distance < zone.distance
  Entry { tier: Tier { distance: zone.distance, could_be_closer }, place: zone.place, task }
}

// Returns the closest match that a job may take if its wait has earned it distances up to `reach`.
//
// The search resumes at `previous`, the match that the job last took in this round. Nothing before
// that can have become a match, since no worker is freed during a round. Starting over would make
// a round's time quadratic in the number of workers.
pub fn Backlog.best_match(self, pool: Pool, reach: Size, previous: Match? = none) -> Match? {
  proved require @is_fresh(pool)
  spec is_resumable = @can_resume(pool, reach, previous)

  claim if is_resumable {
    if result is none { @must_pass_up_all(pool, reach) } else { @can_resume(pool, reach, result) }
  }

  claim if result is some(found) {
    @index.has(found.entry())
      and pool.is_in(found.worker, found.place)
      and not @has_task_closer(pool, found.worker, found.tier.distance)
  }

  claim if result is some(found) and found.tier.could_be_closer { found.tier.distance <= reach }
  claim if result is some(found) {
    found.tier.could_be_closer == @could_be_closer(pool, found.task, found.tier.distance)
  }

  claim if result is some(found) {
    @is_waiting(found.task)
      and pool.is_free(found.worker)
      and @permits(pool, found.task, found.worker, found.tier.distance)
  }

  for i, tier in @tiers() {
    invariant if is_resumable { @is_barred_below(pool, reach, i) }

    if previous is some(last) and tier < last.tier { continue }
    if tier.could_be_closer and tier.distance > reach { continue }

    resume_at = if previous?.tier == tier { previous } else { none }

    // A task that needn't wait still can't have a worker that another task is closer to.
    found = @find_match(
      tier,
      pool,
      resume_at,
      worker => not @has_closer(pool.lineage(worker), tier.distance),
    )
    if found is not none { return found }
  }

  none
}

// Returns the match that a job would take if it had no delays.
pub fn Backlog.closest_offer(self, pool: Pool) -> Match? {
  claim (result is not none) == @has_offer(pool)
  claim if result is some(found) {
    @is_offered(pool, found.task, found.worker, found.tier.distance)
  }

  claim every task: Size {
    every worker: Text {
      every distance: Size {
        if @is_offered(pool, task, worker, distance) {
          result is some(found) and found.tier.distance <= distance
        }
      }
    }
  }

  for i, tier in @tiers() {
    invariant every entry: Entry {
      every worker: Text {
        if @is_pair(pool, entry, worker) { rank(entry.tier) >= i }
      }
    }

    if @find_match(tier, pool, none, _ => true) is some(found) { return found }
  }

  none
}

fn Backlog.tiers(self) -> List<Tier> {
  claim result.size == 2 * (@farthest + 1)
  claim every i, tier in result { rank(tier) == i }
  claim every tier: Tier {
    if tier.distance <= @farthest { result[rank(tier)] == tier }
  }

  List.filled_by(2 * (@farthest + 1), i => Tier { distance: i / 2, could_be_closer: i % 2 == 1 })
}

// The tier's entries and the free workers are both sorted by place, so the search takes turns to
// skip ahead in each, and costs no more than the shorter of the two.
fn Backlog.find_match(
  self,
  tier: Tier,
  pool: Pool,
  resume_at: Match?,
  is_suitable: fn(Str) -> Bool,
) -> Match? {
  claim if result is some(found) {
    found.tier == tier and @is_pair(pool, found.entry(), found.worker) and is_suitable(found.worker)
  }

  // No suitable pair is skipped, unless it's before `resume_at`.
  claim every entry: Entry {
    every worker: Text {
      if @is_pair(pool, entry, worker) and entry.tier == tier and is_suitable(worker) {
        (resume_at is some(last) and is_before(entry.place, worker, last))
          or (result is some(found) and not is_before(entry.place, worker, found))
      }
    }
  }

  var from = resume_at?.place else first_place
  loop {
    invariant every each: Entry {
      every worker: Text {
        if @is_pair(pool, each, worker) and each.tier == tier and is_suitable(worker) {
          (resume_at is some(last) and is_before(each.place, worker, last)) or each.place >= from
        }
      }
    }

    entry = try @first_entry(tier, from)
    from = try pool.next_free_place(entry.place)
    if from != entry.place { continue }

    first_name = if resume_at is some(last) and last.place == from { last.worker } else { "" }
    if pool.find_free(from, first_name, is_suitable) is some(worker) {
      return Match { task: entry.task, worker, tier, place: from }
    }

    from = from.successor()
  }
}

// Returns the tier's first entry among the places that sort at or after `from`.
fn Backlog.first_entry(self, tier: Tier, from: Place) -> Entry? {
  claim if result is some(entry) {
    entry.tier == tier and entry.place >= from and @index.has(entry)
  }

  claim every other: Entry {
    if @index.has(other) and other.tier == tier and other.place >= from {
      result is some(entry) and entry.place <= other.place
    }
  }

  entry = (try @index.iter().at_least(Entry { tier, place: from, task: 0 }).first()).key
  if entry.tier == tier { entry } else { none }
}

// Without `inline`, a round that passes up many workers takes about 9% longer.
inline fn Backlog.has_entry(self, tier: Tier, place: Place) -> Bool {
  @first_entry(tier, place)?.place == place
}

// Whether some waiting task is less than `distance` from a worker with this lineage.
fn Backlog.has_closer(self, lineage: [Place], distance: Size) -> Bool {
  claim result == any task, _ in @nearest {
    any zone in @zones[task] { zone.distance < distance and lineage.has(zone.place) }
  }

  @tiers().any(tier => tier.distance < distance and lineage.any(place => @has_entry(tier, place)))
}
