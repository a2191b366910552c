// Which jobs want each place, in that one of their waiting tasks has it as a zone. That saves
// asking every job about a worker that's nothing to any of them.

part terms/demand, proofs/demand

import sorted { SortedMap }
import ./job { Job }
import ./place_order { Place, last_place }
import ./pool { Pool }

// No job's arrival is later than this.
const last_arrival = Size.largest()

// A job's name, and the places of all of its tasks' zones.
data Listing { name: Text, places: List<Place> }

// A job is known by its arrival, which takes less room than its name.
pub type Demand {
  // A job is listed under every place that it wants. It stays there after its tasks have started,
  // until a search comes across it, so that starting a task has nothing to count.
  listed: SortedMap<(Place, Size), ()>,
  listings: Map<Size, Listing>,
}
  claim @listed.is_valid()

pub fn Demand.new() -> Demand { Demand { listed: SortedMap.new(), listings: Map() } }

pub fn Demand.add_job(edit self, name: Str, job: Job) {
  claim @lists(name, job) and @keeps_others(job.share.arrival, old self)

  places = job.backlog.places()
  for i, place in places {
    invariant @listed.is_valid() and @has_all_of(old self)
    invariant every done in places[..i] { @listed.has((done, job.share.arrival)) }

    _ = @listed.put((place, job.share.arrival), ())
  }

  @listings[job.share.arrival] = Listing { name, places }
}

// Lists a job again for a task that has gone back to waiting.
pub fn Demand.add_task(edit self, job: Job, task: Size) {
  claim @has_all_of(old self) and @lists_task(job, task)

  for i, zone in job.backlog.zones[task] {
    // No earlier entry is lost.
    invariant @listed.is_valid() and @has_all_of(old self)

    // The job is listed for the zones so far.
    invariant every done in job.backlog.zones[task][..i] {
      @listed.has((done.place, job.share.arrival))
    }

    _ = @listed.put((zone.place, job.share.arrival), ())
  }
}

pub fn Demand.remove_job(edit self, arrival: Size) {
  claim @keeps_others(arrival, old self)

  listing = @listings.swap_remove(arrival) else panic("every unfinished job has a listing")
  for place in listing.places {
    // Only this job's entries go.
    invariant @listed.is_valid() and @keeps_others(arrival, old self)

    _ = @listed.remove((place, arrival))
  }
}

// Returns the jobs that want any of these places, and maybe some that used to.
pub fn Demand.jobs_at(self, places: [Place]) -> List<Text> {
  claim every place in places {
    every arrival, listing in @listings {
      if @listed.has((place, arrival)) { result.has(listing.name) }
    }
  }

  var arrivals = Set<Size>()
  for i, place in places {
    invariant every done in places[..i] {
      every arrival: Size {
        if @listed.has((done, arrival)) { arrivals.has(arrival) }
      }
    }

    @list_jobs(place, edit arrivals)
  }

  arrivals.keys().map(arrival => @listings[arrival].name)
}

// Adds the jobs that are listed under this place.
fn Demand.list_jobs(self, place: Place, edit arrivals: Set<Size>) {
  claim every arrival: Size {
    if (old arrivals).has(arrival) or @listed.has((place, arrival)) { arrivals.has(arrival) }
  }

  for entry in @listed.iter().at_least((place, 0)) {
    // No job that was found earlier is lost.
    invariant every arrival: Size {
      if (old arrivals).has(arrival) { arrivals.has(arrival) }
    }

    invariant _rest.is_valid() and not _rest.is_reversed()
    invariant every left in _rest.entries() { left.key >= (place, 0) }
    invariant every each in @listed.entries() {
      if each.key.0 == place { arrivals.has(each.key.1) or _rest.entries().has(each) }
    }

    (listed_under, arrival) = entry.key
    if listed_under != place { break }
    arrivals.add(arrival)
  }
}

// Goes back from `from` to the last place that a job wants and that has a free worker, and returns
// it. On the way it drops the entries that it meets for places that their job no longer wants. The
// widest places are last, so the first try usually finds one.
pub fn Demand.prune_until_wanted(
  edit self,
  from: Place,
  jobs: Map<Text, Job>,
  pool: Pool,
) -> Place? {
  proved require @covers(jobs)
  claim @covers(jobs)
  claim if has_no_offer_after(from, jobs, pool) { has_no_offer_after(result, jobs, pool) }

  if not pool.has_free_worker() { return none }

  var limit = from
  loop {
    invariant @listed.is_valid() and @covers(jobs)
    invariant if has_no_offer_after(from, jobs, pool) { has_no_offer_after(limit, jobs, pool) }

    (place, arrival) = try @last_listed(limit)
    if jobs[@listings[arrival].name].backlog.wants(place) {
      limit = try pool.previous_free_place(place)
      if limit == place { return place }
    } else {
      _ = @listed.remove((place, arrival))
    }
  }
}

// Returns the last entry among the places that sort at or before `from`.
fn Demand.last_listed(self, from: Place) -> (Place, Size)? {
  claim every place: Place {
    every arrival: Size {
      if @listed.has((place, arrival)) and place <= from {
        result is some(last) and place <= last.0
      }
    }
  }

  (try @listed.iter().at_most((from, last_arrival)).descending().first()).key
}
