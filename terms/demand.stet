// The terms of the claims about demand.

part of demand

// Whether every job is listed under each place that it wants.
pub spec fn Demand.covers(self, jobs: Map<Text, Job>) -> Bool {
  opaque
  every name, job in jobs { @lists(name, job) }
}

pub spec fn Demand.lists(self, name: Str, job: Job) -> Bool {
  @listings.get(job.share.arrival) is some(listing)
    and listing.name == name
    and every place: Place {
      if job.backlog.is_wanting(place) { @listed.has((place, job.share.arrival)) }
    }
}

pub spec fn Demand.lists_task(self, job: Job, task: Size) -> Bool {
  task < job.backlog.zones.size
    and every zone in job.backlog.zones[task] { @listed.has((zone.place, job.share.arrival)) }
}

// Whether jobs have only been listed under more places since `earlier`.
pub spec fn Demand.has_all_of(self, earlier: Demand) -> Bool {
  identical(@listings, earlier.listings) and every key: (Place, Size) {
    if earlier.listed.has(key) { @listed.has(key) }
  }
}

// Whether every job but one is still listed wherever it was.
pub spec fn Demand.keeps_others(self, arrival: Size, earlier: Demand) -> Bool {
  (every other: Size {
    other == arrival or @listings.get(other) == earlier.listings.get(other)
  })
    and every key: (Place, Size) {
      if key.1 != arrival and earlier.listed.has(key) { @listed.has(key) }
    }
}

// Whether no job wants a place that has a free worker and sorts after `limit`, or without a limit,
// any such place at all.
pub spec fn has_no_offer_after(limit: Place?, jobs: Map<Text, Job>, pool: Pool) -> Bool {
  opaque
  every _, job in jobs {
    every place: Place {
      every worker: Text {
        if job.backlog.is_wanting(place) and pool.is_free(worker) and pool.is_in(worker, place) {
          limit is some(last) and place <= last
        }
      }
    }
  }
}

// Whether these are what's left of earlier jobs, once some of their tasks have stopped waiting.
pub spec fn are_part_of(jobs: Map<Text, Job>, earlier: Map<Text, Job>) -> Bool {
  every name, job in jobs {
    earlier.get(name) is some(first)
      and job.share.arrival == first.share.arrival
      and job.backlog.is_part_of(first.backlog)
  }
}
