// Why the demand stays true as tasks start, and what follows when there's none.

part of demand

pub proof fn Demand.still_covers(self, earlier: Map<Text, Job>, jobs: Map<Text, Job>) {
  about @covers(earlier), @covers(jobs)

  require @covers(earlier), are_part_of(jobs, earlier)

  claim @covers(jobs)
}

pub proof fn Demand.covers_retry(
  self,
  earlier: Demand,
  earlier_jobs: Map<Text, Job>,
  jobs: Map<Text, Job>,
  name: Str,
  task: Size,
) {
  require earlier.covers(earlier_jobs), @has_all_of(earlier)
  require earlier_jobs.has(name), jobs.has(name)
  require every other: Text {
    other == name or identical(jobs.get(other), earlier_jobs.get(other))
  }

  require jobs[name].share.arrival == earlier_jobs[name].share.arrival
  require @lists_task(jobs[name], task)
  require identical(jobs[name].backlog.zones, earlier_jobs[name].backlog.zones)
  require every other: Size {
    other == task
      or jobs[name].backlog.is_waiting(other) == earlier_jobs[name].backlog.is_waiting(other)
  }

  claim @covers(jobs)

  prove @lists(name, jobs[name])
}

pub proof fn no_offer_appears(
  limit: Place?,
  earlier: Map<Text, Job>,
  earlier_pool: Pool,
  jobs: Map<Text, Job>,
  pool: Pool,
) {
  require has_no_offer_after(limit, earlier, earlier_pool)
  require are_part_of(jobs, earlier), pool.is_part_of(earlier_pool)
  claim has_no_offer_after(limit, jobs, pool)
}

pub proof fn none_is_after_the_last(jobs: Map<Text, Job>, pool: Pool) {
  about has_no_offer_after(last_place, jobs, pool)
  claim has_no_offer_after(last_place, jobs, pool)
}

pub proof fn no_job_has_an_offer(jobs: Map<Text, Job>, pool: Pool) {
  require has_no_offer_after(none, jobs, pool)
  claim every _, job in jobs { not job.backlog.has_offer(pool) }
}
