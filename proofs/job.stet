// What stays true of a job while other jobs take workers and when the round ends, and that shares
// put the jobs in one order.

part of job

pub proof fn Job.stays_ready(self, earlier: Pool, pool: Pool, delays: Delays, now: MonotonicTime) {
  about @is_ready(earlier, delays, now), pool.is_part_of(earlier)

  require @is_ready(earlier, delays, now), pool.is_part_of(earlier)

  claim @is_ready(pool, delays, now)

  prove every worker: Text {
    if pool.is_free(worker) { earlier.is_free(worker) }
  }

  prove @backlog.is_fresh(pool)
}

pub proof fn Job.keeps_holding_out(
  self,
  earlier: Pool,
  pool: Pool,
  delays: Delays,
  now: MonotonicTime,
) {
  about @is_holding_out(earlier, delays, now), pool.is_part_of(earlier)

  require pool.is_part_of(earlier)

  claim if @is_holding_out(earlier, delays, now) { @is_holding_out(pool, delays, now) }

  prove every worker: Text {
    if pool.is_free(worker) { earlier.is_free(worker) }
  }
}

pub proof fn Job.holds_out_if_no_offer(self, pool: Pool, delays: Delays, now: MonotonicTime) {
  about @is_holding_out(pool, delays, now)
  claim if @backlog.size() == 0 or not @backlog.has_offer(pool) {
    @is_holding_out(pool, delays, now)
  }
}

pub proof fn Job.rests_after_round(
  self,
  earlier: Job,
  pool: Pool,
  delays: Delays,
  now: MonotonicTime,
) {
  about @has_ended_round(earlier), earlier.is_ready(pool, delays, now)

  require @has_ended_round(earlier)
  require earlier.is_ready(pool, delays, now), earlier.is_holding_out(pool, delays, now)

  claim @is_at_rest(pool) and @is_holding_out(pool, delays, now)
  claim if @backlog.has_offer(pool) { @wait == earlier.wait and @wait.since is not none }
}

// Of any two jobs just one comes first, and no three can each be ahead of the next.
pub proof fn shares_are_ordered(a: Share, b: Share, c: Share) {
  claim if a.arrival != b.arrival {
    a.is_more_underserved_than(b) != b.is_more_underserved_than(a)
  }

  claim if a.is_more_underserved_than(b) and b.is_more_underserved_than(c) {
    a.is_more_underserved_than(c)
  }

  // No weight lets a job that has a worker go ahead of one that has none.
  claim if a.running == 0 and b.running > 0 { a.is_more_underserved_than(b) }
}
