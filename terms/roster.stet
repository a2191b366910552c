// The terms of the roster's claims.

part of roster

// Whether `call` is no later than the end of any job's wait for a free worker.
pub spec fn Roster.are_called_in_time(
  self,
  call: MonotonicTime?,
  pool: Pool,
  classes: Classes,
) -> Bool {
  every _, job in @jobs {
    job.is_called_for_offers(call, pool, classes.delays_of(job.class))
  }
}

pub spec fn Roster.has_same_demand(self, earlier: Roster) -> Bool {
  identical(@demand, earlier.demand)
}
