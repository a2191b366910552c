// The terms of the roster's claims.

part of roster

// Whether `call` is no later than the end of any job's wait for a free worker.
pub spec fn Roster.are_called_in_time(
  self,
  call: MonotonicTime?,
  pool: Pool,
  classes: Classes,
) -> Bool {
  every _, job in @jobs {
    job.is_called_for_offers(call, pool, classes.delays_of(job.class))
  }
}

pub spec fn Roster.has_same_demand(self, earlier: Roster) -> Bool {
  identical(@demand, earlier.demand)
}

// Whether the jobs are as they were, apart from how their waiting tasks are indexed.
pub spec fn Roster.has_same_jobs(self, earlier: Roster) -> Bool {
  every name: Text {
    @jobs.has(name) == earlier.jobs.has(name)
      and if @jobs.get(name) is some(job) { job.is_same_as(earlier.jobs[name]) }
  }
}

// Whether every other job is just as it was.
pub spec fn Roster.differs_only_in(self, name: Str, earlier: Roster) -> Bool {
  every other: Text {
    other == name or identical(@jobs.get(other), earlier.jobs.get(other))
  }
}

// Whether one of a job's tasks has stopped running, and waits again if it's `put_back`. The job may
// be gone only if that leaves it with no task.
pub spec fn Roster.has_ended_task(self, name: Str, put_back: Size?, earlier: Roster) -> Bool {
  first = earlier.jobs.get(name) else return false
  @differs_only_in(name, earlier)
    and (@jobs.get(name)?.share.running else 0) == first.share.running - 1
    and (every task: Size {
      (@jobs.get(name) is some(job) and job.backlog.is_waiting(task))
        == (first.backlog.is_waiting(task) or (put_back == task and not first.is_canceled))
    })
    and if @jobs.get(name) is some(job) { job.differs_only_in_progress(first) }
}
