// The terms of a job's claims.

part of job

pub spec fn Job.waited(self, now: MonotonicTime) -> Duration {
  since = @wait.since else return 0s
  now - since
}

// Whether the job's index is up to date, and its search can resume where it left off.
pub spec fn Job.is_ready(self, pool: Pool, delays: Delays, now: MonotonicTime) -> Bool {
  opaque
  @backlog.is_fresh(pool) and @backlog.can_resume(pool, delays.reach(@waited(now)), @last_taken)
}

// The same between rounds, when workers may be freed, so that a search has to start over.
pub spec fn Job.is_at_rest(self, pool: Pool) -> Bool {
  @backlog.is_fresh(pool) and @has_taken_nothing()
}

pub spec fn Job.has_taken_nothing(self) -> Bool { @last_taken is none }

// How many tasks have a pause that hasn't been counted, whether it's open or over.
pub spec fn Job.tasks_held_back(self) -> Int {
  @pauses.size + if @open_pause is some(open) and not @pauses.has(open.task) { 1 } else { 0 }
}

// Whether nothing has changed but how the waiting tasks are indexed.
pub spec fn Job.is_same_as(self, earlier: Job) -> Bool {
  @backlog.has_same_tasks(earlier.backlog) and identical(self, Job { ..earlier, backlog: @backlog })
}

pub spec fn Job.differs_only_in_class(self, earlier: Job) -> Bool {
  identical(self, Job { ..earlier, class: @class })
}

// Whether nothing has changed but which tasks are waiting, and how many are running.
pub spec fn Job.differs_only_in_progress(self, earlier: Job) -> Bool {
  identical(self, Job { ..earlier, share: @share, backlog: @backlog })
    and @share == Share { ..earlier.share, running: @share.running }
    and identical(@backlog.zones, earlier.backlog.zones)
}

// Whether the job has passed up every free worker that it could use, and was right to.
pub spec fn Job.is_holding_out(self, pool: Pool, delays: Delays, now: MonotonicTime) -> Bool {
  opaque
  @backlog.must_pass_up_all(pool, delays.reach(@waited(now)))
    and if @backlog.has_offer(pool) { @wait.since is not none and @last_taken is none }
}

// Whether the wait is as it was, or began now because the job had a worker to pass up.
pub spec fn Job.has_timed(self, first: Job, first_pool: Pool, now: MonotonicTime) -> Bool {
  @wait == first.wait
    or (first.wait.since is none and @wait.since == now and first.backlog.has_offer(first_pool))
}

// Whether the job is as it was, except that a start in the round may have shortened its wait.
pub spec fn Job.has_ended_round(self, earlier: Job) -> Bool {
  identical(self, Job { ..earlier, wait: @wait, last_taken: none })
    and (@wait == earlier.wait or earlier.last_taken is not none)
    and if @wait.since is some(since) { earlier.wait.since is some(began) and began <= since }
}

// Whether `call` is no later than any time by which the job has waited for this distance.
pub spec fn Job.is_called_in_time(
  self,
  call: MonotonicTime?,
  delays: Delays,
  distance: Size,
) -> Bool {
  @wait.since is none or every later: MonotonicTime {
    if delays.are_served(distance, @waited(later)) and @waited(later) > 0s {
      call is some(time) and time <= later
    }
  }
}

// The same for each distance at which the job could have a free worker.
pub spec fn Job.is_called_for_offers(
  self,
  call: MonotonicTime?,
  pool: Pool,
  delays: Delays,
) -> Bool {
  every task: Size {
    every worker: Text {
      every distance: Size {
        if @backlog.is_offered(pool, task, worker, distance) {
          @is_called_in_time(call, delays, distance)
        }
      }
    }
  }
}

// Whether this is the same job as an earlier one, with this many more tasks running.
pub spec fn Job.has_started(self, earlier: Job, count: Int) -> Bool {
  @share.running == earlier.share.running + count
    and @share.weight == earlier.share.weight
    and @share.arrival == earlier.share.arrival
    and @class == earlier.class
    and @is_canceled == earlier.is_canceled
    and @backlog.is_part_of(earlier.backlog)
}

// Whether the job has started its closest task, was entitled to, and says truly why.
pub spec fn Job.has_taken(
  self,
  start: Start,
  earlier: Job,
  pool: Pool,
  delays: Delays,
  now: MonotonicTime,
) -> Bool {
  opaque
  Match { task, worker, tier, .. } = start.chosen
  earlier.backlog.is_offered(pool, task, worker, tier.distance)
    and earlier.backlog.is_closest_pair(pool, task, worker, tier.distance)
    and start.waited == earlier.waited(now)
    and start.class == earlier.class
    and tier.could_be_closer == earlier.backlog.could_be_closer(pool, task, tier.distance)
    and (not tier.could_be_closer or delays.are_served(tier.distance, start.waited))
    and @backlog.differs_only_in(task, earlier.backlog)
    and not @backlog.is_waiting(task)
    and @has_started(earlier, 1)
    and @wait == earlier.wait
    and @is_ready(pool, delays, now)
}

pub spec fn Job.has_declined(
  self,
  earlier: Job,
  pool: Pool,
  delays: Delays,
  now: MonotonicTime,
) -> Bool {
  opaque
  @is_holding_out(pool, delays, now)
    and identical(@backlog, earlier.backlog)
    and @has_started(earlier, 0)
    and @has_timed(earlier, pool, now)
    and (@has_taken_nothing() or not earlier.has_taken_nothing())
    and @is_ready(pool, delays, now)
}
