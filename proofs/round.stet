// Why each turn keeps what holds partway through a round.

part of round

proof fn start_is_closest(
  started: Assignment,
  earlier: [Assignment],
  first_jobs: Map<Text, Job>,
  first_pool: Pool,
  jobs: Map<Text, Job>,
  pool: Pool,
) {
  require is_sound_so_far(earlier, first_jobs, first_pool, jobs, pool)
  require is_all_that_changed(earlier, first_jobs, first_pool, jobs, pool)
  require are_closest(earlier, first_jobs, first_pool)
  require jobs.get(started.job) is some(job)
    and job.backlog.is_waiting(started.task)
    and pool.is_free(started.worker)
    and job.backlog.is_closest_pair(pool, started.task, started.worker, started.distance)
  claim are_closest(earlier + [started], first_jobs, first_pool)

  prove is_closest(started, earlier, first_jobs, first_pool)

  all = earlier + [started]
  prove every i, each in all { is_closest(each, all[..i], first_jobs, first_pool) } by {
    prove identical(all[..i], earlier[..i])
  }
}

proof fn start_is_fair(
  started: Assignment,
  turn: Turn,
  line: [Turn],
  earlier: [Assignment],
  first_jobs: Map<Text, Job>,
  first_pool: Pool,
  jobs: Map<Text, Job>,
  pool: Pool,
  classes: Classes,
  now: MonotonicTime,
) {
  require is_right_so_far(earlier, first_jobs, first_pool, jobs, pool, classes, now)
  require has_everyone(line, jobs, pool, classes, now), is_in_order(line, jobs)
  require line.has(turn), is_minimum(turn, line, comes_first)
  require jobs.key_at(turn.position) == started.job, pool.is_free(started.worker)
  claim are_fair(earlier + [started], first_jobs, first_pool, classes, now)

  taker = first_jobs[started.job]
  prove every name, job in first_jobs {
    if is_ahead(job.share, count_for(earlier, name), taker.share, count_for(earlier, started.job)) {
      must_pass_up(
        name,
        job,
        started.worker,
        earlier,
        first_pool,
        classes.delays_of(job.class),
        now,
      )
    }
  } by {
    ahead_is_underserved(
      job,
      count_for(earlier, name),
      jobs[name],
      taker,
      count_for(earlier, started.job),
      jobs[started.job],
    )
    only_holdouts_are_ahead(name, turn, line, jobs, pool, classes, now)
    delays = classes.delays_of(job.class)
    holdout_passes_up(name, started.worker, earlier, job, first_pool, jobs[name], pool, delays, now)
  }

  prove is_fair(started, earlier, first_jobs, first_pool, classes, now)
}

proof fn ahead_is_underserved(
  first_a: Job,
  a_started: Int,
  a: Job,
  first_b: Job,
  b_started: Int,
  b: Job,
) {
  require a.has_started(first_a, a_started), b.has_started(first_b, b_started)
  claim is_ahead(first_a.share, a_started, first_b.share, b_started)
    == a.share.is_more_underserved_than(b.share)
}

proof fn only_holdouts_are_ahead(
  name: Str,
  turn: Turn,
  line: [Turn],
  jobs: Map<Text, Job>,
  pool: Pool,
  classes: Classes,
  now: MonotonicTime,
) {
  require has_everyone(line, jobs, pool, classes, now), is_in_order(line, jobs)
  require is_minimum(turn, line, comes_first)
  require jobs.get(name) is some(job) and job.share.is_more_underserved_than(turn.share)
  claim jobs[name].is_holding_out(pool, classes.delays_of(jobs[name].class), now)
}

proof fn holdout_passes_up(
  name: Str,
  worker: Str,
  earlier: [Assignment],
  first: Job,
  first_pool: Pool,
  job: Job,
  pool: Pool,
  delays: Delays,
  now: MonotonicTime,
) {
  require job.is_holding_out(pool, delays, now), job.waited(now) == first.waited(now)
  require pool.is_part_of(first_pool),
    pool.is_free(worker),
    identical(job.backlog.zones, first.backlog.zones)
  require every task: Size {
    job.backlog.is_waiting(task)
      == (first.backlog.is_waiting(task) and not has_task(earlier, name, task))
  }

  claim must_pass_up(name, first, worker, earlier, first_pool, delays, now)

  prove every task: Size {
    every distance: Size {
      job.backlog.is_offered(pool, task, worker, distance)
        == (first.backlog.is_offered(first_pool, task, worker, distance)
          and not has_task(earlier, name, task))
    }
  }

  prove every distance: Size {
    if job.backlog.has_task_closer(pool, worker, distance) {
      any other: Size {
        any less: Size {
          less < distance and job.backlog.is_offered(pool, other, worker, less)
        }
      }
    }
  } by {
    job.backlog.closer_task_is_offered(pool, worker, distance)
  }
}

// A worker may be in several of a task's zones, and the assignment has the closest.
pub proof fn distance_is_least(
  assignments: [Assignment],
  i: Int,
  jobs: Map<Text, Job>,
  pool: Pool,
) {
  require 0 <= i < assignments.size, is_possible(assignments[i], jobs, pool)
  require are_closest(assignments, jobs, pool), are_separate(assignments)
  claim every less: Size {
    started = assignments[i]
    less >= started.distance
      or not jobs[started.job].backlog.permits(pool, started.task, started.worker, less)
  }

  prove is_closest(assignments[i], assignments[..i], jobs, pool)
}

proof fn others_are_unchanged(position: Size, before: Map<Text, Job>, after: Map<Text, Job>) {
  require differ_only_at(position, before, after)
  claim every name: Text {
    name == before.key_at(position) or identical(before.get(name), after.get(name))
  }
}

proof fn passing_up_is_right(
  turn: Turn,
  earlier: [Assignment],
  first: Stage,
  before: Stage,
  after: Stage,
  classes: Classes,
  now: MonotonicTime,
) {
  require is_right_so_far(earlier, first.jobs, first.pool, before.jobs, before.pool, classes, now)
  require has_everyone(before.line, before.jobs, before.pool, classes, now),
    is_in_order(before.line, before.jobs)
  require is_first(turn, before.line, after.line), identical(after.pool, before.pool)
  require differ_only_at(turn.position, before.jobs, after.jobs)

  spec job = before.jobs.value_at(turn.position)

  require after.jobs.value_at(turn.position)
    .has_declined(job, before.pool, classes.delays_of(job.class), now)

  claim is_right_so_far(earlier, first.jobs, first.pool, after.jobs, after.pool, classes, now)
  claim has_everyone(after.line, after.jobs, after.pool, classes, now)
  claim is_in_order(after.line, after.jobs)

  others_are_unchanged(turn.position, before.jobs, after.jobs)
  only_first_leaves(turn, before, after.line)
}

proof fn only_first_leaves(turn: Turn, before: Stage, rest: [Turn]) {
  require is_in_order(before.line, before.jobs), is_first(turn, before.line, rest)
  claim is_in_order(rest, before.jobs) and not is_in_line(turn.position, rest)
  claim every each in before.line { each == turn or rest.has(each) }
}

proof fn start_is_right(
  turn: Turn,
  start: Start,
  started: Assignment,
  earlier: [Assignment],
  first: Stage,
  before: Stage,
  after: Stage,
  classes: Classes,
  now: MonotonicTime,
) {
  require is_right_so_far(earlier, first.jobs, first.pool, before.jobs, before.pool, classes, now)
  require has_everyone(before.line, before.jobs, before.pool, classes, now),
    is_in_order(before.line, before.jobs)
  require before.line.has(turn), is_minimum(turn, before.line, comes_first)
  require differ_only_at(turn.position, before.jobs, after.jobs)

  spec job = before.jobs.value_at(turn.position)

  require after.jobs.value_at(turn.position)
    .has_taken(start, job, before.pool, classes.delays_of(job.class), now)
  require started
    == assignment_for(start, before.jobs.key_at(turn.position), started.number, classes)
  require after.pool.is_part_of(before.pool),
    after.pool.differs_only_in(started.worker, before.pool),
    not after.pool.is_free(started.worker)

  claim is_right_so_far(
    earlier + [started],
    first.jobs,
    first.pool,
    after.jobs,
    after.pool,
    classes,
    now,
  )

  others_are_unchanged(turn.position, before.jobs, after.jobs)
  start_is_closest(started, earlier, first.jobs, first.pool, before.jobs, before.pool)
  start_is_fair(
    started, turn, before.line, earlier, first.jobs, first.pool, before.jobs, before.pool, classes,
    now,
  )
  all = earlier + [started]
  prove before.jobs[started.job].backlog.is_offered(
    before.pool, started.task, started.worker, started.distance,
  )
  prove first.jobs[started.job].backlog.is_offered(
    first.pool, started.task, started.worker, started.distance,
  )
  prove is_sound_so_far(all, first.jobs, first.pool, after.jobs, after.pool)
  prove is_all_that_changed(all, first.jobs, first.pool, after.jobs, after.pool)
  prove is_truthful(started, first.jobs, first.pool, now)
}

proof fn taker_stays_in_line(
  turn: Turn,
  rest: [Turn],
  before: Stage,
  after: Stage,
  classes: Classes,
  now: MonotonicTime,
) {
  require has_everyone(before.line, before.jobs, before.pool, classes, now),
    is_in_order(before.line, before.jobs)
  require is_first(turn, before.line, rest), differ_only_at(turn.position, before.jobs, after.jobs)
  require has_extra_turn(
    Turn { ..turn, share: after.jobs.value_at(turn.position).share },
    after.line,
    rest,
  )
  require after.pool.is_part_of(before.pool)
  claim has_everyone(after.line, after.jobs, after.pool, classes, now)
  claim is_in_order(after.line, after.jobs)

  only_first_leaves(turn, before, rest)
  prove every each in rest { after.line.has(each) }
  prove after.line.has(Turn { ..turn, share: after.jobs.value_at(turn.position).share })
}

proof fn demand_stays_true(demand: Demand, limit: Place, turn: Turn, before: Stage, after: Stage) {
  require demand.covers(before.jobs), has_no_offer_after(limit, before.jobs, before.pool)
  require differ_only_at(turn.position, before.jobs, after.jobs), after.pool.is_part_of(before.pool)

  spec job = after.jobs.value_at(turn.position)
  spec earlier = before.jobs.value_at(turn.position)

  require job.share.arrival == earlier.share.arrival, job.backlog.is_part_of(earlier.backlog)

  claim demand.covers(after.jobs) and has_no_offer_after(limit, after.jobs, after.pool)

  no_offer_appears(limit, before.jobs, before.pool, after.jobs, after.pool)
}
