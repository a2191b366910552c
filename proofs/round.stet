// What holds partway through a round.

part of round

spec fn is_right_so_far(
  assignments: [Assignment],
  first_jobs: Map<Text, Job>,
  first_pool: Pool,
  jobs: Map<Text, Job>,
  pool: Pool,
  delays: Delays,
  now: MonotonicTime,
) -> Bool {
  is_sound_so_far(assignments, first_jobs, first_pool, jobs, pool)
    and (every _, job in jobs { job.is_ready(pool, delays, now) })
    and is_all_that_changed(assignments, first_jobs, first_pool, jobs, pool)
    and are_closest(assignments, first_jobs, first_pool)
    and are_fair(assignments, first_jobs, first_pool, delays, now)
    and (every name, job in jobs {
      job.has_started(first_jobs[name], count_for(assignments, name))
    })
    and (every name, job in jobs { job.has_timed(first_jobs[name], first_pool, now) })
    and (every name, job in jobs {
      job.has_taken_nothing()
        or (has_job(assignments, name) and first_jobs[name].backlog.has_offer(first_pool))
    })
    and (every each in assignments { is_truthful(each, first_jobs, first_pool, now) })
    and every each in assignments {
      if each.could_be_closer { delays.are_served(each.distance, each.job_waited) }
    }
}

// Workers and tasks have only been used up since the round began, and the assignments' are gone.
pub spec fn is_sound_so_far(
  assignments: [Assignment],
  first_jobs: Map<Text, Job>,
  first_pool: Pool,
  jobs: Map<Text, Job>,
  pool: Pool,
) -> Bool {
  pool.is_part_of(first_pool)
    and (every name, job in jobs {
      first_jobs.get(name) is some(earlier) and job.backlog.is_part_of(earlier.backlog)
    })
    and (every each in assignments { is_possible(each, first_jobs, first_pool) })
    and (every each in assignments { not pool.is_free(each.worker) })
    and (every each in assignments {
      jobs.get(each.job) is some(job) and not job.backlog.is_waiting(each.task)
    })
    and are_separate(assignments)
}

// A task stops waiting, and a worker stops being free, only by being assigned.
pub spec fn is_all_that_changed(
  assignments: [Assignment],
  first_jobs: Map<Text, Job>,
  first_pool: Pool,
  jobs: Map<Text, Job>,
  pool: Pool,
) -> Bool {
  (every worker: Text {
    if first_pool.is_free(worker) { pool.is_free(worker) or has_worker(assignments, worker) }
  })
    and every name, first in first_jobs {
      jobs.get(name) is some(job) and every task: Size {
        if first.backlog.is_waiting(task) {
          job.backlog.is_waiting(task) or has_task(assignments, name, task)
        }
      }
    }
}

proof fn start_is_closest(
  started: Assignment,
  earlier: [Assignment],
  first_jobs: Map<Text, Job>,
  first_pool: Pool,
  jobs: Map<Text, Job>,
  pool: Pool,
) {
  require is_sound_so_far(earlier, first_jobs, first_pool, jobs, pool)
  require is_all_that_changed(earlier, first_jobs, first_pool, jobs, pool)
  require are_closest(earlier, first_jobs, first_pool)
  require jobs.get(started.job) is some(job)
    and job.backlog.is_waiting(started.task)
    and pool.is_free(started.worker)
    and job.backlog.is_closest(pool, started.task, started.worker, started.distance)
  claim are_closest(earlier + [started], first_jobs, first_pool)

  prove is_closest(started, earlier, first_jobs, first_pool)

  all = earlier + [started]
  prove every i, each in all { is_closest(each, all[..i], first_jobs, first_pool) } by {
    prove identical(all[..i], earlier[..i])
  }
}

spec fn is_in_line(position: Int, line: [Turn]) -> Bool {
  any turn in line { turn.position == position }
}

// A job leaves the line only once it has passed up all the free workers.
spec fn has_everyone(
  line: [Turn],
  jobs: Map<Text, Job>,
  pool: Pool,
  delays: Delays,
  now: MonotonicTime,
) -> Bool {
  every position in 0..jobs.size {
    is_in_line(position, line) or jobs.value_at(position).is_holding_out(pool, delays, now)
  }
}

// The line is a heap that has each job at most once, with its present share.
spec fn is_in_order(line: [Turn], jobs: Map<Text, Job>) -> Bool {
  is_heap(line, comes_first) and every turn in line {
    turn.position < jobs.size
      and turn.share == jobs.value_at(turn.position).share
      and line.count_of(turn) == 1
  }
}

proof fn turns_are_ordered(line: [Turn]) { claim is_strict_weak_order(line, comes_first) }

proof fn start_is_fair(
  started: Assignment,
  turn: Turn,
  line: [Turn],
  earlier: [Assignment],
  first_jobs: Map<Text, Job>,
  first_pool: Pool,
  jobs: Map<Text, Job>,
  pool: Pool,
  delays: Delays,
  now: MonotonicTime,
) {
  require is_right_so_far(earlier, first_jobs, first_pool, jobs, pool, delays, now)
  require has_everyone(line, jobs, pool, delays, now), is_in_order(line, jobs)
  require line.has(turn), is_minimum(turn, line, comes_first)
  require jobs.key_at(turn.position) == started.job, pool.is_free(started.worker)
  claim are_fair(earlier + [started], first_jobs, first_pool, delays, now)

  taker = first_jobs[started.job]
  prove every name, job in first_jobs {
    if is_ahead(job.share, count_for(earlier, name), taker.share, count_for(earlier, started.job)) {
      must_pass_up(name, job, started.worker, earlier, first_pool, delays, now)
    }
  } by {
    ahead_is_underserved(
      job,
      count_for(earlier, name),
      jobs[name],
      taker,
      count_for(earlier, started.job),
      jobs[started.job],
    )
    only_holdouts_are_ahead(name, turn, line, jobs, pool, delays, now)
    holdout_passes_up(name, started.worker, earlier, job, first_pool, jobs[name], pool, delays, now)
  }

  prove is_fair(started, earlier, first_jobs, first_pool, delays, now)
  all = earlier + [started]
  prove every i, each in all { is_fair(each, all[..i], first_jobs, first_pool, delays, now) } by {
    prove identical(all[..i], earlier[..i])
  }
}

proof fn ahead_is_underserved(
  first_a: Job,
  a_started: Int,
  a: Job,
  first_b: Job,
  b_started: Int,
  b: Job,
) {
  require a.has_started(first_a, a_started), b.has_started(first_b, b_started)
  claim is_ahead(first_a.share, a_started, first_b.share, b_started)
    == a.share.is_more_underserved_than(b.share)
}

proof fn only_holdouts_are_ahead(
  name: Str,
  turn: Turn,
  line: [Turn],
  jobs: Map<Text, Job>,
  pool: Pool,
  delays: Delays,
  now: MonotonicTime,
) {
  require has_everyone(line, jobs, pool, delays, now), is_in_order(line, jobs)
  require is_minimum(turn, line, comes_first)
  require jobs.get(name) is some(job) and job.share.is_more_underserved_than(turn.share)
  claim jobs[name].is_holding_out(pool, delays, now)

  position = jobs.keys().find(name) else return
  prove not is_in_line(position, line)
}

proof fn holdout_passes_up(
  name: Str,
  worker: Str,
  earlier: [Assignment],
  first: Job,
  first_pool: Pool,
  job: Job,
  pool: Pool,
  delays: Delays,
  now: MonotonicTime,
) {
  require job.is_holding_out(pool, delays, now), job.waited(now) == first.waited(now)
  require pool.is_part_of(first_pool),
    pool.is_free(worker),
    identical(job.backlog.zones, first.backlog.zones)
  require every task: Size {
    job.backlog.is_waiting(task)
      == (first.backlog.is_waiting(task) and not has_task(earlier, name, task))
  }

  claim must_pass_up(name, first, worker, earlier, first_pool, delays, now)

  prove every task: Size {
    every distance: Size {
      job.backlog.is_offered(pool, task, worker, distance)
        == (first.backlog.is_offered(first_pool, task, worker, distance)
          and not has_task(earlier, name, task))
    }
  }

  prove every distance: Size {
    if job.backlog.has_task_closer(pool, worker, distance) {
      any other: Size {
        any less: Size {
          less < distance and job.backlog.is_offered(pool, other, worker, less)
        }
      }
    }
  } by {
    job.backlog.closer_task_is_offered(pool, worker, distance)
  }
}

// A worker may be in several of a task's zones, and the assignment has the closest.
pub proof fn distance_is_least(
  assignments: [Assignment],
  i: Int,
  jobs: Map<Text, Job>,
  pool: Pool,
) {
  require 0 <= i < assignments.size, is_possible(assignments[i], jobs, pool)
  require are_closest(assignments, jobs, pool), are_separate(assignments)
  claim every less: Size {
    started = assignments[i]
    less >= started.distance
      or not jobs[started.job].backlog.permits(pool, started.task, started.worker, less)
  }

  prove is_closest(assignments[i], assignments[..i], jobs, pool)
  prove not has_worker(assignments[..i], assignments[i].worker)
}
