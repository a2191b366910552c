// What holds partway through a round.

part of round

spec fn is_right_so_far(
  assignments: [Assignment],
  first_jobs: Map<Text, Job>,
  first_pool: Pool,
  jobs: Map<Text, Job>,
  pool: Pool,
  delays: Delays,
  now: MonotonicTime,
) -> Bool {
  is_sound_so_far(assignments, first_jobs, first_pool, jobs, pool)
    and (every _, job in jobs { job.is_ready(pool, delays, now) })
    and is_all_that_changed(assignments, first_jobs, first_pool, jobs, pool)
    and are_closest(assignments, first_jobs, first_pool)
    and (every name, job in jobs { job.has_timed(first_jobs[name], first_pool, now) })
    and (every name, job in jobs {
      job.has_taken_nothing()
        or (has_job(assignments, name) and first_jobs[name].backlog.has_offer(first_pool))
    })
    and (every each in assignments { is_truthful(each, first_jobs, first_pool, now) })
    and every each in assignments {
      if each.could_be_closer { delays.are_served(each.distance, each.job_waited) }
    }
}

// Workers and tasks have only been used up since the round began, and the assignments' are gone.
spec fn is_sound_so_far(
  assignments: [Assignment],
  first_jobs: Map<Text, Job>,
  first_pool: Pool,
  jobs: Map<Text, Job>,
  pool: Pool,
) -> Bool {
  pool.is_part_of(first_pool)
    and (every name, job in jobs {
      first_jobs.get(name) is some(earlier) and job.backlog.is_part_of(earlier.backlog)
    })
    and (every each in assignments { is_possible(each, first_jobs, first_pool) })
    and (every each in assignments { not pool.is_free(each.worker) })
    and (every each in assignments {
      jobs.get(each.job) is some(job) and not job.backlog.is_waiting(each.task)
    })
    and are_separate(assignments)
}

// A task stops waiting, and a worker stops being free, only by being assigned.
pub spec fn is_all_that_changed(
  assignments: [Assignment],
  first_jobs: Map<Text, Job>,
  first_pool: Pool,
  jobs: Map<Text, Job>,
  pool: Pool,
) -> Bool {
  (every worker: Text {
    if first_pool.is_free(worker) { pool.is_free(worker) or has_worker(assignments, worker) }
  })
    and every name, first in first_jobs {
      jobs.get(name) is some(job) and every task: Size {
        if first.backlog.is_waiting(task) {
          job.backlog.is_waiting(task) or has_task(assignments, name, task)
        }
      }
    }
}

proof fn start_is_closest(
  started: Assignment,
  earlier: [Assignment],
  first_jobs: Map<Text, Job>,
  first_pool: Pool,
  jobs: Map<Text, Job>,
  pool: Pool,
) {
  require is_sound_so_far(earlier, first_jobs, first_pool, jobs, pool)
  require is_all_that_changed(earlier, first_jobs, first_pool, jobs, pool)
  require are_closest(earlier, first_jobs, first_pool)
  require jobs.get(started.job) is some(job)
    and job.backlog.is_waiting(started.task)
    and pool.is_free(started.worker)
    and job.backlog.is_closest(pool, started.task, started.worker, started.distance)
  claim are_closest(earlier + [started], first_jobs, first_pool)

  prove is_closest(started, earlier, first_jobs, first_pool)

  all = earlier + [started]
  prove every i, each in all { is_closest(each, all[..i], first_jobs, first_pool) } by {
    prove identical(all[..i], earlier[..i])
  }
}

spec fn is_in_line(position: Int, line: [Turn]) -> Bool {
  any turn in line { turn.position == position }
}

// A job leaves the line only once it has passed up all the free workers.
spec fn has_everyone(
  line: [Turn],
  jobs: Map<Text, Job>,
  pool: Pool,
  delays: Delays,
  now: MonotonicTime,
) -> Bool {
  every position in 0..jobs.size {
    is_in_line(position, line) or jobs.value_at(position).is_holding_out(pool, delays, now)
  }
}
