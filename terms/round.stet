// The terms of a round's claims. Where one judges assignments by a single `jobs` or `pool`, that's
// as the round began, and `earlier` is the assignments that came before in the round.

part of round

// Whether the task was waiting and the worker was free, and one of the task's zones has the worker.
pub spec fn is_possible(started: Assignment, jobs: Map<Text, Job>, pool: Pool) -> Bool {
  jobs.get(started.job) is some(job)
    and job.backlog.is_waiting(started.task)
    and pool.is_free(started.worker)
    and job.backlog.permits(pool, started.task, started.worker, started.distance)
}

// Whether the assignment is right about its job's wait, and about there being a closer worker.
pub spec fn is_truthful(
  started: Assignment,
  jobs: Map<Text, Job>,
  pool: Pool,
  now: MonotonicTime,
) -> Bool {
  jobs.get(started.job) is some(job)
    and started.job_waited == job.waited(now)
    and started.could_be_closer == job.backlog.could_be_closer(pool, started.task, started.distance)
}

// Whether the assignment names its job's class, and has waited that class's delay if it had to.
pub spec fn has_served_delay(started: Assignment, jobs: Map<Text, Job>, classes: Classes) -> Bool {
  jobs.get(started.job) is some(job)
    and classes.is_named(job.class, started.class)
    and if started.could_be_closer {
      classes.delays_of(job.class).are_served(started.distance, started.job_waited)
    }
}

pub spec fn are_closest(assignments: [Assignment], jobs: Map<Text, Job>, pool: Pool) -> Bool {
  opaque
  every i, each in assignments { is_closest(each, assignments[..i], jobs, pool) }
}

// Whether each closer pair with the assignment's task or its worker was used up earlier in the
// round.
pub spec fn is_closest(
  started: Assignment,
  earlier: [Assignment],
  jobs: Map<Text, Job>,
  pool: Pool,
) -> Bool {
  opaque
  jobs.get(started.job) is some(job) and every less: Size {
    less >= started.distance
      or ((every task: Size {
        if job.backlog.is_offered(pool, task, started.worker, less) {
          has_task(earlier, started.job, task)
        }
      })
        and every worker: Text {
          if job.backlog.is_offered(pool, started.task, worker, less) {
            has_worker(earlier, worker)
          }
        })
  }
}

// Whether each worker went to the most underserved job that would take it.
pub spec fn are_fair(
  assignments: [Assignment],
  jobs: Map<Text, Job>,
  pool: Pool,
  classes: Classes,
  now: MonotonicTime,
) -> Bool {
  opaque
  every i, each in assignments { is_fair(each, assignments[..i], jobs, pool, classes, now) }
}

spec fn is_fair(
  started: Assignment,
  earlier: [Assignment],
  jobs: Map<Text, Job>,
  pool: Pool,
  classes: Classes,
  now: MonotonicTime,
) -> Bool {
  opaque
  jobs.get(started.job) is some(taker) and every name, job in jobs {
    if is_ahead(job.share, count_for(earlier, name), taker.share, count_for(earlier, started.job)) {
      must_pass_up(name, job, started.worker, earlier, pool, classes.delays_of(job.class), now)
    }
  }
}

// Compares two jobs, once each has started some more tasks.
spec fn is_ahead(a: Share, a_started: Int, b: Share, b_started: Int) -> Bool {
  opaque
  ours = (a.running + a_started) * b.weight
  theirs = (b.running + b_started) * a.weight
  ours < theirs or (ours == theirs and a.arrival < b.arrival)
}

// Whether, of the job's tasks that are left, the closest to the worker still has to wait.
spec fn must_pass_up(
  name: Str,
  job: Job,
  worker: Str,
  earlier: [Assignment],
  pool: Pool,
  delays: Delays,
  now: MonotonicTime,
) -> Bool {
  opaque
  every task: Size {
    every distance: Size {
      if job.backlog.is_offered(pool, task, worker, distance)
          and not has_task(earlier, name, task) {
        not delays.are_served(distance, job.waited(now))
          and (job.backlog.could_be_closer(pool, task, distance) or any other: Size {
            any less: Size {
              less < distance
                and job.backlog.is_offered(pool, other, worker, less)
                and not has_task(earlier, name, other)
            }
          })
      }
    }
  }
}

pub spec fn count_for(assignments: [Assignment], job: Str) -> Int {
  assignments.count(each => each.job == job)
}

// Whether a job's wait is right after a round, given what it was at first.
pub spec fn is_timed_fairly(
  job: Job,
  first: Job,
  has_started: Bool,
  pool: Pool,
  first_pool: Pool,
  now: MonotonicTime,
) -> Bool {
  began = first.wait.since else now
  if job.backlog.has_offer(pool) {
    // A job that's leaving a worker idle goes on waiting, whatever else it has started.
    job.wait.since == began
  } else if job.wait == first.wait {
    true
  } else {
    // A wait is never backdated, begins only with a worker to pass up, and is cut only by a start.
    first.backlog.has_offer(first_pool)
      and (has_started or job.wait.since == began)
      and if job.wait.since is some(since) { since >= began }
  }
}

pub spec fn has_job(assignments: [Assignment], job: Str) -> Bool {
  any each in assignments { each.job == job }
}

pub spec fn has_task(assignments: [Assignment], job: Str, task: Size) -> Bool {
  any each in assignments { each.job == job and each.task == task }
}

pub spec fn has_worker(assignments: [Assignment], worker: Str) -> Bool {
  any each in assignments { each.worker == worker }
}

// Whether no two assignments have the same worker, or the same task.
pub spec fn are_separate(assignments: [Assignment]) -> Bool {
  every i, a in assignments {
    every b in assignments[..i] {
      a.worker != b.worker and (a.job != b.job or a.task != b.task)
    }
  }
}

// Workers and tasks have only been used up since the round began, and the assignments' are gone.
pub spec fn is_sound_so_far(
  assignments: [Assignment],
  first_jobs: Map<Text, Job>,
  first_pool: Pool,
  jobs: Map<Text, Job>,
  pool: Pool,
) -> Bool {
  pool.is_part_of(first_pool)
    and (every name, job in jobs {
      first_jobs.get(name) is some(earlier) and job.backlog.is_part_of(earlier.backlog)
    })
    and (every each in assignments { is_possible(each, first_jobs, first_pool) })
    and (every each in assignments { not pool.is_free(each.worker) })
    and (every each in assignments {
      jobs.get(each.job) is some(job) and not job.backlog.is_waiting(each.task)
    })
    and are_separate(assignments)
}

// A task stops waiting, and a worker stops being free, only by being assigned.
pub spec fn is_all_that_changed(
  assignments: [Assignment],
  first_jobs: Map<Text, Job>,
  first_pool: Pool,
  jobs: Map<Text, Job>,
  pool: Pool,
) -> Bool {
  (every worker: Text {
    if first_pool.is_free(worker) { pool.is_free(worker) or has_worker(assignments, worker) }
  })
    and every name, first in first_jobs {
      jobs.get(name) is some(job) and every task: Size {
        if first.backlog.is_waiting(task) {
          job.backlog.is_waiting(task) or has_task(assignments, name, task)
        }
      }
    }
}

spec fn is_right_so_far(
  assignments: [Assignment],
  first_jobs: Map<Text, Job>,
  first_pool: Pool,
  jobs: Map<Text, Job>,
  pool: Pool,
  classes: Classes,
  now: MonotonicTime,
) -> Bool {
  opaque
  is_sound_so_far(assignments, first_jobs, first_pool, jobs, pool)
    and (every _, job in jobs { job.is_ready(pool, classes.delays_of(job.class), now) })
    and is_all_that_changed(assignments, first_jobs, first_pool, jobs, pool)
    and are_closest(assignments, first_jobs, first_pool)
    and are_fair(assignments, first_jobs, first_pool, classes, now)
    and (every name, job in jobs {
      job.has_started(first_jobs[name], count_for(assignments, name))
    })
    and (every name, job in jobs { job.has_timed(first_jobs[name], first_pool, now) })
    and (every name, job in jobs {
      job.has_taken_nothing()
        or (has_job(assignments, name) and first_jobs[name].backlog.has_offer(first_pool))
    })
    and (every each in assignments { is_truthful(each, first_jobs, first_pool, now) })
    and every each in assignments { has_served_delay(each, first_jobs, classes) }
}

spec fn is_in_line(position: Int, line: [Turn]) -> Bool {
  any turn in line { turn.position == position }
}

// A job leaves the line only once it has passed up all the free workers.
spec fn has_everyone(
  line: [Turn],
  jobs: Map<Text, Job>,
  pool: Pool,
  classes: Classes,
  now: MonotonicTime,
) -> Bool {
  opaque
  every position in 0..jobs.size {
    job = jobs.value_at(position)
    is_in_line(position, line) or job.is_holding_out(pool, classes.delays_of(job.class), now)
  }
}

// The line has each job at most once, with its present share.
spec fn is_in_order(line: [Turn], jobs: Map<Text, Job>) -> Bool {
  opaque
  every turn in line {
    turn.position < jobs.size
      and turn.share == jobs.value_at(turn.position).share
      and line.count_of(turn) == 1
  }
}

// How things stand between two turns.
spec data Stage { line: List<Turn>, jobs: Map<Text, Job>, pool: Pool }

spec fn has_extra_turn(turn: Turn, line: [Turn], rest: [Turn]) -> Bool {
  opaque
  every each: Turn {
    line.count_of(each) == rest.count_of(each) + if each == turn { 1 } else { 0 }
  }
}

spec fn is_first(turn: Turn, line: [Turn], rest: [Turn]) -> Bool {
  line.has(turn) and is_minimum(turn, line, comes_first) and has_extra_turn(turn, line, rest)
}

// Whether only the job at this position has changed.
spec fn differ_only_at(position: Int, before: Map<Text, Job>, after: Map<Text, Job>) -> Bool {
  before.size == after.size and position < before.size and every other in 0..before.size {
    before.key_at(other) == after.key_at(other)
      and (other == position or identical(before.value_at(other), after.value_at(other)))
  }
}
