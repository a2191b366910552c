// One round: the free workers are offered to the jobs, most underserved first.

part proofs/round

import ./assignment { Assignment }
import ./job { Job, Share, Start }
import ./patience { Delays }
import ./pool { Pool }

// A job's place in a round's line. `position` is where it is in `jobs`.
data Turn { share: Share, position: Size }

fn comes_first(a: Turn, b: Turn) -> Bool { a.share.is_more_underserved_than(b.share) }

// Goes on until each worker is taken, or has been passed up by every job.
pub fn play(
  edit jobs: Map<Text, Job>,
  edit pool: Pool,
  delays: Delays,
  now: MonotonicTime,
  first_number: Size,
) -> List<Assignment> {
  proved require every _, job in jobs { job.is_at_rest(pool) }
  claim every i, each in result { each.number == first_number + i }
  claim every _, job in jobs { job.is_at_rest(pool) }
  claim every _, job in jobs { job.is_holding_out(pool, delays, now) }
  claim is_all_that_changed(result, old jobs, old pool, jobs, pool)
  claim every name, job in jobs {
    (old jobs).get(name) is some(first)
      and is_timed_fairly(job, first, has_job(result, name), pool, old pool, now)
  }

  claim are_closest(result, old jobs, old pool)
  claim are_fair(result, old jobs, old pool, delays, now)
  claim every name, job in jobs { job.has_started((old jobs)[name], count_for(result, name)) }
  claim every each in result { is_truthful(each, old jobs, old pool, now) }
  claim every each in result {
    if each.could_be_closer { delays.are_served(each.distance, each.job_waited) }
  }

  claim is_sound_so_far(result, old jobs, old pool, jobs, pool)

  assignments = deal(edit jobs, edit pool, delays, now, first_number)
  end_round(edit jobs, delays, now)
  assignments
}

fn deal(
  edit jobs: Map<Text, Job>,
  edit pool: Pool,
  delays: Delays,
  now: MonotonicTime,
  first_number: Size,
) -> List<Assignment> {
  proved require every _, job in jobs { job.is_at_rest(pool) }
  claim every i, each in result { each.number == first_number + i }
  claim is_right_so_far(result, old jobs, old pool, jobs, pool, delays, now)
  claim every _, job in jobs { job.is_holding_out(pool, delays, now) }

  var line = line_up(jobs), assignments = List<Assignment>()
  while pool.has_free_worker() {
    invariant is_right_so_far(assignments, old jobs, old pool, jobs, pool, delays, now)
    invariant every i, each in assignments { each.number == first_number + i }
    invariant has_everyone(line.items(), jobs, pool, delays, now)
    invariant is_in_order(line.items(), jobs)

    spec earlier_jobs = jobs
    spec earlier_line = line.items()
    proof turns_are_ordered(line.items())
    turn = line.pop(comes_first) else break
    prove every other in line.items() { other.position != turn.position }
    edit job = jobs.value_at(turn.position)
    start = job.offer(pool, delays, now) else continue
    proof turns_are_ordered(line.items() + [Turn { ..turn, share: job.share }])
    line.push(Turn { ..turn, share: job.share }, comes_first)
    started = assignment_for(start, jobs.key_at(turn.position), first_number + assignments.size)
    proof start_is_closest(started, assignments, old jobs, old pool, earlier_jobs, pool)
    proof start_is_fair(
      started,
      turn,
      earlier_line,
      assignments,
      old jobs,
      old pool,
      earlier_jobs,
      pool,
      delays,
      now,
    )
    pool.occupy(started.worker)
    assignments.push(started)
  }

  assignments
}

fn end_round(edit jobs: Map<Text, Job>, delays: Delays, now: MonotonicTime) {
  claim every name: Text { jobs.has(name) == (old jobs).has(name) }
  claim every name, job in jobs { job.has_ended_round((old jobs)[name]) }

  for _, edit job in jobs { job.end_round(delays, now) }
}

fn line_up(jobs: Map<Text, Job>) -> Heap<Turn> {
  claim is_in_order(result.items(), jobs)
  claim every position in 0..jobs.size {
    jobs.value_at(position).backlog.size() == 0 or is_in_line(position, result.items())
  }

  var turns = List<Turn>()
  for position in 0..jobs.size {
    invariant every turn in turns {
      turn.position < position
        and turn.share == jobs.value_at(turn.position).share
        and turns.count_of(turn) == 1
    }

    job = jobs.value_at(position)
    if job.backlog.size() > 0 { turns.push(Turn { share: job.share, position }) }
  }

  proof turns_are_ordered(turns)
  Heap.of(turns, comes_first)
}

fn assignment_for(start: Start, job: Str, number: Size) -> Assignment {
  Start { chosen, waited, has_preference, pause } = start
  Assignment {
    number,
    job,
    task: chosen.task,
    worker: chosen.worker,
    distance: chosen.tier.distance,
    could_be_closer: chosen.tier.could_be_closer,
    job_waited: waited,
    has_preference,
    pause,
  }
}

// Whether the task was waiting and the worker was free, and one of the task's zones has the worker.
pub spec fn is_possible(started: Assignment, jobs: Map<Text, Job>, pool: Pool) -> Bool {
  jobs.get(started.job) is some(job)
    and job.backlog.is_waiting(started.task)
    and pool.is_free(started.worker)
    and job.backlog.permits(pool, started.task, started.worker, started.distance)
}

// Whether the assignment is right about its job's wait, and about there being a closer worker.
pub spec fn is_truthful(
  started: Assignment,
  jobs: Map<Text, Job>,
  pool: Pool,
  now: MonotonicTime,
) -> Bool {
  jobs.get(started.job) is some(job)
    and started.job_waited == job.waited(now)
    and started.could_be_closer == job.backlog.could_be_closer(pool, started.task, started.distance)
}

pub spec fn are_closest(assignments: [Assignment], jobs: Map<Text, Job>, pool: Pool) -> Bool {
  opaque
  every i, each in assignments { is_closest(each, assignments[..i], jobs, pool) }
}

// Whether each closer pair with the assignment's task or its worker was used up earlier in the
// round.
pub spec fn is_closest(
  started: Assignment,
  earlier: [Assignment],
  jobs: Map<Text, Job>,
  pool: Pool,
) -> Bool {
  opaque
  jobs.get(started.job) is some(job) and every less: Size {
    less >= started.distance
      or ((every task: Size {
        if job.backlog.is_offered(pool, task, started.worker, less) {
          has_task(earlier, started.job, task)
        }
      })
        and every worker: Text {
          if job.backlog.is_offered(pool, started.task, worker, less) {
            has_worker(earlier, worker)
          }
        })
  }
}

// Whether each worker went to the most underserved job that would take it.
pub spec fn are_fair(
  assignments: [Assignment],
  jobs: Map<Text, Job>,
  pool: Pool,
  delays: Delays,
  now: MonotonicTime,
) -> Bool {
  opaque
  every i, each in assignments { is_fair(each, assignments[..i], jobs, pool, delays, now) }
}

spec fn is_fair(
  started: Assignment,
  earlier: [Assignment],
  jobs: Map<Text, Job>,
  pool: Pool,
  delays: Delays,
  now: MonotonicTime,
) -> Bool {
  opaque
  jobs.get(started.job) is some(taker) and every name, job in jobs {
    if is_ahead(job.share, count_for(earlier, name), taker.share, count_for(earlier, started.job)) {
      must_pass_up(name, job, started.worker, earlier, pool, delays, now)
    }
  }
}

// Compares two jobs, once each has started some more tasks.
spec fn is_ahead(a: Share, a_started: Int, b: Share, b_started: Int) -> Bool {
  opaque
  ours = (a.running + a_started) * b.weight
  theirs = (b.running + b_started) * a.weight
  ours < theirs or (ours == theirs and a.arrival < b.arrival)
}

// Whether, of the job's tasks that are left, the closest to the worker still has to wait.
spec fn must_pass_up(
  name: Str,
  job: Job,
  worker: Str,
  earlier: [Assignment],
  pool: Pool,
  delays: Delays,
  now: MonotonicTime,
) -> Bool {
  opaque
  every task: Size {
    every distance: Size {
      if job.backlog.is_offered(pool, task, worker, distance)
          and not has_task(earlier, name, task) {
        not delays.are_served(distance, job.waited(now))
          and (job.backlog.could_be_closer(pool, task, distance) or any other: Size {
            any less: Size {
              less < distance
                and job.backlog.is_offered(pool, other, worker, less)
                and not has_task(earlier, name, other)
            }
          })
      }
    }
  }
}

pub spec fn count_for(assignments: [Assignment], job: Str) -> Int {
  assignments.count(each => each.job == job)
}

// Whether a job's wait is right after a round, given what it was at first.
pub spec fn is_timed_fairly(
  job: Job,
  first: Job,
  has_started: Bool,
  pool: Pool,
  first_pool: Pool,
  now: MonotonicTime,
) -> Bool {
  began = first.wait.since else now
  if job.backlog.has_offer(pool) {
    // A job that's leaving a worker idle goes on waiting, whatever else it has started.
    job.wait.since == began
  } else if job.wait == first.wait {
    true
  } else {
    // A wait is never backdated, begins only with a worker to pass up, and is cut only by a start.
    first.backlog.has_offer(first_pool)
      and (has_started or job.wait.since == began)
      and if job.wait.since is some(since) { since >= began }
  }
}

pub spec fn has_job(assignments: [Assignment], job: Str) -> Bool {
  any each in assignments { each.job == job }
}

pub spec fn has_task(assignments: [Assignment], job: Str, task: Size) -> Bool {
  any each in assignments { each.job == job and each.task == task }
}

pub spec fn has_worker(assignments: [Assignment], worker: Str) -> Bool {
  any each in assignments { each.worker == worker }
}

// Whether no two assignments have the same worker, or the same task.
pub spec fn are_separate(assignments: [Assignment]) -> Bool {
  every i, a in assignments {
    every b in assignments[..i] {
      a.worker != b.worker and (a.job != b.job or a.task != b.task)
    }
  }
}
