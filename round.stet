// One round: the free workers are offered to the jobs, most underserved first.

part proofs/round

import ./assignment { Assignment }
import ./job { Job, Share, Start }
import ./patience { Delays }
import ./pool { Pool }

// A job's place in a round's line. `position` is where it is in `jobs`.
data Turn { share: Share, position: Size }

fn comes_first(a: Turn, b: Turn) -> Bool { a.share.is_more_underserved_than(b.share) }

// Goes on until each worker is taken, or has been passed up by every job.
pub fn play(
  edit jobs: Map<Text, Job>,
  edit pool: Pool,
  delays: Delays,
  now: MonotonicTime,
  first_number: Size,
) -> List<Assignment> {
  proved require every _, job in jobs { job.backlog.is_fresh(pool) }
  claim every _, job in jobs { job.backlog.is_fresh(pool) }
  claim every each in result { is_truthful(each, old jobs, old pool, now) }
  claim every each in result {
    if each.could_be_closer { delays.are_served(each.distance, each.job_waited) }
  }

  claim every each in result { is_possible(each, old jobs, old pool) }
  claim are_separate(result)

  var line = line_up(jobs), assignments = List<Assignment>()
  while pool.has_free_worker() {
    invariant is_sound_so_far(assignments, old jobs, old pool, jobs, pool)
    invariant every _, job in jobs { job.backlog.is_fresh(pool) }
    invariant every name, job in jobs { job.waited(now) == (old jobs)[name].waited(now) }
    invariant every each in assignments { is_truthful(each, old jobs, old pool, now) }

    turn = line.pop(comes_first) else break
    edit job = jobs.value_at(turn.position)
    start = job.offer(pool, delays, now) else continue
    line.push(Turn { ..turn, share: job.share }, comes_first)
    pool.occupy(start.chosen.worker)
    assignments.push(
      assignment_for(start, jobs.key_at(turn.position), first_number + assignments.size)
    )
  }

  for _, edit job in jobs { job.end_round(delays, now) }
  assignments
}

fn line_up(jobs: Map<Text, Job>) -> Heap<Turn> {
  var turns = List<Turn>()
  for position in 0..jobs.size {
    job = jobs.value_at(position)
    if job.backlog.size() > 0 { turns.push(Turn { share: job.share, position }) }
  }

  Heap.of(turns, comes_first)
}

fn assignment_for(start: Start, job: Str, number: Size) -> Assignment {
  Start { chosen, waited, has_preference, pause } = start
  Assignment {
    number,
    job,
    task: chosen.task,
    worker: chosen.worker,
    distance: chosen.tier.distance,
    could_be_closer: chosen.tier.could_be_closer,
    job_waited: waited,
    has_preference,
    pause,
  }
}

// Whether the task was waiting and the worker was free, and one of the task's zones has the worker.
pub spec fn is_possible(started: Assignment, jobs: Map<Text, Job>, pool: Pool) -> Bool {
  jobs.get(started.job) is some(job)
    and job.backlog.is_waiting(started.task)
    and pool.is_free(started.worker)
    and job.backlog.permits(pool, started.task, started.worker, started.distance)
}

// Whether the assignment is right about its job's wait, and about there being a closer worker.
pub spec fn is_truthful(
  started: Assignment,
  jobs: Map<Text, Job>,
  pool: Pool,
  now: MonotonicTime,
) -> Bool {
  jobs.get(started.job) is some(job)
    and started.job_waited == job.waited(now)
    and started.could_be_closer == job.backlog.could_be_closer(pool, started.task, started.distance)
}

// Whether no two assignments have the same worker, or the same task.
pub spec fn are_separate(assignments: [Assignment]) -> Bool {
  every i, a in assignments {
    every b in assignments[..i] {
      a.worker != b.worker and (a.job != b.job or a.task != b.task)
    }
  }
}
