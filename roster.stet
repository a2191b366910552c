// The unfinished jobs. Every change to one goes through here, so that the demand stays in step.

part terms/roster

import ./assignment { Assignment }
import ./classes { Classes }
import ./demand { Demand }
import ./job { CanceledPauses, Job }
import ./place_order { Place, last_place }
import ./pool { Pool }
import ./problem { Problem }
import ./round

pub type Roster {
  // By name. A job is forgotten as soon as it has no task left, waiting or running.
  pub readonly jobs: Map<Text, Job>,
  // The same jobs, by the places that their waiting tasks want.
  demand: Demand,
}
  // No job is overlooked at a place that it wants.
  claim @demand.covers(@jobs)

pub fn Roster.new() -> Roster { Roster { jobs: Map(), demand: Demand.new() } }

pub fn Roster.add(edit self, name: Str, take job: Job) {
  proved require every _, other in @jobs { other.share.arrival != job.share.arrival }

  @jobs[name] = job
  @demand.add_job(name, @jobs[name])
  @forget_if_done(name)
}

pub fn Roster.move_to(edit self, name: Str, class: Str, classes: Classes) fails Problem {
  edit job = @jobs.get(name) else fail :unknown_job(name)
  job.move_to(classes.find(class))
}

pub fn Roster.cancel(edit self, name: Str) -> List<CanceledPauses> fails Problem {
  edit job = @jobs.get(name) else fail :unknown_job(name)
  pauses = job.cancel()
  @forget_if_done(name)
  pauses
}

pub fn Roster.finish_task(edit self, name: Str) {
  claim @has_ended_task(name, none, old self)

  @jobs[name].finish_task()
  @forget_if_done(name)
}

pub fn Roster.requeue(edit self, name: Str, task: Size, pool: Pool) {
  claim @has_ended_task(name, task, old self)
  claim if @jobs.get(name) is some(job) and (old @jobs)[name].is_at_rest(pool) {
    job.is_at_rest(pool)
  }

  @jobs[name].requeue(task, pool)
  @demand.add_task(@jobs[name], task)
  proof @demand.covers_retry(old @demand, old @jobs, @jobs, name, task)
  @forget_if_done(name)
}

fn Roster.forget_if_done(edit self, name: Str) {
  claim every other: Text {
    identical(@jobs.get(other), (old @jobs).get(other))
      or (other == name
        and not @jobs.has(name)
        and (old @jobs).get(name) is some(job)
        and every task: Size { not job.backlog.is_waiting(task) })
  }

  if not @jobs[name].is_done() { return }
  @demand.remove_job(@jobs[name].share.arrival)
  @jobs.swap_remove(name)
}

// Brings the jobs up to date after these places got their first worker, or lost their last.
pub fn Roster.refresh(edit self, changed: [Place], pool: Pool) {
  proved require every _, job in @jobs { job.backlog.is_fresh_outside(changed, pool) }
  claim every _, job in @jobs { job.backlog.is_fresh(pool) }
  claim @has_same_jobs(old self)
  claim if changed.is_empty() { identical(@jobs, old @jobs) }

  if changed.is_empty() { return }

  names = @demand.jobs_at(changed)
  prove every name, job in @jobs { names.has(name) or job.backlog.is_fresh(pool) } by {
    prove @demand.lists(name, job)
    job.backlog.is_fresh_if_unwanted(changed, pool)
  }

  for i, name in names {
    invariant every other: Text {
      @jobs.has(other) == (old @jobs).has(other)
        and if @jobs.get(other) is some(job) { job.is_same_as((old @jobs)[other]) }
    }

    invariant every other, job in @jobs {
      job.backlog.is_fresh_outside(changed, pool)
        and (job.backlog.is_fresh(pool) or names[i..].has(other))
    }

    @jobs[name].refresh(changed, pool)
  }
}

pub fn Roster.play_round(
  edit self,
  edit pool: Pool,
  classes: Classes,
  now: MonotonicTime,
  first_number: Size,
) -> List<Assignment> {
  proved require every _, job in @jobs { job.is_at_rest(pool) }

  round.play(edit @jobs, edit pool, edit @demand, classes, now, first_number)
}

// Drops stale entries from the demand until it's known whether any job could use a free worker, and
// returns whether one could.
pub fn Roster.prune_until_offer(edit self, pool: Pool) -> Bool {
  claim identical(@jobs, old @jobs)
  claim result or every _, job in @jobs { not job.backlog.has_offer(pool) }

  if @demand.prune_until_wanted(last_place, @jobs, pool) is not none { return true }
  false
}

// Returns the first time when a job will accept a free worker that it has passed up.
pub fn Roster.next_change_of_mind(self, pool: Pool, classes: Classes) -> MonotonicTime? {
  claim @are_called_in_time(result, pool, classes)

  var earliest: MonotonicTime? = none
  for _, job in @jobs {
    invariant every name, done in @jobs {
      _rest.has(name) or done.is_called_for_offers(earliest, pool, classes.delays_of(done.class))
    }

    time = job.gives_in_at(pool, classes) else continue
    earliest = min(earliest else time, time)
  }

  earliest
}
