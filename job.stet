// One job: its claim to the next free worker, and its choice of whether to take it.

part proofs/job

import ./assignment { Pause }
import ./backlog { Backlog, Match, match_is_closest, taking_keeps_resumption }
import ./patience { Delays, Wait }
import ./places { Place }
import ./pool { Pool }

pub type Weight = Int where it >= 1

// How well a job is served. `arrival` counts the jobs that were submitted before it.
pub data Share { running: Size, weight: Weight, arrival: Size }

// Whether this job has fewer running tasks for its weight, or as many and was submitted first.
pub fn Share.is_more_underserved_than(self, other: Share) -> Bool {
  ours = i128(@running) * other.weight
  theirs = i128(other.running) * @weight
  ours < theirs or (ours == theirs and @arrival < other.arrival)
}

// Of any two jobs just one comes first, and no three can each be ahead of the next.
pub proof fn shares_are_ordered(a: Share, b: Share, c: Share) {
  claim if a.arrival != b.arrival {
    a.is_more_underserved_than(b) != b.is_more_underserved_than(a)
  }

  claim if a.is_more_underserved_than(b) and b.is_more_underserved_than(c) {
    a.is_more_underserved_than(c)
  }

  // No weight lets a job that has a worker go ahead of one that has none.
  claim if a.running == 0 and b.running > 0 { a.is_more_underserved_than(b) }
}

pub type Job {
  pub readonly share: Share,
  pub readonly backlog: Backlog,
  // For each task, whether it prefers any place.
  has_preference: List<Bool>,
  pub readonly is_canceled: Bool = false,
  pub readonly wait: Wait = Wait.new(),
  // The last match that the job took in this round, unless it has since passed up a worker.
  last_taken: Match? = none,
  // The refusal that began the job's pause, if it's in one.
  first_refusal: Refusal? = none,
}

data Refusal { distance: Size, time: MonotonicTime }

// A task that a job has chosen to start, and how long the job had waited.
pub data Start { chosen: Match, waited: Duration, has_preference: Bool, pause: Pause? }

pub fn Job.new(
  take backlog: Backlog,
  take has_preference: List<Bool>,
  weight: Weight,
  arrival: Size,
) -> Job {
  Job { share: Share { running: 0, weight, arrival }, backlog, has_preference }
}

pub spec fn Job.waited(self, now: MonotonicTime) -> Duration { @wait.length(now) }

// Whether the job's index is up to date, and its search can resume where it left off.
pub spec fn Job.is_ready(self, pool: Pool, delays: Delays, now: MonotonicTime) -> Bool {
  opaque
  @backlog.is_fresh(pool) and @backlog.can_resume(pool, delays.reach(@waited(now)), @last_taken)
}

// The same between rounds, when workers may be freed, so that a search has to start over.
pub spec fn Job.is_at_rest(self, pool: Pool) -> Bool {
  @backlog.is_fresh(pool) and @has_taken_nothing()
}

pub spec fn Job.has_taken_nothing(self) -> Bool { @last_taken is none }

// Whether nothing has changed but how the waiting tasks are indexed.
pub spec fn Job.is_same_as(self, earlier: Job) -> Bool {
  @backlog.has_same_tasks(earlier.backlog) and identical(self, Job { ..earlier, backlog: @backlog })
}

// Whether the job has passed up every free worker that it could use, and was right to.
pub spec fn Job.is_holding_out(self, pool: Pool, delays: Delays, now: MonotonicTime) -> Bool {
  opaque
  @backlog.must_pass_up_all(pool, delays.reach(@waited(now)))
    and if @backlog.has_offer(pool) { @wait.since is not none and @last_taken is none }
}

// Whether the wait is as it was, or began now because the job had a worker to pass up.
pub spec fn Job.has_timed(self, first: Job, first_pool: Pool, now: MonotonicTime) -> Bool {
  @wait == first.wait
    or (first.wait.since is none and @wait.since == now and first.backlog.has_offer(first_pool))
}

// Whether the job is as it was, except that a start in the round may have shortened its wait.
pub spec fn Job.has_ended_round(self, earlier: Job) -> Bool {
  identical(self, Job { ..earlier, wait: @wait, last_taken: none })
    and (@wait == earlier.wait or earlier.last_taken is not none)
    and if @wait.since is some(since) { earlier.wait.since is some(began) and began <= since }
}

// Whether `call` is no later than any time by which the job has waited for this distance.
pub spec fn Job.is_called_in_time(
  self,
  call: MonotonicTime?,
  delays: Delays,
  distance: Size,
) -> Bool {
  @wait.since is none or every later: MonotonicTime {
    if delays.are_served(distance, @waited(later)) and @waited(later) > 0s {
      call is some(time) and time <= later
    }
  }
}

// Whether this is the same job as an earlier one, with this many more tasks running.
pub spec fn Job.has_started(self, earlier: Job, count: Int) -> Bool {
  @share.running == earlier.share.running + count
    and @share.weight == earlier.share.weight
    and @share.arrival == earlier.share.arrival
    and @is_canceled == earlier.is_canceled
    and @backlog.is_part_of(earlier.backlog)
}

pub fn Job.is_done(self) -> Bool { @backlog.size() == 0 and @share.running == 0 }

// Offers the job the free workers. It starts a task on one, or returns none if it will take none of
// them in this round.
pub fn Job.offer(edit self, pool: Pool, delays: Delays, now: MonotonicTime) -> Start? {
  proved require @is_ready(pool, delays, now)
  claim if result is some(start) { start.waited == (old self).waited(now) }
  claim @has_timed(old self, pool, now)
  claim @has_started(old self, if result is none { 0 } else { 1 })
  claim if result is not none { (old @backlog).has_offer(pool) }
  claim if result is some(Start { chosen: Match { task, tier, .. }, .. }) {
    tier.could_be_closer == @backlog.could_be_closer(pool, task, tier.distance)
  }

  claim @is_ready(pool, delays, now)
  claim if result is none { @is_holding_out(pool, delays, now) }
  claim if result is none and (old self).has_taken_nothing() { @has_taken_nothing() }
  claim match result {
    some(start) => @backlog.differs_only_in(start.chosen.task, old @backlog)
    none => identical(@backlog, old @backlog)
  }

  claim if result is some(Start { chosen: Match { task, worker, tier, .. }, .. }) {
    (old @backlog).is_closest(pool, task, worker, tier.distance)
  }

  claim if result is some(start) and start.chosen.tier.could_be_closer {
    delays.are_served(start.chosen.tier.distance, start.waited)
  }

  claim @backlog.is_part_of(old @backlog)
  claim if result is some(Start { chosen: Match { task, worker, tier, .. }, .. }) {
    (old @backlog).is_waiting(task)
      and not @backlog.is_waiting(task)
      and pool.is_free(worker)
      and @backlog.permits(pool, task, worker, tier.distance)
  }

  waited = @wait.length(now)
  chosen = @backlog.best_match(pool, delays.reach(waited), @last_taken) else {
    if @backlog.closest_offer(pool) is some(distance) { @pass_up(distance, now) }
    return none
  }

  prove @backlog.is_offered(pool, chosen.task, chosen.worker, chosen.tier.distance)
  proof match_is_closest(@backlog, pool, delays.reach(waited), chosen)
  @backlog.remove(chosen.task)
  proof taking_keeps_resumption(old @backlog, @backlog, pool, delays.reach(waited), chosen)
  @share.running += 1
  @last_taken = chosen
  has_preference = @has_preference[chosen.task]
  Start {
    chosen,
    waited,
    has_preference,
    pause: if has_preference { @end_pause(now) } else { none },
  }
}

fn Job.end_pause(edit self, now: MonotonicTime) -> Pause? {
  refusal = try @first_refusal.take()
  Pause { passed_up: refusal.distance, length: now - refusal.time }
}

fn Job.pass_up(edit self, distance: Size, now: MonotonicTime) {
  if @first_refusal is none { @first_refusal = Refusal { distance, time: now } }
  @wait.begin(now)

  // If each start on one busy machine renewed the job's patience, it could leave the rest of the
  // cluster idle for ever.
  @last_taken = none
}

// Cuts the wait back to what the job's last start needed. Doing that at each start would cost the
// job the other free workers that it has waited for.
pub fn Job.end_round(edit self, delays: Delays, now: MonotonicTime) {
  claim @has_ended_round(old self)

  last = @last_taken.take() else return
  is_settling = last.tier.could_be_closer and @backlog.size() > 0
  @wait.cut(if is_settling { delays.at(last.tier.distance) } else { 0s }, now)
}

// Returns the time when the job will accept one of the free workers that it has passed up.
pub fn Job.gives_in_at(self, pool: Pool, delays: Delays) -> MonotonicTime? {
  claim every task: Size {
    every worker: Text {
      every distance: Size {
        if @backlog.is_offered(pool, task, worker, distance) {
          @is_called_in_time(result, delays, distance)
        }
      }
    }
  }

  if @backlog.size() == 0 { return none }
  @wait.time_of(delays.at(try @backlog.closest_offer(pool)))
}

pub fn Job.finish_task(edit self) { @share.running -= 1 }

// Puts a running task back among the waiting ones, unless the job was canceled.
pub fn Job.requeue(edit self, task: Size, pool: Pool) {
  claim identical(self, Job { ..old self, share: @share, backlog: @backlog })
  claim @share == Share { ..old @share, running: @share.running }
    and @share.running == old @share.running - 1
  claim if (old @backlog).is_fresh(pool) { @backlog.is_fresh(pool) }
  claim identical(@backlog.zones, (old @backlog).zones)
  claim every other: Size {
    @backlog.is_waiting(other)
      == ((old @backlog).is_waiting(other) or (other == task and not @is_canceled))
  }

  @share.running -= 1
  if not @is_canceled { @backlog.add(task, pool) }
}

pub fn Job.cancel(edit self) {
  @is_canceled = true
  @backlog.clear()
}

pub fn Job.refresh(edit self, changed: [Place], pool: Pool) {
  proved require @backlog.is_fresh_outside(changed, pool)
  claim @backlog.is_fresh(pool) and @is_same_as(old self)

  @backlog.refresh(changed, pool)
}
