// One job: its claim to the next free worker, and its choice of whether to take it.

part terms/job, proofs/job

import ./assignment { Pause }
import ./backlog { Backlog, Match, match_is_closest, taking_keeps_resumption }
import ./classes { ClassId, Classes }
import ./patience { Delays, Wait }
import ./place_order { Place }
import ./pool { Pool }

pub type Weight = Int where it >= 1

// How well a job is served. `arrival` counts the jobs that were submitted before it.
pub data Share { running: Size, weight: Weight, arrival: Size }

// Whether this job has fewer running tasks for its weight, or as many and was submitted first.
pub fn Share.is_more_underserved_than(self, other: Share) -> Bool {
  ours = i128(@running) * other.weight
  theirs = i128(other.running) * @weight
  ours < theirs or (ours == theirs and @arrival < other.arrival)
}

pub type Job {
  pub readonly share: Share,
  pub readonly class: ClassId,
  pub readonly backlog: Backlog,
  // For each task, whether it prefers any place.
  has_preference: List<Bool>,
  pub readonly is_canceled: Bool = false,
  pub readonly wait: Wait = Wait.new(),
  // The last match that the job took in this round, unless it has since passed up a worker.
  last_taken: Match? = none,
  // The pause that the job is in, if any.
  open_pause: OpenPause? = none,
  // The pauses that are over, by the waiting task that they held back.
  pauses: Map<Size, HeldBack> = Map(),
}

// How a pause began: the task that the job would have started, at what distance, when, and the
// job's class then.
data OpenPause { task: Size, distance: Size, time: MonotonicTime, class: ClassId }

// A task's pauses taken together, and the class that its job was in when the first began.
data HeldBack { pause: Pause, class: ClassId }

// A task that a job has chosen to start, and how long the job had waited.
pub data Start {
  chosen: Match,
  waited: Duration,
  has_preference: Bool,
  pause: Pause?,
  class: ClassId,
  counted_in: ClassId,
}

// The pauses of one task that was waiting when its job was canceled.
pub data CanceledPauses {
  // The total length of those that were over.
  length: Duration,
  // When the one that was still open began, if there was one.
  open_since: MonotonicTime?,
  counted_in: ClassId,
}

pub fn Job.new(
  take backlog: Backlog,
  take has_preference: List<Bool>,
  weight: Weight,
  arrival: Size,
  class: ClassId,
) -> Job {
  Job { share: Share { running: 0, weight, arrival }, class, backlog, has_preference }
}

pub fn Job.is_done(self) -> Bool { @backlog.size() == 0 and @share.running == 0 }

// Offers the job the free workers. It starts a task on one, or returns none if it will take none of
// them in this round.
pub fn Job.offer(edit self, pool: Pool, delays: Delays, now: MonotonicTime) -> Start? {
  proved require @is_ready(pool, delays, now)
  claim match result {
    some(start) => @has_taken(start, old self, pool, delays, now)
    none => @has_declined(old self, pool, delays, now)
  }

  waited = @wait.length(now)
  chosen = @backlog.best_match(pool, delays.reach(waited), @last_taken) else {
    if @backlog.closest_offer(pool) is some(offered) { @pass_up(offered, now) }
    return none
  }

  prove @backlog.is_offered(pool, chosen.task, chosen.worker, chosen.tier.distance)
  proof match_is_closest(@backlog, pool, delays.reach(waited), chosen)
  @backlog.remove(chosen.task)
  proof taking_keeps_resumption(old @backlog, @backlog, pool, delays.reach(waited), chosen)
  @share.running += 1
  @last_taken = chosen
  has_preference = @has_preference[chosen.task]
  if has_preference { @end_pause(now) }
  held_back = @pauses.swap_remove(chosen.task)
  counted_in = held_back?.class else @class
  Start { chosen, waited, has_preference, pause: held_back?.pause, class: @class, counted_in }
}

// The pause is kept for the task that it held back. The task that ends it may be another, whose
// distance says nothing of what the wait bought.
fn Job.end_pause(edit self, now: MonotonicTime) {
  OpenPause { task, distance, time, class } = @open_pause.take() else return
  first = HeldBack { pause: Pause { passed_up: distance, length: 0s }, class }
  edit held_back = @pauses.get_or_insert(task, first)
  held_back.pause.length += now - time
}

fn Job.pass_up(edit self, offered: Match, now: MonotonicTime) {
  if @open_pause is none {
    @open_pause = OpenPause {
      task: offered.task,
      distance: offered.tier.distance,
      time: now,
      class: @class,
    }
  }

  @wait.begin(now)

  // If each start on one busy machine renewed the job's patience, it could leave the rest of the
  // cluster idle for ever.
  @last_taken = none
}

// Cuts the wait back to what the job's last start needed. Doing that at each start would cost the
// job the other free workers that it has waited for.
pub fn Job.end_round(edit self, classes: Classes, now: MonotonicTime) {
  claim @has_ended_round(old self)

  // A round calls this for every job, so the delays are looked up only for one that needs them.
  last = @last_taken.take() else return
  delays = classes.delays(@class)
  is_settling = last.tier.could_be_closer and @backlog.size() > 0
  @wait.cut(if is_settling { delays.at(last.tier.distance) } else { 0s }, now)
}

// Returns the time when the job will accept one of the free workers that it has passed up.
pub fn Job.gives_in_at(self, pool: Pool, classes: Classes) -> MonotonicTime? {
  claim @is_called_for_offers(result, pool, classes.delays_of(@class))

  if @backlog.size() == 0 { return none }
  offered = try @backlog.closest_offer(pool)
  @wait.time_of(classes.delays(@class).at(offered.tier.distance))
}

pub fn Job.move_to(edit self, class: ClassId) { @class = class }

pub fn Job.finish_task(edit self) { @share.running -= 1 }

// Puts a running task back among the waiting ones, unless the job was canceled.
pub fn Job.requeue(edit self, task: Size, pool: Pool) {
  claim identical(self, Job { ..old self, share: @share, backlog: @backlog })
  claim @share == Share { ..old @share, running: @share.running }
    and @share.running == old @share.running - 1
  claim if (old @backlog).is_fresh(pool) { @backlog.is_fresh(pool) }
  claim identical(@backlog.zones, (old @backlog).zones)
  claim every other: Size {
    @backlog.is_waiting(other)
      == ((old @backlog).is_waiting(other) or (other == task and not @is_canceled))
  }

  @share.running -= 1
  if not @is_canceled { @backlog.add(task, pool) }
}

// Drops the waiting tasks, and hands over the pauses of each that was held back.
pub fn Job.cancel(edit self) -> List<CanceledPauses> {
  @is_canceled = true
  @backlog.clear()

  // The open pause's task is counted with the others, but only the next round can tell its length.
  open = @open_pause
  if open is some(pause) { @end_pause(pause.time) }

  pauses = replace(edit @pauses, Map())
  pauses.map((task, held_back) => CanceledPauses {
    length: held_back.pause.length,
    open_since: if open?.task == task { open?.time } else { none },
    counted_in: held_back.class,
  })
}

pub fn Job.refresh(edit self, changed: [Place], pool: Pool) {
  proved require @backlog.is_fresh_outside(changed, pool)
  claim @backlog.is_fresh(pool) and @is_same_as(old self)

  @backlog.refresh(changed, pool)
}
