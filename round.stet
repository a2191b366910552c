// One round: the free workers are offered to the jobs, most underserved first.

part terms/round, proofs/round

import ./assignment { Assignment }
import ./classes { Classes }
import ./demand { Demand, are_part_of, has_no_offer_after, no_job_has_an_offer, no_offer_appears }
import ./job { Job, Share, Start }
import ./patience { Delays }
import ./place_order { Place, last_place }
import ./pool { Pool }

// A job's place in a round's line. `position` is where it is in `jobs`.
data Turn { share: Share, position: Size }

fn comes_first(a: Turn, b: Turn) -> Bool { a.share.is_more_underserved_than(b.share) }

// Goes on until each worker is taken, or has been passed up by every job.
pub fn play(
  edit jobs: Map<Text, Job>,
  edit pool: Pool,
  edit demand: Demand,
  classes: Classes,
  now: MonotonicTime,
  first_number: Size,
) -> List<Assignment> {
  proved require every _, job in jobs { job.is_at_rest(pool) }
  proved require demand.covers(jobs)
  claim demand.covers(jobs)
  claim every i, each in result { each.number == first_number + i }
  claim every _, job in jobs { job.is_at_rest(pool) }
  claim every _, job in jobs { job.is_holding_out(pool, classes.delays_of(job.class), now) }
  claim is_all_that_changed(result, old jobs, old pool, jobs, pool)
  claim every name, job in jobs {
    (old jobs).get(name) is some(first)
      and is_timed_fairly(job, first, has_job(result, name), pool, old pool, now)
  }

  claim are_closest(result, old jobs, old pool)
  claim are_fair(result, old jobs, old pool, classes, now)
  claim every name, job in jobs { job.has_started((old jobs)[name], count_for(result, name)) }
  claim every each in result { is_truthful(each, old jobs, old pool, now) }
  claim every each in result { has_served_delay(each, old jobs, classes) }

  claim is_sound_so_far(result, old jobs, old pool, jobs, pool)

  assignments = deal(edit jobs, edit pool, edit demand, classes, now, first_number)
  spec dealt = jobs
  end_round(edit jobs, classes, now)
  proof demand.still_covers(dealt, jobs)
  assignments
}

fn deal(
  edit jobs: Map<Text, Job>,
  edit pool: Pool,
  edit demand: Demand,
  classes: Classes,
  now: MonotonicTime,
  first_number: Size,
) -> List<Assignment> {
  proved require every _, job in jobs { job.is_at_rest(pool) }
  proved require demand.covers(jobs)
  claim demand.covers(jobs)
  claim every i, each in result { each.number == first_number + i }
  claim is_right_so_far(result, old jobs, old pool, jobs, pool, classes, now)
  claim every _, job in jobs { job.is_holding_out(pool, classes.delays_of(job.class), now) }

  var line = line_up(jobs), assignments = List<Assignment>()
  spec first = Stage { line: line.items(), jobs, pool }

  // No worker is freed during a round, so each search for one that's wanted resumes at the last.
  var wanted = demand.prune_until_wanted(last_place, jobs, pool)
  while wanted is some(place) {
    // The assignments so far keep every rule, and each job is either in line or holding out.
    invariant is_right_so_far(assignments, old jobs, old pool, jobs, pool, classes, now)
      and has_everyone(line.items(), jobs, pool, classes, now)
      and is_in_order(line.items(), jobs)

    // The searches so far have skipped no worker that a job could use.
    invariant demand.covers(jobs) and has_no_offer_after(wanted, jobs, pool)

    spec before = Stage { line: line.items(), jobs, pool }
    turn = next_in_line(edit line) else break
    edit job = jobs.value_at(turn.position)
    start = job.offer(pool, classes.delays(job.class), now) else {
      spec after = Stage { line: line.items(), jobs, pool }
      proof passing_up_is_right(turn, assignments, first, before, after, classes, now)
      proof demand_stays_true(demand, place, turn, before, after)
      continue
    }

    spec rest = line.items()
    rejoin_line(edit line, Turn { ..turn, share: job.share })
    number = first_number + assignments.size
    started = assignment_for(start, jobs.key_at(turn.position), number, classes)
    pool.occupy(started.worker)
    spec after = Stage { line: line.items(), jobs, pool }
    proof start_is_right(turn, start, started, assignments, first, before, after, classes, now)
    proof taker_stays_in_line(turn, rest, before, after, classes, now)
    proof demand_stays_true(demand, place, turn, before, after)
    assignments.push(started)
    wanted = demand.prune_until_wanted(place, jobs, pool)
  }

  prove if wanted is none {
    every _, job in jobs { not job.backlog.has_offer(pool) }
  } by {
    no_job_has_an_offer(jobs, pool)
  }

  assignments
}

fn end_round(edit jobs: Map<Text, Job>, classes: Classes, now: MonotonicTime) {
  claim every name: Text { jobs.has(name) == (old jobs).has(name) }
  claim every name, job in jobs { job.has_ended_round((old jobs)[name]) }

  for _, edit job in jobs { job.end_round(classes, now) }
}

fn line_up(jobs: Map<Text, Job>) -> Heap<Turn> {
  claim is_in_order(result.items(), jobs) and is_heap(result.items(), comes_first)
  claim every position in 0..jobs.size {
    jobs.value_at(position).backlog.size() == 0 or is_in_line(position, result.items())
  }

  var turns = List<Turn>()
  for position in 0..jobs.size {
    invariant every turn in turns {
      turn.position < position
        and turn.share == jobs.value_at(turn.position).share
        and turns.count_of(turn) == 1
    }

    // The prover can find this by itself here, but not in a project that imports the package.
    invariant every done in 0..position {
      jobs.value_at(done).backlog.size() == 0 or is_in_line(done, turns)
    }

    job = jobs.value_at(position)
    if job.backlog.size() > 0 { turns.push(Turn { share: job.share, position }) }
  }

  Heap.of(turns, comes_first)
}

fn next_in_line(edit line: Heap<Turn>) -> Turn? {
  proved require is_heap(line.items(), comes_first)
  claim is_heap(line.items(), comes_first)
  claim match result {
    some(turn) => is_first(turn, (old line).items(), line.items())
    none => (old line).items().is_empty() and identical(line, old line)
  }

  line.pop(comes_first)
}

fn rejoin_line(edit line: Heap<Turn>, turn: Turn) {
  proved require is_heap(line.items(), comes_first)
  claim is_heap(line.items(), comes_first)
    and has_extra_turn(turn, line.items(), (old line).items())

  line.push(turn, comes_first)
}

fn assignment_for(start: Start, job: Str, number: Size, classes: Classes) -> Assignment {
  Start { chosen, waited, has_preference, pause, class, counted_in } = start
  Assignment {
    number,
    job,
    task: chosen.task,
    worker: chosen.worker,
    distance: chosen.tier.distance,
    could_be_closer: chosen.tier.could_be_closer,
    job_waited: waited,
    has_preference,
    pause,
    class: classes.name(class),
    counted_in: classes.name(counted_in),
  }
}
