// A delay scheduler. A job may briefly pass up distant workers in hope of one near its data, and
// settles for farther ones by stages.
//
// The scheduler only decides. It never reads the clock, sleeps or runs a task. Tell it what has
// changed, call `assign`, and start the tasks that it returns.

pub module

part workers, terms/nearby, proofs/nearby

import ./assignment
import ./backlog { Backlog }
import ./classes { Classes, default_class }
import ./job { CanceledPauses, Job, Weight }
import ./patience
import ./place_order { Place }
import ./places { Places, has_empty_part }
import ./pool { Pool }
import ./problem
import ./report
import ./roster { Roster }
import ./round {
  are_closest, are_fair, are_separate, count_for, has_job, has_served_delay, is_all_that_changed,
  is_possible, is_sound_so_far, is_timed_fairly, is_truthful,
}
import ./zones { describes }

pub type Assignment = assignment.Assignment
pub type Canceled = report.Canceled
pub type Class = classes.Class
pub type Level = patience.Level
pub type Pause = assignment.Pause
pub type Problem = problem.Problem
pub type Report = report.Report
pub type Row = report.Row
pub type Task = zones.Task

// What one call of `assign` decided.
pub data Round {
  assignments: List<Assignment>,
  // When a job will accept a worker that it has passed up. Call `assign` again then, even if
  // nothing else has happened.
  call_again_at: MonotonicTime?,
}

// How many of a job's tasks are in each state, and its present class.
pub data Status {
  waiting: Size,
  running: Size,
  // Those of the waiting tasks that can't start until a worker joins that meets their requirement.
  stranded: Size,
  class: Text = default_class,
}

pub type Scheduler {
  // How much waiting has bought how much closeness, as of the last round.
  pub readonly report: Report,
  // The same for each class, by name.
  class_reports: Map<Text, Report>,
  classes: Classes,
  places: Places,
  pool: Pool = Pool.new(),
  roster: Roster = Roster.new(),
  // What each busy worker is doing.
  running: Map<Text, Assignment> = Map(),
  // The canceled tasks that the next round has to report. Their jobs may be gone by then.
  unreported: List<CanceledPauses> = [],
  jobs_submitted: Size = 0,
  assignments_made: Size = 0,
  last_round: MonotonicTime = MonotonicTime.distant_past(),
}
  claim @places.cluster.height == @classes.level_names.size
  claim every pub method { @classes.level_names == (old @classes).level_names }
  claim every pub method except [add_class, set_delays] { identical(@classes, old @classes) }

  // Every waiting task knows how near its nearest worker is, as workers join and leave.
  claim every _, job in @roster.jobs { job.is_at_rest(@pool) }

  // No worker has two tasks, no task has two workers, and each job's share is what it's running.
  claim are_busy(@running, @pool)
  claim are_accounted_for(@running, @roster.jobs)

  // Rule 1: a task's requirement holds for as long as it runs, and not just when it starts.
  claim are_where_allowed(@running, @roster.jobs, @pool)

  // A worker stays on its machine until it's moved, and a job keeps its tasks, whatever places are
  // added.
  claim every _, lineage in @pool.lineages {
    lineage.last() is some(machine) and @places.is_lineage_of(machine, lineage)
  }
  claim every pub method except [add_worker, remove_worker, move_worker] {
    identical(@pool.lineages, (old @pool).lineages)
  }
  claim every pub method except [move_worker] { @keeps_machines(old self) }
  claim every pub method { @keeps_tasks(old self) }

  // A place that tasks could name stays known, even once it has no worker.
  claim every pub method {
    every path: Text {
      if (old @places).at(path) is not none { @places.at(path) is not none }
    }
  }

  // A job keeps its weight and its turn in a tie, and only `cancel` cancels it.
  claim every _, job in @roster.jobs { job.share.arrival < @jobs_submitted }
  claim every pub method except [submit] {
    every name, job in @roster.jobs {
      (old @roster.jobs).get(name) is some(earlier)
        and job.share.weight == earlier.share.weight
        and job.share.arrival == earlier.share.arrival
    }
  }

  claim every pub method except [cancel] {
    every name, job in @roster.jobs {
      job.is_canceled == ((old @roster.jobs).get(name)?.is_canceled else false)
    }
  }

  // A job is always in a class, and only `move_job` changes which.
  claim every _, job in @roster.jobs { job.class < @classes.by_name.size }
  claim every pub method except [move_job] {
    every name, job in @roster.jobs {
      if (old @roster.jobs).get(name) is some(earlier) { job.class == earlier.class }
    }
  }

  // Rule 8: each class has a report, and those add up to the whole one.
  claim every class: Text { @class_reports.has(class) == @classes.by_name.has(class) }
  claim report.adds_up(@report, @class_reports)
  claim every pub method except [assign, add_class] {
    identical(@class_reports, old @class_reports)
  }

  // Only a round changes the report, the time, the next number or a job's wait.
  claim every pub method except [assign] {
    identical(@report, old @report)
      and @last_round == old @last_round
      and @assignments_made == old @assignments_made
  }
  claim every pub method except [assign] {
    every name, job in @roster.jobs { job.wait.since == (old @roster.jobs).get(name)?.wait.since }
  }

  // A canceled job's pauses are kept for the next round, whatever becomes of the job or its name.
  claim every pub method except [assign, cancel] { @unreported == old @unreported }

// The levels are what a task settles for, closest first, and the last is the whole cluster. With
// the levels "rack", "site" and "anywhere", a machine has a path such as "east/rack1/m1".
pub fn Scheduler.new(levels: [Level]) -> Scheduler fails Problem {
  claim succeeds == patience.are_valid(levels)
  claim if succeeds { result.classes.are_just_default(levels) }
  claim if succeeds {
    result.roster.jobs.is_empty()
      and result.pool.lineages.is_empty()
      and result.report.rows.is_empty()
  }

  just_default = Classes.new(levels)
  blank = report.empty(just_default.level_names)
  var class_reports = Map<Text, Report>()
  class_reports[default_class] = blank
  Scheduler { report: blank, class_reports, classes: just_default, places: Places.new(levels.size) }
}

// Adds a place that tasks can name although it has no worker yet.
pub fn Scheduler.add_place(edit self, path: Str) fails Problem {
  claim fails == (path.parts('/').size > @classes.level_names.size or has_empty_part(path))
  claim identical(self, Scheduler { ..old self, places: @places })
  claim if succeeds { @places.at(path) is not none } else { identical(self, old self) }

  _ = @places.add(path)
}

// Adds a free worker, and its machine if that's new. A worker runs one task at a time, so give a
// machine one for each task that it can run at once.
pub fn Scheduler.add_worker(edit self, name: Str, machine: Str) fails Problem {
  claim fails
    == ((old @pool).has(name)
      or machine.parts('/').size != @classes.level_names.size
      or has_empty_part(machine))
  claim if succeeds {
    @is_on(name, machine) and @pool.is_free(name) and @pool.differs_only_in(name, old @pool)
  }

  claim if fails { identical(self, old self) }
  claim @has_same_waiting(old self, none) and identical(@running, old @running)

  if @pool.has(name) { fail :duplicate_worker(name) }
  @put_worker(name, machine)
}

// Removes a worker, so that no job waits for it. If it was running a task, that task waits again,
// and the result is the assignment that was cut short.
pub fn Scheduler.remove_worker(edit self, name: Str) -> Assignment? fails Problem {
  claim fails == not (old @pool).has(name)
  claim if fails { identical(self, old self) }
  claim if succeeds {
    not @pool.has(name) and @pool.differs_only_in(name, old @pool)
  }

  claim if succeeds {
    result == (old @running).get(name)
      and @has_freed(name, old self)
      and @has_same_waiting(old self, result)
  }

  if not @pool.has(name) { fail :unknown_worker(name) }

  interrupted = @running.get(name)
  if interrupted is some(each) { @retry(each) }
  emptied = @pool.remove(name)
  @roster.refresh(emptied, @pool)
  interrupted
}

// Moves a worker to a machine, and adds the machine if that's new. A busy worker carries on with
// its assignment, so it can't be moved outside the places that its task requires.
pub fn Scheduler.move_worker(edit self, name: Str, machine: Str) fails Problem {
  spec is_machine =
    machine.parts('/').size == (old @classes).level_names.size and not has_empty_part(machine)

  claim if succeeds { (old @pool).has(name) and is_machine } else { identical(self, old self) }
  claim if is_machine and (old @pool).is_free(name) { succeeds }
  claim if is_machine and (old @running).get(name) is some(each) {
    every tasks: List<Task> {
      if (old self).has_tasks(each.job, tasks) {
        tasks.get(each.task) is some(task) and succeeds == zones.may_run_on(task, machine)
      }
    }
  }

  claim if succeeds { @is_on(name, machine) }
  claim if (old self).is_on(name, machine) { identical(self, old self) }
  claim @pool.is_free(name) == (old @pool).is_free(name) and @pool.differs_only_in(name, old @pool)
  claim every other: Text {
    every path: Text {
      if other != name and (old self).is_on(other, path) { @is_on(other, path) }
    }
  }

  // Rule 9: the assignments, the waiting tasks, the waits, the pauses and the reports all stay.
  claim identical(self, Scheduler { ..old self, places: @places, pool: @pool, roster: @roster })
  claim @roster.has_same_jobs(old @roster) and @roster.has_same_demand(old @roster)

  if not @pool.has(name) { fail :unknown_worker(name) }
  @put_worker(name, machine)
}

// Adds a class of jobs, with one delay for each level, closest first.
pub fn Scheduler.add_class(edit self, name: Str, delays: [Duration]) fails Problem {
  claim succeeds == (not (old @classes).by_name.has(name) and (old @classes).can_have(delays))
  claim if fails { identical(self, old self) }
  claim identical(self, Scheduler { ..old self, classes: @classes, class_reports: @class_reports })
  claim if succeeds {
    @classes.by_name.keys() == (old @classes).by_name.keys() + [name]
      and @classes.has_given(name, delays, old @classes)
  }

  claim every other: Text {
    other == name or identical(@class_reports.get(other), (old @class_reports).get(other))
  }

  @classes.add(name, delays)
  @class_reports[name] = report.empty(@classes.level_names)
}

// Replaces a class's delays for all of its jobs, from the next round. They keep their waits.
pub fn Scheduler.set_delays(edit self, class: Str, delays: [Duration]) fails Problem {
  claim succeeds == ((old @classes).by_name.has(class) and (old @classes).can_have(delays))
  claim if fails { identical(self, old self) }
  claim identical(self, Scheduler { ..old self, classes: @classes })
  claim @classes.by_name.keys() == (old @classes).by_name.keys()
  claim if succeeds { @classes.has_given(class, delays, old @classes) }

  @classes.set_delays(class, delays)
}

// Returns the classes in the order that they were added, starting with "default".
pub fn Scheduler.list_classes(self) -> List<Class> {
  claim result.size == @classes.by_name.size
  claim every i, class in result {
    @classes.by_name.key_at(i) == class.name and @classes.has(class.name, class.delays)
  }

  @classes.list()
}

// Returns a class's part of `report`, or none if there's no such class. A task that was held back
// is counted in the class that its job was in when its first pause began, and any other in the
// class that it started in.
pub fn Scheduler.class_report(self, class: Str) -> Report? {
  claim identical(result, @class_reports.get(class))

  @class_reports.get(class)
}

// Adds a job. One with twice the weight is entitled to twice the workers. The name can be used
// again once the job's last task has ended.
pub fn Scheduler.submit(
  edit self,
  name: Str,
  tasks: [Task],
  weight: Int = 1,
  class: Str = default_class,
) fails Problem {
  claim succeeds
    == (not (old @roster.jobs).has(name)
      and weight >= 1
      and (old @classes).by_name.has(class)
      and every task in tasks { zones.is_valid(task, old @places) })
  claim if succeeds and tasks.size > 0 {
    @has_tasks(name, tasks)
      and @roster.jobs[name].share.weight == weight
      and @classes.is_named(@roster.jobs[name].class, class)
      and @roster.jobs[name].share.arrival == old @jobs_submitted
      and every task: Size {
        @roster.jobs[name].backlog.is_waiting(task) == (task < tasks.size)
      }
  }

  claim identical(@running, old @running)
  claim @roster.differs_only_in(name, old @roster)

  claim if fails { identical(self, old self) }

  if @roster.jobs.has(name) { fail :duplicate_job(name) }
  checked_weight = Weight.of(weight) else fail :bad_weight(weight)
  class_id = @classes.find(class)
  task_zones = zones.of_tasks(@places, tasks)

  has_preference = tasks.map(task => not task.prefers.is_empty())
  backlog = Backlog.new(task_zones, @pool)
  @roster.add(name, Job.new(backlog, has_preference, checked_weight, @jobs_submitted, class_id))
  @jobs_submitted += 1
}

// Moves an unfinished job to a class, from the next round. It keeps its wait, its pauses, its turn
// in a tie and its running assignments.
pub fn Scheduler.move_job(edit self, name: Str, class: Str) fails Problem {
  claim succeeds == ((old @roster.jobs).has(name) and (old @classes).by_name.has(class))
  claim if fails { identical(self, old self) }
  claim identical(self, Scheduler { ..old self, roster: @roster })
  claim @roster.has_same_demand(old @roster)
  claim if succeeds {
    @roster.jobs.get(name) is some(job)
      and @classes.is_named(job.class, class)
      and job.differs_only_in_class((old @roster.jobs)[name])
  }

  claim @roster.differs_only_in(name, old @roster)

  @roster.move_to(name, class, @classes)
}

// Returns none once all of the job's tasks are over.
pub fn Scheduler.status(self, name: Str) -> Status? {
  job = try @roster.jobs.get(name)
  Status {
    waiting: job.backlog.size(),
    running: job.share.running,
    stranded: job.backlog.stranded,
    class: @classes.name(job.class),
  }
}

// Drops a job's waiting tasks, and returns its running ones for the caller to stop. Each of those
// keeps its worker until it's passed to `finish`, and is never retried. The dropped tasks' pauses
// reach the report in the next round.
pub fn Scheduler.cancel(edit self, name: Str) -> List<Assignment> fails Problem {
  claim fails == not (old @roster.jobs).has(name)
  claim if fails { identical(self, old self) }
  claim identical(@running, old @running)
  claim if succeeds {
    every each: Assignment {
      result.has(each) == (each.job == name and @running.get(each.worker) == each)
    }
  }

  claim every other, job in @roster.jobs {
    job.is_canceled == (other == name or (old @roster.jobs)[other].is_canceled)
  }

  claim every other: Text {
    every task: Size {
      @is_waiting(other, task) == (other != name and (old self).is_waiting(other, task))
    }
  }

  // Rule 7: the job hands over each task that it held back, and keeps no pause to count again.
  claim if succeeds {
    @unreported.size == (old @unreported).size + (old @roster.jobs)[name].tasks_held_back()
  }

  claim if @roster.jobs.get(name) is some(job) { job.tasks_held_back() == 0 }

  @unreported.append(@roster.cancel(name))
  @running.filter_map((_, each) => if each.job == name { each } else { none })
}

// Offers the free workers to the jobs, most underserved first, until each worker is taken or has
// been passed up by all of them. Call it after any change, and at the last round's `call_again_at`.
pub fn Scheduler.assign(edit self, now: MonotonicTime) -> Round fails Problem {
  claim fails == (now < old @last_round)
  claim if succeeds { @last_round == now } else { identical(self, old self) }

  // Rule 1 of NOTES.md: a requirement is never relaxed.
  claim if succeeds {
    every each in result.assignments { (old self).is_placed_as_asked(each) }
  }

  // Rule 2: a task goes farther only after its class's delay, or when no closer worker exists.
  claim if succeeds {
    every each in result.assignments {
      is_truthful(each, old @roster.jobs, old @pool, now)
        and has_served_delay(each, old @roster.jobs, @classes)
    }
  }

  claim if succeeds {
    every name, job in @roster.jobs {
      (old @roster.jobs).get(name) is some(first)
        and is_timed_fairly(job, first, has_job(result.assignments, name), @pool, old @pool, now)
    }
  }

  // Rule 3: a job uses its closest task, on that task's closest free worker.
  claim if succeeds { are_closest(result.assignments, old @roster.jobs, old @pool) }

  // Rule 4: a worker goes to the most underserved job that will take it.
  claim if succeeds {
    are_fair(result.assignments, old @roster.jobs, old @pool, @classes, now)
  }

  // Toward rule 5: a worker is left free only if every job has to pass it up for now.
  claim if succeeds {
    every _, job in @roster.jobs {
      job.is_holding_out(@pool, @classes.delays_of(job.class), now)
    }
  }

  claim if succeeds {
    @roster.are_called_in_time(result.call_again_at, @pool, @classes)
  }

  // Rule 6: the assigned tasks go from waiting to running, and no other task is touched.
  claim if succeeds {
    is_sound_so_far(result.assignments, old @roster.jobs, old @pool, @roster.jobs, @pool)
  }

  claim if succeeds {
    is_all_that_changed(result.assignments, old @roster.jobs, old @pool, @roster.jobs, @pool)
  }

  claim if succeeds {
    has_marked_running(@running, old @running, result.assignments)
  }

  claim if succeeds {
    @assignments_made == old @assignments_made + result.assignments.size
      and every i, each in result.assignments { each.number == old @assignments_made + i }
  }

  // Rule 7: the report counts each assignment once, and each canceled task that was held back.
  claim if succeeds {
    report.has_counted(@report, result.assignments, (old @unreported).size, old @report)
      and report.each_has_counted(@class_reports, result.assignments, old @class_reports)
      and @unreported.is_empty()
  }

  if now < @last_round { fail :time_went_backward }
  @last_round = now

  assignments = @roster.play_round(edit @pool, @classes, now, @assignments_made)
  proof assignments_follow_paths(old self, assignments)
  @assignments_made += assignments.size
  mark_running(edit @running, assignments)
  proof round_is_accounted_for(old self, assignments, @running, @roster.jobs, @pool)
  proof round_is_where_allowed(old self, assignments, @running, @roster.jobs, @pool)
  report.record_round(edit @report, edit @class_reports, assignments, @unreported, @classes, now)
  @unreported.clear()

  // This saves asking every job about workers that none of them could use.
  if not @roster.prune_until_offer(@pool) { return Round { assignments, call_again_at: none } }
  Round { assignments, call_again_at: @roster.next_change_of_mind(@pool, @classes) }
}

// Records that a task is over, and frees its worker.
pub fn Scheduler.finish(edit self, ended: Assignment) fails Problem {
  claim fails == ((old @running).get(ended.worker) != ended)
  claim if fails { identical(self, old self) }
  claim if succeeds {
    @has_freed(ended.worker, old self) and @has_same_waiting(old self, none)
  }

  free_worker(edit @running, edit @pool, ended)
  @roster.finish_task(ended.job)
  proof rest_keep_running(old self, ended, none, @running, @roster, @pool)
}

// Frees a task's worker, and has the task wait for another attempt, which may be on the same one.
pub fn Scheduler.retry(edit self, ended: Assignment) fails Problem {
  claim fails == ((old @running).get(ended.worker) != ended)
  claim if fails { identical(self, old self) }
  claim if succeeds {
    @has_freed(ended.worker, old self) and @has_same_waiting(old self, ended)
  }

  free_worker(edit @running, edit @pool, ended)
  @roster.requeue(ended.job, ended.task, @pool)
  proof rest_keep_running(old self, ended, ended.task, @running, @roster, @pool)
}
