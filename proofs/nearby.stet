// Why what a round or a move knows of zones holds of the caller's own tasks and paths.

part of nearby

proof fn assignments_follow_paths(scheduler: Scheduler, assignments: [Assignment]) {
  require every each in assignments { is_possible(each, scheduler.roster.jobs, scheduler.pool) }
  require are_closest(assignments, scheduler.roster.jobs, scheduler.pool), are_separate(assignments)
  claim every each in assignments { scheduler.is_placed_as_asked(each) }

  prove every i, each in assignments { scheduler.is_placed_as_asked(each) } by {
    round.distance_is_least(assignments, i, scheduler.roster.jobs, scheduler.pool)
    assignment_follows_paths(scheduler, each)
  }
}

proof fn assignment_follows_paths(scheduler: Scheduler, started: Assignment) {
  require is_possible(started, scheduler.roster.jobs, scheduler.pool)
  require every less: Size {
    less >= started.distance
      or not scheduler.roster.jobs[started.job].backlog.permits(
        scheduler.pool, started.task, started.worker, less,
      )
  }

  claim scheduler.is_placed_as_asked(started)

  Assignment { job, task, worker, distance, .. } = started
  levels = scheduler.classes.level_names.size
  prove every tasks: List<Task> {
    every machine: Text {
      if scheduler.has_tasks(job, tasks) and scheduler.is_on(worker, machine) {
        zones.may_run_on(tasks[task], machine)
          and zones.has_data_within(tasks[task], distance, machine, levels)
          and (distance == 0
            or not zones.has_data_within(tasks[task], distance - 1, machine, levels))
      }
    }
  } by {
    scheduler.permits_what_was_asked(job, tasks, task, worker, machine, distance)
    if distance > 0 {
      scheduler.permits_what_was_asked(job, tasks, task, worker, machine, distance - 1)
    }
  }
}

proof fn allowed_as_asked(scheduler: Scheduler, running: Assignment, around: Place, machine: Str) {
  require scheduler.roster.jobs.has(running.job), scheduler.places.stands_for(around, machine)

  spec task_zones = scheduler.roster.jobs[running.job].backlog.zones

  claim every tasks: List<Task> {
    if scheduler.has_tasks(running.job, tasks) and running.task < tasks.size {
      zones.may_run_on(tasks[running.task], machine)
        == any zone in task_zones[running.task] { scheduler.places.encloses(zone.place, around) }
    }
  } by {
    zones.zones_decide_new_paths(
      scheduler.places,
      tasks[running.task],
      task_zones[running.task],
      around,
      machine,
    )
  }
}

proof fn workers_are_on_machines(
  before: Scheduler,
  tree: Places,
  pool: Pool,
  moved: Str,
  place: Place,
) {
  require tree.grew_from(before.places), pool.differs_only_in(moved, before.pool)
  require pool.lineages.get(moved) is some(lineage) and tree.is_lineage_of(place, lineage)
  claim every _, lineage in pool.lineages {
    lineage.last() is some(machine) and tree.is_lineage_of(machine, lineage)
  }
}

// A job that's forgotten had no other running task, so the rest still have their jobs.
proof fn rest_keep_running(
  before: Scheduler,
  ended: Assignment,
  put_back: Size?,
  running: Map<Text, Assignment>,
  after: Roster,
  pool: Pool,
) {
  require before.running.get(ended.worker) == ended, put_back is none or put_back == ended.task
  require every other: Text {
    running.get(other) == if other == ended.worker { none } else { before.running.get(other) }
  }

  require every job: Text {
    count_for(running.values(), job)
      == count_for(before.running.values(), job) - if job == ended.job { 1 } else { 0 }
  }

  require identical(pool.lineages, before.pool.lineages)
  require after.has_ended_task(ended.job, put_back, before.roster)
  claim are_accounted_for(running, after.jobs)
  claim are_where_allowed(running, after.jobs, pool)

  prove every _, each in running { count_for(running.values(), each.job) > 0 }
  prove every _, each in running { after.jobs.has(each.job) }
}

proof fn round_is_where_allowed(
  before: Scheduler,
  assignments: [Assignment],
  running: Map<Text, Assignment>,
  jobs: Map<Text, Job>,
  pool: Pool,
) {
  require has_marked_running(running, before.running, assignments)
  require is_sound_so_far(assignments, before.roster.jobs, before.pool, jobs, pool)
  require every name, _ in before.roster.jobs { jobs.has(name) }
  claim are_where_allowed(running, jobs, pool)
}

proof fn round_is_accounted_for(
  before: Scheduler,
  assignments: [Assignment],
  running: Map<Text, Assignment>,
  jobs: Map<Text, Job>,
  pool: Pool,
) {
  require has_marked_running(running, before.running, assignments)
  require is_sound_so_far(assignments, before.roster.jobs, before.pool, jobs, pool)
  require is_all_that_changed(assignments, before.roster.jobs, before.pool, jobs, pool)
  require every name, job in jobs {
    job.has_started(before.roster.jobs[name], count_for(assignments, name))
  }

  claim are_busy(running, pool)
  claim are_accounted_for(running, jobs)

  // No task started twice in the round.
  prove every a in assignments {
    every b in assignments { a == b or a.job != b.job or a.task != b.task }
  }
}

// The other claims about a round say which workers a task's zones permit, and at what distances.
// This is what that means, in terms of the tasks and the paths that the caller gave.
proof fn Scheduler.permits_what_was_asked(
  self,
  job: Str,
  tasks: [Task],
  task: Size,
  worker: Str,
  machine: Str,
  distance: Size,
) {
  require @has_tasks(job, tasks), task < tasks.size, @is_on(worker, machine)
  claim (any least: Size {
    least <= distance and @roster.jobs[job].backlog.permits(@pool, task, worker, least)
  })
    == (zones.may_run_on(tasks[task], machine)
      and zones.has_data_within(tasks[task], distance, machine, @classes.level_names.size))

  place = @places.at(machine) else return
  backlog = @roster.jobs[job].backlog
  zones.zones_follow_paths(@places, tasks[task], backlog.zones[task], machine, place, distance)
  prove every zone in backlog.zones[task] {
    if @places.encloses(zone.place, place) { backlog.permits(@pool, task, worker, zone.distance) }
  }
}

// In the same terms, no running task is ever on a machine that its requirement rules out.
pub proof fn Scheduler.runs_only_where_asked(self, worker: Str, tasks: [Task], machine: Str) {
  require @running.has(worker), @has_tasks(@running[worker].job, tasks), @is_on(worker, machine)
  claim tasks.get(@running[worker].task) is some(task) and zones.may_run_on(task, machine)

  Assignment { job, task, .. } = @running[worker]
  zone = @roster.jobs[job].backlog.zones[task].first_where(each => @pool.is_in(worker, each.place))
    else return
  prove @roster.jobs[job].backlog.permits(@pool, task, worker, zone.distance)
  @permits_what_was_asked(job, tasks, task, worker, machine, zone.distance)
}
