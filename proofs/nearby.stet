// Why what a round knows of zones holds of the caller's own tasks and paths.

part of nearby

proof fn assignments_follow_paths(scheduler: Scheduler, assignments: [Assignment]) {
  require every each in assignments { is_possible(each, scheduler.jobs, scheduler.pool) }
  require are_closest(assignments, scheduler.jobs, scheduler.pool), are_separate(assignments)
  claim every each in assignments { scheduler.is_placed_as_asked(each) }

  prove every i, each in assignments { scheduler.is_placed_as_asked(each) } by {
    round.distance_is_least(assignments, i, scheduler.jobs, scheduler.pool)
    assignment_follows_paths(scheduler, each)
  }
}

proof fn assignment_follows_paths(scheduler: Scheduler, started: Assignment) {
  require is_possible(started, scheduler.jobs, scheduler.pool)
  require every less: Size {
    less >= started.distance
      or not scheduler.jobs[started.job].backlog.permits(
        scheduler.pool, started.task, started.worker, less,
      )
  }

  claim scheduler.is_placed_as_asked(started)

  Assignment { job, task, worker, distance, .. } = started
  levels = scheduler.classes.level_names.size
  prove every tasks: List<Task> {
    every machine: Text {
      if scheduler.has_tasks(job, tasks) and scheduler.is_on(worker, machine) {
        zones.may_run_on(tasks[task], machine)
          and zones.is_within(tasks[task], distance, machine, levels)
          and (distance == 0 or not zones.is_within(tasks[task], distance - 1, machine, levels))
      }
    }
  } by {
    scheduler.permits_what_was_asked(job, tasks, task, worker, machine, distance)
    if distance > 0 {
      scheduler.permits_what_was_asked(job, tasks, task, worker, machine, distance - 1)
    }
  }
}

proof fn round_is_accounted_for(
  before: Scheduler,
  assignments: [Assignment],
  running: Map<Text, Assignment>,
  jobs: Map<Text, Job>,
  pool: Pool,
) {
  require has_added(running, before.running, assignments)
  require is_sound_so_far(assignments, before.jobs, before.pool, jobs, pool)
  require is_all_that_changed(assignments, before.jobs, before.pool, jobs, pool)
  require every name, job in jobs {
    job.has_started(before.jobs[name], count_for(assignments, name))
  }

  claim are_busy(running, pool)
  claim are_accounted_for(running, jobs)

  prove every a in assignments {
    every b in assignments { a == b or a.job != b.job or a.task != b.task }
  }
}
