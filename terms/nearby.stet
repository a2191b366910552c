// The terms of the scheduler's claims.

part of nearby

// Whether the workers that aren't free are just those that have an assignment.
spec fn are_busy(running: Map<Text, Assignment>, pool: Pool) -> Bool {
  (every worker, each in running { each.worker == worker and pool.has(worker) })
    and every worker, _ in pool.lineages { pool.is_free(worker) != running.has(worker) }
}

spec fn are_accounted_for(running: Map<Text, Assignment>, jobs: Map<Text, Job>) -> Bool {
  (every _, each in running {
    jobs.get(each.job) is some(job) and not job.backlog.is_waiting(each.task)
  })
    and (every worker, a in running {
      every other, b in running { worker == other or a.job != b.job or a.task != b.task }
    })
    and every name, job in jobs { job.share.running == count_for(running.values(), name) }
}

// Whether each busy worker is in one of its task's zones.
spec fn are_where_allowed(
  running: Map<Text, Assignment>,
  jobs: Map<Text, Job>,
  pool: Pool,
) -> Bool {
  every worker, each in running {
    jobs.get(each.job) is some(job)
      and each.task < job.backlog.zones.size
      and any zone in job.backlog.zones[each.task] { pool.is_in(worker, zone.place) }
  }
}

spec fn Scheduler.is_waiting(self, job: Str, task: Size) -> Bool {
  @roster.jobs.get(job) is some(found) and found.backlog.is_waiting(task)
}

// Whether just the same tasks are waiting as earlier, plus any that's been put back.
spec fn Scheduler.has_same_waiting(self, earlier: Scheduler, put_back: Assignment?) -> Bool {
  every job: Text {
    every task: Size {
      @is_waiting(job, task)
        == (earlier.is_waiting(job, task)
          or (put_back is some(each)
            and each.job == job
            and each.task == task
            and not (earlier.roster.jobs.get(job)?.is_canceled else true)))
    }
  }
}

// Whether just the same assignments are running as earlier, less any that this worker had.
spec fn Scheduler.has_freed(self, worker: Str, earlier: Scheduler) -> Bool {
  every other: Text {
    @running.get(other) == if other == worker { none } else { earlier.running.get(other) }
  }
}

// Whether the pool has the worker in this machine, and in just the places around it.
spec fn Scheduler.is_on(self, worker: Str, machine: Str) -> Bool {
  @pool.lineages.get(worker) is some(lineage)
    and @places.at(machine) is some(place)
    and @places.is_lineage_of(place, lineage)
}

// Whether the job's zones are those of these tasks, in this order.
spec fn Scheduler.has_tasks(self, name: Str, tasks: [Task]) -> Bool {
  @roster.jobs.get(name) is some(job)
    and job.backlog.zones.size == tasks.size
    and every i, task in tasks { describes(@places, task, job.backlog.zones[i]) }
}

spec fn Scheduler.keeps_machines(self, earlier: Scheduler) -> Bool {
  every worker, _ in @pool.lineages {
    every machine: Text {
      if earlier.is_on(worker, machine) { @is_on(worker, machine) }
    }
  }
}

spec fn Scheduler.keeps_tasks(self, earlier: Scheduler) -> Bool {
  every name, _ in @roster.jobs {
    every tasks: List<Task> {
      if earlier.has_tasks(name, tasks) { @has_tasks(name, tasks) }
    }
  }
}

// Whether the worker's machine meets the task's requirement, and is at just the stated distance.
spec fn Scheduler.is_placed_as_asked(self, started: Assignment) -> Bool {
  opaque
  every tasks: List<Task> {
    every machine: Text {
      if @has_tasks(started.job, tasks) and @is_on(started.worker, machine) {
        tasks.get(started.task) is some(task)
          and zones.may_run_on(task, machine)
          and zones.has_data_within(task, started.distance, machine, @classes.level_names.size)
          and (started.distance == 0
            or not zones.has_data_within(
              task,
              started.distance - 1,
              machine,
              @classes.level_names.size,
            ))
      }
    }
  }
}

spec fn has_marked_running(
  running: Map<Text, Assignment>,
  earlier: Map<Text, Assignment>,
  assignments: [Assignment],
) -> Bool {
  (every each in assignments { running.get(each.worker) == each })
    and (every worker, each in earlier { running.get(worker) == each })
    and (every worker, each in running {
      earlier.has(worker) or (assignments.has(each) and each.worker == worker)
    })
    and every job: Text {
      count_for(running.values(), job)
        == count_for(earlier.values(), job) + count_for(assignments, job)
    }
}
