// What holds partway through a round.

part of nearby

// Workers and tasks have only been used up since the round began, and the assignments' are gone.
spec fn is_sound_so_far(
  assignments: [Assignment],
  before: Scheduler,
  jobs: Map<Text, Job>,
  pool: Pool,
) -> Bool {
  pool.is_part_of(before.pool)
    and (every name, job in jobs {
      before.jobs.get(name) is some(earlier) and job.backlog.is_part_of(earlier.backlog)
    })
    and (every each in assignments { is_possible(each, before.jobs, before.pool) })
    and (every each in assignments { not pool.is_free(each.worker) })
    and (every each in assignments {
      jobs.get(each.job) is some(job) and not job.backlog.is_waiting(each.task)
    })
    and are_separate(assignments)
}
