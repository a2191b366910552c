// What holds partway through a round.

part of round

// Workers and tasks have only been used up since the round began, and the assignments' are gone.
spec fn is_sound_so_far(
  assignments: [Assignment],
  first_jobs: Map<Text, Job>,
  first_pool: Pool,
  jobs: Map<Text, Job>,
  pool: Pool,
) -> Bool {
  pool.is_part_of(first_pool)
    and (every name, job in jobs {
      first_jobs.get(name) is some(earlier) and job.backlog.is_part_of(earlier.backlog)
    })
    and (every each in assignments { is_possible(each, first_jobs, first_pool) })
    and (every each in assignments { not pool.is_free(each.worker) })
    and (every each in assignments {
      jobs.get(each.job) is some(job) and not job.backlog.is_waiting(each.task)
    })
    and are_separate(assignments)
}
