test "some patience beats none, and too much is worse than some" {
  set_time_limit(120s)
  eager = simulate_with(0s)
  patient = simulate_with(3s)
  stubborn = simulate_with(2m)
  expect eager.report.waited() == 0s and eager.report.levels_gained() == 0
  expect eager.report.tasks_at(0) < patient.report.tasks_at(0) < stubborn.report.tasks_at(0)
  expect eager.report.total_distance() > patient.report.total_distance()
  expect patient.mean_job_time < min(eager.mean_job_time, stubborn.mean_job_time)
}

test "giving just the scans a long delay beats giving it to both classes, or to neither" {
  set_time_limit(120s)
  eager = simulate_mix(0s, 0s)
  patient = simulate_mix(20s, 20s)
  separate = simulate_mix(0s, 20s)
  expect separate.queries.report.waited() == 0s and separate.scans.report.waited() > 0s
  expect separate.queries.mean_job_time
    < min(eager.queries.mean_job_time, patient.queries.mean_job_time)
  expect separate.scans.mean_job_time < min(eager.scans.mean_job_time, patient.scans.mean_job_time)
}
