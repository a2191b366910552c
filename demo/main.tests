test "some patience beats none, and too much is worse than some" {
  set_time_limit(120s)
  eager = simulate_with(0s)
  patient = simulate_with(3s)
  stubborn = simulate_with(2m)
  expect eager.report.waited() == 0s and eager.report.levels_gained() == 0
  expect eager.report.tasks_at(0) < patient.report.tasks_at(0) < stubborn.report.tasks_at(0)
  expect patient.mean_job_time < min(eager.mean_job_time, stubborn.mean_job_time)
}
