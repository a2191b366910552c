// A task that the caller should start on a worker.
pub data Assignment {
  // Counts the scheduler's assignments, so that two attempts at one task are never equal.
  number: Size,
  job: Text,
  // The task's position in the list that its job was submitted with.
  task: Size,
  worker: Text,
  // 0 is inside a place that the task prefers, 1 is the first level, and so on.
  distance: Size,
  // Whether a closer worker exists. If so, `job_waited` is at least the level's delay.
  could_be_closer: Bool,
  job_waited: Duration,
}
