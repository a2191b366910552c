import ./classes { default_class }

// A task that the caller should start on a worker.
pub data Assignment {
  // Counts the scheduler's assignments, so that two attempts at one task are never equal.
  number: Size,
  job: Text,
  // The task's position in the list that its job was submitted with.
  task: Size,
  worker: Text,
  // 0 is inside a place that the task prefers, 1 is the first level, and so on.
  distance: Size,
  // Whether a closer worker exists. If so, `job_waited` is at least the level's delay in `class`.
  could_be_closer: Bool,
  job_waited: Duration,
  // A task without one is at distance 0 from every worker.
  has_preference: Bool,
  // The pauses that held this task back, taken together.
  pause: Pause?,
  // The class that the job was in when the task started.
  class: Text = default_class,
  // The class whose report counts the task. That's the one that the job was in when the first of
  // those pauses began, or `class` if there were none.
  counted_in: Text = default_class,
}

// The time from a job's passing up a worker until it next starts a task that has a preference.
// Several tasks may rely on one long wait, but a pause belongs just to the one that the job would
// have started, so pauses can be added up.
pub data Pause {
  // The distance that the task could have had when it was first held back.
  passed_up: Size,
  length: Duration,
}
