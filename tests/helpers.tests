// The small cluster that the tests of single cases share, and the rounds that they expect of it.

import nearby { Assignment, Level, Round, Scheduler, Task }

// Its data is on ann's machine.
pub const near = Task { prefers: ["r/m1"] }

// A round that starts nothing, and asks for no call.
pub const nothing = Round { assignments: [], call_again_at: none }

pub fn at(time: Duration) -> MonotonicTime { MonotonicTime.distant_past() + time }

// A round that starts nothing, and asks for a call at this time.
pub fn waits_until(time: Duration) -> Round { Round { assignments: [], call_again_at: at(time) } }

// Both are free, and they're in different racks unless the test says otherwise.
pub fn ann_and_bo(bo_on: Str = "s/m1") -> Scheduler {
  var scheduler =
    Scheduler.new([Level { name: "rack", delay: 20s }, Level { name: "anywhere", delay: 30s }])

  scheduler.add_worker("ann", "r/m1")
  scheduler.add_worker("bo", bo_on)
  scheduler
}

// The assignment keeps ann busy, so a near task passes up bo, who is in her rack.
pub fn bo_beside_busy_ann() -> (Scheduler, Assignment) {
  var scheduler = ann_and_bo(bo_on: "r/m2")
  scheduler.submit("long", [Task { only_in: ["r/m1"] }])
  long = start_one(edit scheduler, 0s)
  (scheduler, long)
}

// Job p's first near task is running on ann, and its second has passed up bo, in the other rack.
pub fn with_one_held_back() -> (Scheduler, Assignment) {
  var scheduler = ann_and_bo()
  scheduler.submit("p", [near, near])
  round = scheduler.assign(at(0s))
  expect round.assignments is [Assignment { task: 0, worker: "ann", distance: 0, .. }]
  expect round.call_again_at == at(30s)
  (scheduler, round.assignments[0])
}

// Plays a round that has to start just one task, and ask for no call.
pub fn start_one(edit scheduler: Scheduler, time: Duration) -> Assignment {
  round = scheduler.assign(at(time))
  expect round.assignments.size == 1 and round.call_again_at is none
  round.assignments[0]
}

// The same, where the task has to go to bo.
pub fn start_on_bo(edit scheduler: Scheduler, time: Duration) -> Assignment {
  started = start_one(edit scheduler, time)
  expect started.worker == "bo"
  started
}
