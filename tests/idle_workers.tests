// Workers that no waiting task may use, until something changes.

import nearby { Assignment, Level, Round, Scheduler, Task }

const nothing = Round { assignments: [], call_again_at: none }

fn at(time: Duration) -> MonotonicTime { MonotonicTime.distant_past() + time }

fn set_up() -> Scheduler {
  var scheduler =
    Scheduler.new([Level { name: "rack", delay: 20s }, Level { name: "anywhere", delay: 30s }])

  scheduler.add_worker("ann", "r/m1")
  scheduler.add_worker("bo", "s/m1")
  scheduler
}

// Plays a round that has to start just one task, and ask for no call.
fn start_one(edit scheduler: Scheduler, time: Duration) -> Assignment {
  round = scheduler.assign(at(time))
  expect round.assignments.size == 1 and round.call_again_at is none
  round.assignments[0]
}

test "an idle worker is used as soon as a job may use it, or it moves to where one may" {
  var scheduler = set_up()
  scheduler.submit("p", List.filled(2, Task { only_in: ["r"] }))
  expect start_one(edit scheduler, 0s) is Assignment { task: 0, worker: "ann", .. }

  scheduler.submit("q", [Task { only_in: ["s"] }])
  started = start_one(edit scheduler, 1s)
  expect started is Assignment { job: "q", worker: "bo", .. }
  scheduler.finish(started)
  expect scheduler.assign(at(2s)) == nothing

  scheduler.move_worker("bo", "r/m2")
  expect start_one(edit scheduler, 3s) is Assignment { job: "p", task: 1, worker: "bo", .. }
}

test "a task hears of a worker that joins or leaves around its places, though on a new machine" {
  var scheduler = set_up()
  scheduler.add_place("t/m1")
  scheduler.submit("p", [Task { only_in: ["t"] }])
  expect scheduler.status("p")?.stranded == 1

  scheduler.add_worker("cy", "t/m2")
  expect scheduler.status("p")?.stranded == 0
  expect start_one(edit scheduler, 0s).worker == "cy"

  scheduler.submit("q", [Task { prefers: ["t/m1"] }])
  expect scheduler.assign(at(2s)) == Round { assignments: [], call_again_at: at(32s) }

  _ = scheduler.remove_worker("cy")
  expect scheduler.status("p")?.stranded == 1
  expect start_one(edit scheduler, 3s)
    is Assignment { job: "q", worker: "ann", distance: 2, could_be_closer: false, .. }
}
