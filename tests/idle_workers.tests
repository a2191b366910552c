// Workers that no waiting task may use, until something changes.

import nearby { Assignment, Task }
import ./helpers { ann_and_bo, at, nothing, start_one, waits_until }

test "an idle worker is used as soon as a job may use it, or it moves to where one may" {
  var scheduler = ann_and_bo()
  scheduler.submit("p", List.filled(2, Task { only_in: ["r"] }))
  expect start_one(edit scheduler, 0s) is Assignment { task: 0, worker: "ann", .. }

  scheduler.submit("q", [Task { only_in: ["s"] }])
  started = start_one(edit scheduler, 1s)
  expect started is Assignment { job: "q", worker: "bo", .. }
  scheduler.finish(started)
  expect scheduler.assign(at(2s)) == nothing

  scheduler.move_worker("bo", "r/m2")
  expect start_one(edit scheduler, 3s) is Assignment { job: "p", task: 1, worker: "bo", .. }
}

test "a task hears of a worker that joins or leaves around its places, though on a new machine" {
  var scheduler = ann_and_bo()
  scheduler.add_place("t/m1")
  scheduler.submit("p", [Task { only_in: ["t"] }])
  expect scheduler.status("p")?.stranded == 1

  scheduler.add_worker("cy", "t/m2")
  expect scheduler.status("p")?.stranded == 0
  expect start_one(edit scheduler, 0s).worker == "cy"

  scheduler.submit("q", [Task { prefers: ["t/m1"] }])
  expect scheduler.assign(at(2s)) == waits_until(32s)

  _ = scheduler.remove_worker("cy")
  expect scheduler.status("p")?.stranded == 1
  expect start_one(edit scheduler, 3s)
    is Assignment { job: "q", worker: "ann", distance: 2, could_be_closer: false, .. }
}
