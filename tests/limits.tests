// The choices that README.md lists as limits. If one of these changes, so does that list.

import nearby { Assignment, Status, Task }
import ./helpers { ann_and_bo, at, near, nothing, start_on_bo, start_one, with_one_held_back }

test "a retried task goes back to the same worker, though another is as close" {
  var scheduler = ann_and_bo()
  scheduler.add_worker("cy", "r/m2")
  scheduler.submit("p", [Task { prefers: ["s/m1", "r/m2"] }])
  first = start_one(edit scheduler, 0s)
  expect first.worker == "cy"

  scheduler.retry(first)
  expect start_one(edit scheduler, 1s).worker == "cy"
}

test "a task may take the only worker that another could use, and leave a worker idle" {
  var scheduler = ann_and_bo()
  scheduler.submit("p", [Task {}, Task { prefers: ["s/m1"], only_in: ["r"] }])
  first = start_one(edit scheduler, 0s)
  expect first is Assignment { task: 0, worker: "ann", .. }
  expect scheduler.status("p") == Status { waiting: 1, running: 1, stranded: 0 }

  scheduler.finish(first)
  expect start_one(edit scheduler, 1s)
    is Assignment { task: 1, worker: "ann", distance: 2, could_be_closer: false, .. }
}

test "with one worker, a later job waits for all of an earlier one, whatever its weight" {
  var scheduler = ann_and_bo()
  _ = scheduler.remove_worker("bo")
  scheduler.submit("p", [near, near])
  scheduler.submit("q", [near], weight: 1000)
  for (time, job, task) in [(0s, "p", 0), (1s, "p", 1), (2s, "q", 0)] {
    started = start_one(edit scheduler, time)
    expect started.job == job and started.task == task
    scheduler.finish(started)
  }
}

test "a pause runs on while no worker is free, so it can be far longer than the delay" {
  var (scheduler, first) = with_one_held_back()
  scheduler.submit("q", [Task {}])
  expect start_on_bo(edit scheduler, 1s).job == "q"

  scheduler.finish(first)
  expect start_one(edit scheduler, 1h) is Assignment { job: "p", task: 1, worker: "ann", .. }
  report = scheduler.report
  expect (report.waited(), report.levels_gained(), report.total_distance()) == (1h, 2, 0)
}

test "a refused move isn't remembered, and is accepted once the task has been retried" {
  var scheduler = ann_and_bo()
  _ = scheduler.remove_worker("bo")
  scheduler.submit("p", List.filled(2, Task { only_in: ["r"] }))
  first = start_one(edit scheduler, 0s)
  expect first is Assignment { task: 0, worker: "ann", .. }
  expect scheduler.move_worker("ann", "s/m1") fails :breaks_requirement("s/m1")

  scheduler.finish(first)
  second = start_one(edit scheduler, 1s)
  expect second is Assignment { task: 1, worker: "ann", .. }

  scheduler.retry(second)
  scheduler.move_worker("ann", "s/m1")
  expect scheduler.assign(at(2s)) == nothing
  expect scheduler.status("p") == Status { waiting: 1, running: 0, stranded: 1 }
}

test "another scheduler's assignment ends a task if it's equal in every field" {
  var earlier = ann_and_bo(), restarted = ann_and_bo()
  earlier.submit("p", [near])
  restarted.submit("p", [near])
  late = start_one(edit earlier, 0s)
  own = start_one(edit restarted, 100s)
  expect late == own

  restarted.finish(late)
  expect restarted.status("p") is none
  expect restarted.retry(own) fails :not_running
}
