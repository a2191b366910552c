// Workers that move to another machine.

import nearby { Assignment, Problem, Scheduler, Status, Task }
import ./helpers { ann_and_bo, at, near, nothing, start_one, waits_until, with_one_held_back }

// Job p's only task is running on ann.
fn with_running(task: Task) -> (Scheduler, Assignment) {
  var scheduler = ann_and_bo()
  scheduler.submit("p", [task])
  started = start_one(edit scheduler, 0s)
  expect started.worker == "ann"
  (scheduler, started)
}

test "a free worker that moves to a task's data gets the task at once" {
  var (scheduler, _) = with_one_held_back()
  scheduler.move_worker("bo", "r/m1")
  expect start_one(edit scheduler, 5s) is Assignment { task: 1, worker: "bo", distance: 0, .. }

  report = scheduler.report
  expect (report.rows.sum(row => row.tasks), report.waited(), report.levels_gained()) == (2, 5s, 2)
}

test "a job keeps its wait when a worker moves closer" {
  var (scheduler, _) = with_one_held_back()
  scheduler.move_worker("bo", "r/m2")
  expect scheduler.assign(at(5s)) == waits_until(20s)

  second = start_one(edit scheduler, 20s)
  expect second is Assignment { task: 1, worker: "bo", distance: 1, .. }
  expect second.job_waited == 20s and scheduler.report.levels_gained() == 1
}

test "a busy worker that moves away keeps its task, and is no longer waited for" {
  var (scheduler, first) = with_one_held_back()
  scheduler.move_worker("ann", "s/m2")
  expect scheduler.status("p") == Status { waiting: 1, running: 1, stranded: 0 }
  expect start_one(edit scheduler, 1s)
    is Assignment { task: 1, worker: "bo", distance: 2, could_be_closer: false, .. }

  scheduler.finish(first)
  report = scheduler.report
  expect (report.tasks_at(0), report.tasks_at(2), report.waited()) == (1, 1, 1s)
}

test "moves that end where they began leave only a new place behind" {
  var (scheduler, _) = with_one_held_back()
  scheduler.move_worker("ann", "r/m1")
  scheduler.move_worker("bo", "r/m2")
  scheduler.move_worker("bo", "s/m1")
  expect scheduler.assign(at(5s)) == waits_until(30s)
  scheduler.submit("q", [Task { prefers: ["r/m2"] }])
}

test "a busy worker is waited for on its new machine" {
  var (scheduler, first) = with_running(near)
  scheduler.move_worker("ann", "r/m2")
  scheduler.submit("q", [Task { prefers: ["r/m2"] }])
  expect scheduler.assign(at(1s)) == waits_until(31s)

  scheduler.finish(first)
  expect start_one(edit scheduler, 2s) is Assignment { job: "q", worker: "ann", distance: 0, .. }
}

test "a moved worker's task can be retried, and waits again if the worker is removed" {
  var (scheduler, first) = with_running(near)
  scheduler.move_worker("ann", "r/m2")
  scheduler.retry(first)
  second = start_one(edit scheduler, 1s)
  expect second is Assignment { worker: "ann", distance: 1, could_be_closer: false, .. }

  scheduler.move_worker("ann", "s/m2")
  expect scheduler.remove_worker("ann") == second
  expect scheduler.status("p") == Status { waiting: 1, running: 0, stranded: 0 }
}

test "a move of an unknown worker, or to a bad path, is refused and changes nothing" {
  var scheduler = ann_and_bo()
  for path in ["t/m1", "t"] {
    expect scheduler.move_worker("nobody", path) fails :unknown_worker("nobody")
  }

  expect_bad_paths_refused(edit scheduler)
  scheduler.submit("p", [near])
  expect start_one(edit scheduler, 0s) is Assignment { worker: "ann", distance: 0, .. }
}

fn expect_bad_paths_refused(edit scheduler: Scheduler) {
  expect scheduler.move_worker("ann", "t") fails :not_a_machine("t")
  expect scheduler.add_worker("cy", "t") fails :not_a_machine("t")
  expect scheduler.move_worker("ann", "t/m1/x") fails :not_a_machine("t/m1/x")
  expect scheduler.add_worker("cy", "t/m1/x") fails :not_a_machine("t/m1/x")
  expect scheduler.move_worker("ann", "t/") fails :bad_path("t/")
  expect scheduler.add_worker("cy", "t/") fails :bad_path("t/")
  expect scheduler.submit("q", [Task { prefers: ["t"] }]) fails :unknown_place("t")
}

test "a bad path is reported before a requirement" {
  var (scheduler, _) = with_running(Task { only_in: ["r"] })
  expect_bad_paths_refused(edit scheduler)
}

test "a worker can't carry its task outside the places that the task requires" {
  var (scheduler, first) = with_running(Task { only_in: ["r/m1"] })
  expect scheduler.move_worker("ann", "s/m1") fails :breaks_requirement("s/m1")
  for path in ["r/m10", "s/m2", "t/m1"] {
    expect scheduler.move_worker("ann", path) fails :breaks_requirement(_)
    expect scheduler.submit("q", [Task { prefers: [path] }]) fails :unknown_place(_)
  }

  expect scheduler.submit("q", [Task { prefers: ["t"] }]) fails :unknown_place("t")
  scheduler.retry(first)
  expect start_one(edit scheduler, 1s).worker == "ann"
}

expect "{Problem.breaks_requirement("s/m1")}"
  == `the worker is running a task whose only_in rules out "s/m1"`

test "a worker can carry its task to any machine that the task allows, even a new one" {
  var (scheduler, first) = with_running(Task { ..near, only_in: ["r/m1", "s"] })
  scheduler.move_worker("ann", each("r/m1", "s/m1", "s/m2"))
  scheduler.finish(first)
}

test "a requirement holds a worker until its assignment ends, even if the job is canceled" {
  var (scheduler, first) = with_running(Task { only_in: ["r"] })
  expect scheduler.cancel("p") == [first]
  scheduler.move_worker("ann", "r/m2")
  expect scheduler.move_worker("ann", "s/m1") fails :breaks_requirement(_)

  scheduler.finish(first)
  scheduler.move_worker("ann", "s/m1")
}

test "a move can strand a waiting task, and another can rescue it" {
  var scheduler = ann_and_bo()
  scheduler.submit("p", [Task { only_in: ["r"] }])
  scheduler.move_worker("ann", "s/m2")
  expect scheduler.status("p")?.stranded == 1
  expect scheduler.assign(at(0s)) == nothing

  scheduler.move_worker("bo", "r/m2")
  expect scheduler.status("p")?.stranded == 0
  expect start_one(edit scheduler, 1s).worker == "bo"
}
