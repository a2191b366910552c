// What the report says of the waiting of canceled tasks.

import nearby { Canceled, Scheduler, Task }
import ./helpers { at, bo_beside_busy_ann, near }

// Returns the workers that a round gives a task.
fn play(edit scheduler: Scheduler, time: Duration) -> List<Text> {
  scheduler.assign(at(time)).assignments.map(each => each.worker)
}

// Returns the tasks, the time waited and the levels gained of the printed total.
fn total(scheduler: Scheduler) -> Text {
  printed = "{scheduler.report}"
  line = printed.lines().first_where(each => each.starts_with("total")) else panic("no total")
  line.words().list()[1..].join(" ")
}

test "a canceled task's pause ends at the next round, and is reported as buying nothing" {
  var (scheduler, _) = bo_beside_busy_ann()
  scheduler.submit("q", [near])
  expect play(edit scheduler, 0s) == []
  expect scheduler.cancel("q") == []
  expect scheduler.report.waited() == 0s

  expect play(edit scheduler, 19s) == []
  expect scheduler.report.waited() == 19s
  expect "{scheduler.report}".lines() == [
    "passed up      ran at  tasks  waited  levels gained",
    "canceled                   1     19s              0",
    "total                      1     19s              0",
    "no preference              1",
    "total distance: 0",
  ]
}

test "only the canceled tasks that were held back are counted" {
  var (scheduler, _) = bo_beside_busy_ann()
  scheduler.submit("q", [near, near, near])
  scheduler.submit("p", [near])
  expect play(edit scheduler, 0s) == []
  scheduler.submit("z", [near])
  for name in ["q", "p", "z"] { _ = scheduler.cancel(name) }
  expect play(edit scheduler, 19s) == []
  expect scheduler.report.canceled == Canceled { tasks: 2, waited: 38s }
}

test "a task with several pauses is counted once, however often its job is canceled" {
  var (scheduler, _) = bo_beside_busy_ann()
  scheduler.add_worker("cy", "r/m3")
  scheduler.submit("short", [Task { only_in: ["r/m3"] }])
  short = scheduler.assign(at(0s)).assignments[0]
  scheduler.submit("q", [near, Task { prefers: ["r/m3"] }])
  expect play(edit scheduler, 0s) == []
  scheduler.finish(short)
  expect play(edit scheduler, 5s) == ["cy"]
  for _ in 0..each(1, 2) { _ = scheduler.cancel("q") }
  expect scheduler.report.waited() == 0s

  expect play(edit scheduler, 12s) == []
  expect scheduler.report.canceled == Canceled { tasks: 1, waited: 12s }
  expect total(scheduler) == "2 12s 0"

  before = copy scheduler.report
  scheduler.retry(scheduler.cancel("q")[0])
  expect play(edit scheduler, 15s) == []
  expect scheduler.report == before
}

test "the report has no line for canceled tasks that had no pause" {
  var (scheduler, _) = bo_beside_busy_ann()
  scheduler.submit("q", [near, near])
  expect play(edit scheduler, 0s) == []
  expect play(edit scheduler, 20s) == ["bo"]
  _ = scheduler.cancel("q")
  expect play(edit scheduler, 25s) == []
  expect not "{scheduler.report}".contains("canceled")
  expect total(scheduler) == "1 20s 0"
}

test "a task that's retried and then canceled adds just its new pause" {
  var (scheduler, _) = bo_beside_busy_ann()
  scheduler.submit("q", [near])
  expect play(edit scheduler, 0s) == []
  scheduler.retry(scheduler.assign(at(20s)).assignments[0])
  expect play(edit scheduler, 22s) == []
  _ = scheduler.cancel("q")
  expect play(edit scheduler, 29s) == []
  expect scheduler.report.canceled == Canceled { tasks: 1, waited: 7s }
  expect total(scheduler) == "2 27s 0" and scheduler.report.tasks_at(1) == 1
}

test "a new job with a canceled job's name has its own pause" {
  var (scheduler, long) = bo_beside_busy_ann()
  scheduler.submit("q", [near])
  expect play(edit scheduler, 0s) == []
  _ = scheduler.cancel("q")
  scheduler.submit("q", [near])
  expect play(edit scheduler, 19s) == []
  scheduler.finish(long)
  [started] = scheduler.assign(at(23s)).assignments else panic("one task is waiting")
  expect started.worker == "ann" and started.pause?.length == 4s
  expect scheduler.report.canceled == Canceled { tasks: 1, waited: 19s }
  expect "{scheduler.report}".lines()[1..] == [
    "rack           preferred      1      4s              1",
    "canceled                      1     19s              0",
    "total                         2     23s              1",
    "no preference                 1",
    "total distance: 0",
  ]
}

test "a refused round doesn't end a canceled task's pause, and one with no free worker does" {
  var (scheduler, _) = bo_beside_busy_ann()
  scheduler.submit("q", [near])
  expect play(edit scheduler, 5s) == []
  _ = scheduler.cancel("q")
  expect scheduler.assign(at(4s)) fails :time_went_backward
  expect scheduler.report.waited() == 0s

  _ = scheduler.remove_worker("bo")
  expect play(edit scheduler, 19s) == []
  expect scheduler.report.canceled == Canceled { tasks: 1, waited: 14s }
}

test "a pause of length 0 counts, even in a round that has no job left" {
  var (scheduler, long) = bo_beside_busy_ann()
  scheduler.submit("q", [near])
  expect play(edit scheduler, 0s) == []
  _ = scheduler.cancel("q")
  scheduler.finish(long)
  expect play(edit scheduler, 0s) == []
  expect "{scheduler.report}".lines()[1] == "canceled                   1      0s              0"
}

test "each task that a job held back is counted, whether or not a pause is still open" {
  var (scheduler, _) = bo_beside_busy_ann()
  for place in ["r/m3", "s/m1"] { scheduler.add_place(place) }
  pinned = Task { prefers: ["s"], only_in: ["s"] }
  scheduler.submit("q", [Task { ..near, only_in: ["r/m1", "r/m2"] }, near, pinned, pinned])
  expect play(edit scheduler, 0s) == []

  // That pause held back the first task. Only the second could have cy.
  _ = scheduler.remove_worker("bo")
  scheduler.add_worker("cy", "r/m3")
  scheduler.add_worker("di", "s/m1")
  expect play(edit scheduler, 2s) == ["di"]

  is_open = each(true, false)
  if not is_open {
    _ = scheduler.remove_worker("cy")
    scheduler.add_worker("ed", "s/m1")
    expect play(edit scheduler, 5s) == ["ed"]
  }

  _ = scheduler.cancel("q")
  expect scheduler.report.waited() == 0s
  expect play(edit scheduler, 9s) == []
  expect scheduler.report.canceled == Canceled { tasks: 2, waited: if is_open { 9s } else { 5s } }
}
