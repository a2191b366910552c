// What the report says of the waiting of canceled tasks.

import nearby { Assignment, Level, Scheduler, Task }

const near = Task { prefers: ["r/m1"] }

fn at(time: Duration) -> MonotonicTime { MonotonicTime.distant_past() + time }

// Returns the workers that a round gives a task.
fn play(edit scheduler: Scheduler, time: Duration) -> List<Text> {
  scheduler.assign(at(time)).assignments.map(each => each.worker)
}

// The assignment keeps ann busy, so a near task passes up bo.
fn set_up() -> (Scheduler, Assignment) {
  var scheduler =
    Scheduler.new([Level { name: "rack", delay: 20s }, Level { name: "anywhere", delay: 30s }])

  scheduler.add_worker("ann", "r/m1")
  scheduler.add_worker("bo", "r/m2")
  scheduler.submit("long", [Task { only_in: ["r/m1"] }])
  long = scheduler.assign(at(0s)).assignments[0]
  (scheduler, long)
}

test "a canceled task's pause ends at the next round, and is reported as buying nothing" {
  var (scheduler, _) = set_up()
  scheduler.submit("q", [near])
  expect play(edit scheduler, 0s) == []
  expect scheduler.cancel("q") == []
  expect scheduler.report.waited() == 0s

  expect play(edit scheduler, 19s) == []
  expect scheduler.report.waited() == 19s
  expect "{scheduler.report}".lines() == [
    "passed up      ran at  tasks  waited  levels gained",
    "canceled                   1     19s              0",
    "total                      1     19s              0",
    "no preference              1",
  ]
}
