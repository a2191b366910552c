// Classes of job: their delays, moves between them and their reports.

import nearby { Assignment, Canceled, Class, Report, Row, Scheduler, Task }
import ./helpers { at, bo_beside_busy_ann, near, nothing, start_on_bo, waits_until }

fn with_quick_class() -> (Scheduler, Assignment) {
  var (scheduler, long) = bo_beside_busy_ann()
  scheduler.add_class("quick", [2s, 5s])
  (scheduler, long)
}

fn report_for(scheduler: Scheduler, class: Str) -> Report {
  scheduler.class_report(class) else panic("every class has a report")
}

// Tasks that passed up bo, and ran on it in the end.
fn settled(tasks: Size, waited: Duration) -> Row {
  Row { passed_up: 1, distance: 1, tasks, waited }
}

test "classes are listed with their present delays, in the order that they were added" {
  var (scheduler, _) = with_quick_class()
  scheduler.add_class("", [0s, 0s])
  scheduler.add_class("long", [1h, 1h])
  scheduler.set_delays("quick", [1s, 9s])
  expect scheduler.list_classes() == [
    Class { name: "default", delays: [20s, 30s] },
    Class { name: "quick", delays: [1s, 9s] },
    Class { name: "", delays: [0s, 0s] },
    Class { name: "long", delays: [1h, 1h] },
  ]
}

test "each job waits for its own class's delay" {
  var (scheduler, _) = with_quick_class()
  scheduler.submit("p", [near])
  scheduler.submit("q", [near], class: "quick")
  expect scheduler.status("p")?.class == "default" and scheduler.status("q")?.class == "quick"
  expect scheduler.assign(at(0s)) == waits_until(2s)
  first = start_on_bo(edit scheduler, 2s)
  expect first is Assignment { job: "q", class: "quick", .. }

  scheduler.finish(first)
  expect scheduler.assign(at(6s)) == waits_until(20s)
  expect start_on_bo(edit scheduler, 20s) is Assignment { job: "p", class: "default", .. }

  expect scheduler.report.rows == [settled(2, 22s)]
  expect "{report_for(scheduler, "quick")}".lines() == [
    "passed up  ran at  tasks  waited  levels gained",
    "rack       rack        1      2s              0",
    "total                  1      2s              0",
    "total distance: 1",
  ]

  default = report_for(scheduler, "default")
  expect default.rows == [settled(1, 20s)] and default.without_preference == 1
}

test "a class gives no priority" {
  var (scheduler, _) = with_quick_class()
  scheduler.submit("p", [near])
  scheduler.submit("q", [near], class: "quick")
  expect scheduler.assign(at(0s)) == waits_until(2s)
  expect start_on_bo(edit scheduler, 20s).job == "p"
}

test "a job keeps its wait when its class's delays change" {
  var (scheduler, _) = with_quick_class()
  scheduler.submit("q", [near], class: "quick")
  expect scheduler.assign(at(0s)) == waits_until(2s)
  scheduler.set_delays("quick", [10s, 15s])
  expect scheduler.assign(at(2s)) == waits_until(10s)
  scheduler.set_delays("quick", [1s, 15s])
  expect start_on_bo(edit scheduler, 4s).job_waited == 4s
}

test "a job that's moved keeps its wait, its pause and its running assignments" {
  var (scheduler, _) = with_quick_class()
  scheduler.submit("p", [near])
  expect scheduler.assign(at(0s)) == waits_until(20s)
  scheduler.move_job("p", "quick")
  expect scheduler.status("p")?.class == "quick"
  expect scheduler.assign(at(1s)) == waits_until(2s)
  started = start_on_bo(edit scheduler, 2s)
  expect started.class == "quick" and started.counted_in == "default"
  expect report_for(scheduler, "default").rows == [settled(1, 2s)]
  expect "{report_for(scheduler, "quick")}".lines()[1..]
    == ["total                  0      0s              0", "total distance: 0"]

  scheduler.move_job("p", "default")
  expect scheduler.finish(started) succeeds
}

test "a wait that was cut back in one class stays cut in the next" {
  var (scheduler, _) = with_quick_class()
  scheduler.submit("q", [near, near], class: "quick")
  expect scheduler.assign(at(0s)) == waits_until(2s)
  first = start_on_bo(edit scheduler, 4s)
  scheduler.move_job("q", "default")
  scheduler.finish(first)
  expect scheduler.assign(at(6s)) == waits_until(22s)
  expect start_on_bo(edit scheduler, 22s).task == 1

  expect report_for(scheduler, "quick").rows == [settled(1, 4s)]
  default = report_for(scheduler, "default")
  expect default.rows == [settled(1, 16s)] and default.without_preference == 1
}

test "a job that's moved keeps its turn in a tie" {
  var (scheduler, _) = with_quick_class()
  for name in ["p", "q"] { scheduler.submit(name, [near]) }
  expect scheduler.assign(at(0s)) == waits_until(20s)
  scheduler.move_job(each("p", "q"), "quick")
  expect start_on_bo(edit scheduler, 20s).job == "p"
}

test "moving a job back and forth can't keep a worker idle for longer than the longest delay" {
  var (scheduler, _) = with_quick_class()
  scheduler.add_class("slow", [25s, 25s])
  scheduler.submit("p", [near])
  for second in 0..25 {
    class = if second % 2 == 0 and second < 20 { "default" } else { "slow" }
    scheduler.move_job("p", class)
    expect scheduler.assign(at(1s * second)) == waits_until(if class == "slow" { 25s } else { 20s })
  }

  expect start_on_bo(edit scheduler, 25s).job_waited == 25s
}

test "a canceled job can be moved until its last task ends" {
  var (scheduler, long) = with_quick_class()
  expect scheduler.cancel("long") == [long]
  expect scheduler.move_job("long", "quick") succeeds
  scheduler.finish(long)
  expect scheduler.move_job("long", "quick") fails :unknown_job("long")
}

test "a canceled task is counted, with all of its pauses, in the class where the first began" {
  var (scheduler, _) = with_quick_class()
  scheduler.add_worker("cy", "r/m3")
  scheduler.submit("short", [Task { only_in: ["r/m3"] }])
  short = scheduler.assign(at(0s)).assignments[0]
  scheduler.submit("p", [near, Task { prefers: ["r/m3"] }])
  expect scheduler.assign(at(0s)) == waits_until(20s)

  scheduler.move_job("p", "quick")
  scheduler.finish(short)
  round = scheduler.assign(at(1s))
  expect round.assignments is [Assignment { task: 1, worker: "cy", .. }]
  expect round.call_again_at == at(2s)

  _ = scheduler.cancel("p")
  _ = scheduler.assign(at(12s))
  expect report_for(scheduler, "default").canceled == Canceled { tasks: 1, waited: 12s }
  quick = report_for(scheduler, "quick")
  expect quick.rows == [Row { passed_up: none, distance: 0, tasks: 1, waited: 0s }]
  expect quick.canceled == Canceled { tasks: 0, waited: 0s }
}

test "one job's canceled tasks may be counted in different classes" {
  var (scheduler, _) = with_quick_class()
  for place in ["r/m3", "s/m1"] { scheduler.add_place(place) }
  pinned = Task { prefers: ["s"], only_in: ["s"] }
  scheduler.submit("p", [Task { ..near, only_in: ["r/m1", "r/m2"] }, near, pinned])
  expect scheduler.assign(at(0s)) == waits_until(20s)

  // That pause held back the first task. Only the second could have cy.
  scheduler.move_job("p", "quick")
  _ = scheduler.remove_worker("bo")
  scheduler.add_worker("cy", "r/m3")
  scheduler.add_worker("di", "s/m1")
  expect scheduler.assign(at(1s)).assignments.map(each => each.worker) == ["di"]

  scheduler.move_job("p", "default")
  _ = scheduler.cancel("p")
  _ = scheduler.assign(at(9s))
  expect report_for(scheduler, "default").canceled == Canceled { tasks: 1, waited: 1s }
  expect report_for(scheduler, "quick").canceled == Canceled { tasks: 1, waited: 8s }
}

test "a retried task is judged afresh, and what was counted stays where it is" {
  var (scheduler, _) = with_quick_class()
  scheduler.submit("p", [near])
  expect scheduler.assign(at(0s)) == waits_until(20s)
  scheduler.move_job("p", "quick")
  scheduler.retry(start_on_bo(edit scheduler, 3s))
  expect scheduler.assign(at(4s)) == waits_until(6s)
  _ = start_on_bo(edit scheduler, 6s)

  scheduler.set_delays("default", [1s, 1s])
  expect report_for(scheduler, "default").rows == [settled(1, 3s)]
  expect report_for(scheduler, "quick").rows == [settled(1, 2s)]
}

test "with no delays a job takes any worker at once, but its requirement holds" {
  var (scheduler, _) = with_quick_class()
  scheduler.set_delays("default", [0s, 0s])
  scheduler.submit("p", [Task { ..near, only_in: ["r/m1"] }])
  expect scheduler.assign(at(0s)) == nothing

  scheduler.submit("z", [near])
  expect start_on_bo(edit scheduler, 1s) is Assignment { job: "z", pause: none, .. }
}

test "a change that's undone before the next round has no effect" {
  var (scheduler, _) = with_quick_class()
  scheduler.submit("p", [near])
  expect scheduler.assign(at(0s)) == waits_until(20s)
  before = copy scheduler
  scheduler.set_delays("default", [0s, 0s])
  scheduler.move_job("p", "quick")
  scheduler.set_delays("default", [20s, 30s])
  scheduler.move_job("p", "default")
  expect scheduler == before
  expect scheduler.assign(at(9s)) == waits_until(20s)
}

test "each kind of refusal has its own reason, and changes nothing" {
  var (scheduler, _) = with_quick_class()
  before = copy scheduler
  expect scheduler.add_class("default", [1s, 2s]) fails :duplicate_class("default")
  expect scheduler.add_class("quick", [1s, 2s]) fails :duplicate_class("quick")
  expect scheduler.add_class("odd", [2s]) fails :wrong_delay_count(1)
  expect scheduler.add_class("odd", []) fails :wrong_delay_count(0)
  expect scheduler.add_class("odd", [-1s, 5s]) fails :bad_delay("rack")
  expect scheduler.set_delays("quick", [5s, 2s]) fails :bad_delay("anywhere")
  expect scheduler.set_delays("quick", [1s, 2s, 3s]) fails :wrong_delay_count(3)
  expect scheduler.set_delays("odd", [1s, 2s]) fails :unknown_class("odd")
  expect scheduler.submit("p", [near], class: "odd") fails :unknown_class("odd")
  expect scheduler.submit("p", [], class: "odd") fails :unknown_class("odd")
  expect scheduler.move_job("long", "odd") fails :unknown_class("odd")
  expect scheduler.move_job("nobody", "quick") fails :unknown_job("nobody")

  expect scheduler == before
  expect scheduler.class_report("odd") is none
  expect scheduler.list_classes()
    == [Class { name: "default", delays: [20s, 30s] }, Class { name: "quick", delays: [2s, 5s] }]
}
