import ./tests/helpers { at, nothing, waits_until }

const levels: List<Level> = [
  Level { name: "rack", delay: 3s },
  Level { name: "site", delay: 8s },
  Level { name: "anywhere", delay: 20s },
]

// These are 0, 1, 2 and 3 away from `home`.
const home = "east/r1/m1"
const same_rack = "east/r1/m2"
const same_site = "east/r2/m1"
const far_away = "west/r1/m1"

fn at_home(count: Size) -> List<Task> { List.filled(count, Task { prefers: [home] }) }

// Each worker is named after its machine.
fn with_workers(machines: [Str]) -> Scheduler {
  var scheduler = Scheduler.new(levels)
  for machine in [home, same_rack, same_site, far_away] { scheduler.add_place(machine) }
  for machine in machines { scheduler.add_worker(machine, machine) }
  scheduler
}

// Keeps a worker busy with a job of its own, until the result is finished.
fn Scheduler.block(edit self, machine: Str) -> Assignment {
  @submit("block {machine}", [Task { only_in: [machine] }])
  @assign(@last_round).assignments[0]
}

fn Scheduler.distances_at(edit self, time: Duration) -> List<Int> {
  @assign(at(time)).assignments.map(each => Int(each.distance))
}

expect Scheduler.new([]) fails :no_levels

const blank = Scheduler.new(levels) catch _ { panic("the levels are valid") }

test "a scheduler can be kept in a constant" {
  var scheduler = blank
  scheduler.add_worker(home, home)
  scheduler.submit("scan", at_home(1))
  expect scheduler.distances_at(0s) == [0]
}

test "a job relaxes by stages, and says when to call again" {
  var scheduler = with_workers([home, same_rack, same_site, far_away])
  scheduler.submit("scan", at_home(4))
  for distance, (time, next) in [(0s, 3s), (3s, 8s), (8s, 20s)] {
    round = scheduler.assign(at(time))
    expect round.assignments.map(each => (Int(each.distance), each.job_waited))
      == [(distance, time)]
    expect round.call_again_at == at(next)
    expect scheduler.distances_at(next - 1us) == []
  }

  last = scheduler.assign(at(20s))
  expect last.assignments.map(each => each.worker) == [far_away] and last.call_again_at is none
}

test "a job doesn't wait for a closer worker that doesn't exist" {
  var scheduler = with_workers([same_site, far_away])
  scheduler.submit("scan", at_home(2))
  round = scheduler.assign(at(0s))
  expect round.assignments is [Assignment { distance: 2, could_be_closer: false, .. }]
  expect round.call_again_at == at(20s)
}

test "a task that needn't wait skips a site whose workers are closer to another task" {
  var scheduler = Scheduler.new(levels)
  for place in ["east", "west", "east/r2", "west/r2"] { scheduler.add_place(place) }
  for machine in [home, same_rack, far_away] { scheduler.add_worker(machine, machine) }
  _ = scheduler.block(home)
  scheduler.submit("scan", at_home(1) + [Task { prefers: ["east/r2", "west/r2"] }])
  expect scheduler.assign(at(0s)).assignments.map(each => each.worker) == [far_away]
}

test "a requirement is never relaxed" {
  var scheduler = with_workers([home, far_away])
  blocker = scheduler.block(home)
  scheduler.submit("private", [Task { prefers: [far_away], only_in: ["east"] }])
  expect scheduler.assign(at(0s)) == nothing
  expect scheduler.distances_at(1_000_000h) == []

  scheduler.finish(blocker)
  expect scheduler.assign(at(1_000_000h)).assignments.map(each => each.worker) == [home]
}

test "time in the queue doesn't count as waiting" {
  var scheduler = with_workers([home, far_away])
  _ = scheduler.block(home)
  blocker = scheduler.block(far_away)
  scheduler.submit("scan", at_home(1))
  expect scheduler.distances_at(0s) == []

  scheduler.finish(blocker)
  expect scheduler.assign(at(1h)) == waits_until(1h + 20s)
}

test "a worker that's passed up goes to the next job, and a close start ends the wait" {
  var scheduler = with_workers([home, far_away])
  blocker = scheduler.block(home)
  scheduler.submit("picky", at_home(2))
  scheduler.submit("easy", [Task {}])
  [easy] = scheduler.assign(at(0s)).assignments else panic("one worker is free")
  expect easy.job == "easy"

  scheduler.finish(blocker)
  expect scheduler.distances_at(30s) == [0]
  scheduler.finish(easy)
  expect scheduler.assign(at(31s)) == waits_until(51s)
}

test "one busy machine can't keep the others idle" {
  var scheduler = with_workers([home, same_rack])
  scheduler.submit("scan", at_home(100))
  for time in [0s, 1s, 2s] {
    [local] = scheduler.assign(at(time)).assignments else panic("only home is close enough")
    scheduler.finish(local)
  }

  expect scheduler.distances_at(3s) == [0, 1]
}

test "workers are shared by weight, and a tie goes to the older job" {
  var scheduler = with_workers([])
  for n in 0..6 { scheduler.add_worker("w{n}", home) }
  scheduler.submit("a", at_home(9))
  scheduler.submit("b", at_home(9), weight: 2)
  expect scheduler.assign(at(0s)).assignments.map(each => each.job).join("") == "abbabb"
}

test "the greatest weights are compared exactly" {
  var scheduler = with_workers([])
  for n in 0..6 { scheduler.add_worker("w{n}", home) }
  scheduler.submit("a", at_home(9), weight: Int.max_value() - 1)
  scheduler.submit("b", at_home(9), weight: Int.max_value())
  expect scheduler.assign(at(0s)).assignments.map(each => each.job).join("") == "abbaba"
}

test "a job's name is free again once its tasks are over" {
  var scheduler = with_workers([home])
  scheduler.submit("scan", [])
  scheduler.submit("scan", at_home(1))
  first = scheduler.assign(at(0s)).assignments[0]
  expect scheduler.submit("scan", at_home(1)) fails :duplicate_job("scan")

  scheduler.finish(first)
  scheduler.submit("scan", at_home(1))
  expect scheduler.distances_at(0s) == [0]
  expect scheduler.finish(first) fails :not_running
}

test "a call that's refused changes nothing" {
  var scheduler = with_workers([home])
  _ = scheduler.assign(at(5s))
  before = copy scheduler
  expect scheduler.add_worker(home, "north/r1/m1") fails :duplicate_worker("east/r1/m1")
  expect scheduler.add_worker("w", "north/r1") fails :not_a_machine("north/r1")
  expect scheduler.add_worker("w", "north//m1") fails :bad_path("north//m1")
  expect scheduler.submit("scan", at_home(1), weight: 0) fails :bad_weight(0)
  expect scheduler.submit("scan", [Task {}, Task { prefers: ["north"] }]) fails :unknown_place(
    "north"
  )
  expect scheduler.remove_worker("w") fails :unknown_worker("w")
  expect scheduler.cancel("scan") fails :unknown_job("scan")
  expect scheduler.assign(at(4s)) fails :time_went_backward
  expect scheduler == before
}

test "a job stops waiting for a worker that leaves" {
  var scheduler = with_workers([home, far_away])
  blocker = scheduler.block(home)
  scheduler.submit("scan", at_home(1))
  expect scheduler.distances_at(0s) == []

  expect scheduler.remove_worker(home) == blocker
  expect scheduler.distances_at(1s) == [3]
}

test "a job starts waiting for a closer worker that joins" {
  var scheduler = with_workers([far_away])
  scheduler.submit("scan", at_home(2))
  scheduler.add_worker("new", same_rack)
  expect scheduler.distances_at(0s) == [1]
  expect scheduler.distances_at(20s) == [3]
}

test "a lost worker's task runs again, and late news of the first attempt is refused" {
  var scheduler = with_workers([home])
  scheduler.submit("scan", at_home(1))
  first = scheduler.assign(at(0s)).assignments[0]
  expect scheduler.remove_worker(home) == first

  scheduler.add_worker(home, home)
  second = scheduler.assign(at(0s)).assignments[0]
  expect second == Assignment { ..first, number: 1 }
  expect scheduler.finish(first) fails :not_running
  expect scheduler.retry(first) fails :not_running
  expect scheduler.finish(second) succeeds
}

test "another scheduler's assignment ends nothing, though it has the same number and worker" {
  var ours = with_workers([home]), theirs = with_workers([home])
  ours.submit("scan", at_home(1))
  ours.submit("index", at_home(1))
  theirs.submit("index", at_home(1))
  own = ours.assign(at(0s)).assignments[0]
  foreign = theirs.assign(at(0s)).assignments[0]
  expect foreign == Assignment { ..own, job: "index" }

  before = copy ours
  expect ours.finish(foreign) fails :not_running
  expect ours.retry(foreign) fails :not_running
  expect ours == before
}

test "an assignment that differs in any way from the running one is refused" {
  var scheduler = with_workers([home, same_rack])
  _ = scheduler.block(same_rack)
  scheduler.submit("scan", at_home(2))
  own = scheduler.assign(at(0s)).assignments[0]
  altered = each(
    Assignment { ..own, number: 0 },
    Assignment { ..own, job: "block {same_rack}" },
    Assignment { ..own, task: 1 },
    Assignment { ..own, worker: same_rack },
    Assignment { ..own, distance: 1 },
    Assignment { ..own, could_be_closer: true },
    Assignment { ..own, job_waited: 1s },
    Assignment { ..own, has_preference: false },
    Assignment { ..own, pause: Pause { passed_up: 1, length: 0s } },
    Assignment { ..own, class: "other" },
    Assignment { ..own, counted_in: "other" },
  )

  expect scheduler.finish(altered) fails :not_running
  expect scheduler.retry(altered) fails :not_running
  expect scheduler.finish(own) succeeds
}

test "a retried task doesn't inherit a wait that ended long ago" {
  var scheduler = with_workers([home, far_away])
  _ = scheduler.block(home)
  scheduler.submit("scan", at_home(1))
  expect scheduler.distances_at(0s) == []
  scheduler.retry(scheduler.assign(at(20s)).assignments[0])
  expect scheduler.assign(at(1h)) == waits_until(1h + 20s)
}

test "a task is stranded until a worker meets its requirement" {
  var scheduler = with_workers([home])
  scheduler.submit("scan", [Task { only_in: ["west"] }, Task {}, Task {}])
  _ = scheduler.assign(at(0s))
  expect scheduler.status("scan") == Status { waiting: 2, running: 1, stranded: 1 }

  scheduler.add_worker("new", far_away)
  expect scheduler.status("scan") == Status { waiting: 2, running: 1, stranded: 0 }
}

test "a canceled job starts nothing more, and keeps its workers until its tasks stop" {
  var scheduler = with_workers([home])
  scheduler.submit("scan", at_home(3))
  started = scheduler.assign(at(0s)).assignments
  expect scheduler.cancel("scan") == started

  scheduler.submit("next", at_home(1))
  expect scheduler.distances_at(0s) == []
  scheduler.retry(started[0])
  expect scheduler.status("scan") is none
  expect scheduler.assign(at(0s)).assignments.map(each => each.job) == ["next"]
}

test "the report sets what each pause cost beside what it bought" {
  var scheduler = with_workers([home, same_rack, far_away])
  blockers = [scheduler.block(home), scheduler.block(same_rack)]
  scheduler.submit("scan", at_home(3))
  expect scheduler.distances_at(0s) == []
  scheduler.finish(blockers[0])
  expect scheduler.distances_at(2s) == [0]
  scheduler.finish(blockers[1])
  expect scheduler.distances_at(5s) == [1]
  expect scheduler.distances_at(20s) == [3]

  expect scheduler.report.waited() == 20s and scheduler.report.levels_gained() == 5
  expect [0, 1, 2, 3].map(distance => scheduler.report.tasks_at(distance)) == [1, 1, 0, 1]
  expect "{scheduler.report}".lines() == [
    "passed up      ran at     tasks  waited  levels gained",
    "anywhere       preferred      1      2s              3",
    "anywhere       rack           1      3s              2",
    "anywhere       anywhere       1     15s              0",
    "total                         3     20s              5",
    "no preference                 2",
    "total distance: 4",
  ]
}

test "a pause is added to its own row of the report" {
  var scheduler = with_workers([home, same_rack])
  scheduler.submit("first", at_home(1))
  expect scheduler.distances_at(0s) == [0]
  for (began, ended) in [(0s, 4s), (4s, 9s)] {
    scheduler.submit("scan", at_home(1))
    expect scheduler.distances_at(began) == []
    scheduler.finish(scheduler.assign(at(ended)).assignments[0])
  }

  expect scheduler.report.rows == [
    Row { passed_up: none, distance: 0, tasks: 1, waited: 0s },
    Row { passed_up: 1, distance: 1, tasks: 2, waited: 9s },
  ]
}

test "a wait that ends farther away is reported as a loss, and only once" {
  var scheduler = with_workers([home, same_rack])
  _ = scheduler.block(home)
  scheduler.submit("scan", at_home(2))
  expect scheduler.distances_at(0s) == []
  _ = scheduler.remove_worker(same_rack)
  for name in ["a", "b"] { scheduler.add_worker(name, far_away) }
  expect scheduler.distances_at(20s) == [3, 3]

  expect scheduler.report.rows == [
    Row { passed_up: 1, distance: 3, tasks: 1, waited: 20s },
    Row { passed_up: none, distance: 3, tasks: 1, waited: 0s },
  ]
  expect scheduler.report.levels_gained() == -2
  expect "{scheduler.report}".lines()[1..] == [
    "nothing        anywhere      1      0s              0",
    "rack           anywhere      1     20s             -2",
    "total                        2     20s             -2",
    "no preference                1",
    "total distance: 6",
  ]
}

// The first task waits in vain for home, and ends up on the worker that it passed up. Meanwhile the
// others run one after another, just where they would with no delays.
fn report_of_vain_wait(passed_up: Str, other: Task) -> Report {
  var scheduler = with_workers([home, passed_up, far_away])
  scheduler.add_place("lost")
  _ = scheduler.block(home)
  scheduler.submit("scan", at_home(1) + List.filled(3, other))
  for time in [0s, 1s, 2s] {
    [started] = scheduler.assign(at(time)).assignments else panic("one worker is passed up")
    expect started.worker == far_away
    scheduler.finish(started)
  }

  expect scheduler.assign(at(8s)).assignments.map(each => each.worker) == [passed_up]
  scheduler.report
}

test "a task that can run in only one place gains nothing from another's wait" {
  report = report_of_vain_wait(same_site, Task { prefers: [far_away], only_in: [far_away] })
  expect (report.waited(), report.levels_gained()) == (8s, 0)
}

test "a task that's far from every worker loses nothing by another's wait" {
  report = report_of_vain_wait(same_rack, Task { prefers: ["lost"] })
  expect (report.waited(), report.levels_gained()) == (8s, 0)
}

test "a refusal says what was wrong" {
  var scheduler = with_workers([])
  message = {
    scheduler.submit("scan", [Task { prefers: ["north"] }])
    ""
  } catch e {
    "{e}"
  }

  expect message == `the place "north" hasn't been added`
}
