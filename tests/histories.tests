// Plays random histories through the package's public calls, in front of the referee.

import nearby { Assignment, Canceled, Class, Level, Report, Scheduler, Status, Task }
import random { Rng }
import ./referee { Job, Referee, Worker }

data Game {
  scheduler: Scheduler,
  referee: Referee,
  rng: Rng,
  depth: Int,
  // The chance, before each step, of a change to a class and of a move. Some games have none.
  class_changes: F64,
  // The same for a worker's moving to another machine.
  worker_moves: F64,
  now: MonotonicTime = MonotonicTime.distant_past(),
  history: List<Assignment> = [],
}

// Every path with this many parts. One name begins with the other, to catch a careless comparison.
fn paths(parts: Int) -> List<Text> {
  if parts == 1 { return ["a", "ab"] }
  paths(parts - 1).flat_map(path => paths(1).map(name => "{path}/{name}"))
}

fn some_delays(edit rng: Rng, depth: Int) -> List<Duration> {
  var delays: List<Duration> = [0s]
  for level in 0..depth { delays.push(delays[level] + 1s * rng.below(5)) }
  delays[1..]
}

fn Game.new(seed: Int) -> Game {
  var rng = random.new(seed)
  depth = rng.between(1, 4)
  delays = some_delays(edit rng, depth)

  var scheduler = Scheduler.new(delays.map(delay => Level { name: "level", delay }))
  var machines = paths(depth)
  rng.shuffle(edit machines)
  for machine in machines { scheduler.add_place(machine) }
  var classes = Map<Text, List<Duration>>()
  classes["default"] = delays
  class_changes = 0.05 * F64(rng.below(4))
  worker_moves = 0.1 * F64(rng.below(3))
  referee = Referee { classes, machines }
  Game { scheduler, referee, rng, depth, class_changes, worker_moves }
}

fn Game.some_path(edit self, parts: Int) -> Text {
  @rng.choice(paths(parts)) else panic("there are paths")
}

fn Game.some_places(edit self, count: Size) -> List<Text> {
  List.filled_by(count, _ => {
    parts = if @rng.chance(0.7) { @depth } else { @rng.between(1, @depth) }
    @some_path(parts)
  })
}

fn Game.some_task(edit self) -> Task {
  preferred = if @rng.chance(0.7) { 1 } else { @rng.below(4) }
  allowed = if @rng.chance(0.8) { 0 } else { @rng.between(1, 3) }
  prefers = @some_places(preferred)
  Task { prefers, only_in: if allowed == 0 { none } else { @some_places(allowed) } }
}

fn Game.some_class(edit self) -> Text {
  @rng.choice(@referee.classes.keys()) else panic("there's a default")
}

fn Game.add_or_change_class(edit self) {
  name = if @rng.chance(0.25) { "default" } else { "class {@rng.below(3)}" }
  delays = some_delays(edit @rng, @depth)
  if @referee.classes.has(name) {
    expect @scheduler.add_class(name, delays) fails :duplicate_class(_)
    @scheduler.set_delays(name, delays)
  } else {
    expect @scheduler.set_delays(name, delays) fails :unknown_class(_)
    @scheduler.add_class(name, delays)
  }

  @referee.classes[name] = delays
  expect @scheduler.list_classes()
    == @referee.classes.map((class, own) => Class { name: class, delays: own })
}

fn Game.submit(edit self) {
  name = "job {@rng.below(4)}"
  count = @rng.below(9)
  tasks = List.filled_by(count, _ => @some_task())
  weight = @rng.between(1, 3)
  class = @some_class()
  if @referee.jobs.any(job => job.name == name) {
    expect @scheduler.submit(name, tasks, weight, class) fails :duplicate_job(_)
    return
  }

  @scheduler.submit(name, tasks, weight, class)
  waiting = Set.of(List.filled_by(count, i => i))
  @referee.jobs.push(Job { name, tasks, weight, class, waiting })
}

fn Game.move_job(edit self) {
  name = @rng.choice(@referee.jobs.map(job => job.name)) else return
  class = @some_class()
  @scheduler.move_job(name, class)
  edit job = @referee.jobs.first_where(job => job.name == name) else panic("it was chosen")
  job.class = class
}

fn Game.cancel(edit self) {
  name = @rng.choice(@referee.jobs.map(job => job.name)) else return
  expect Set.of(@scheduler.cancel(name)) == Set.of(@referee.running(name))
  edit job = @referee.jobs.first_where(job => job.name == name) else panic("it was chosen")
  @referee.just_canceled.push(job)
  job.is_canceled = true
  job.waiting.clear()
}

fn Game.add_worker(edit self, name: Str, machine: Str) {
  @scheduler.add_worker(name, machine)
  @referee.workers[name] = Worker { machine }
}

fn Game.add_or_remove_worker(edit self) {
  name = "worker {@rng.below(12)}"
  if @referee.workers.swap_remove(name) is some(worker) {
    expect @scheduler.remove_worker(name) == worker.task
    if worker.task is some(lost) { @requeue(lost) }
  } else {
    machine = @some_path(@depth)
    @add_worker(name, machine)
  }
}

// Rule 9. No game begins with a place named "abc", so a path that has that part may be new.
fn Game.move_worker(edit self) {
  name = @rng.choice(@referee.workers.keys()) else return
  parts: List<Text> =
    List.filled_by(@depth, _ => if @rng.chance(0.1) { "abc" } else { @some_path(1) })
  machine = parts.join("/")
  if @referee.may_move(name, machine) {
    @scheduler.move_worker(name, machine)
    @referee.workers[name].machine = machine
    @referee.machines.push_unique(machine)
  } else {
    expect @scheduler.move_worker(name, machine) fails :breaks_requirement(_)
    if not @referee.machines.has(machine) {
      expect @scheduler.submit("probe", [Task { prefers: [machine] }]) fails :unknown_place(_)
    }
  }
}

fn Game.requeue(edit self, ended: Assignment) {
  edit job = @referee.jobs.first_where(job => job.name == ended.job) else panic("it's running")
  if not job.is_canceled { job.waiting.add(ended.task) }
}

fn Game.running(self) -> List<Assignment> { @referee.workers.filter_map((_, each) => each.task) }

fn Game.end(edit self, ended: Assignment, is_retried: Bool) {
  @referee.workers[ended.worker].task = none
  if is_retried {
    @scheduler.retry(ended)
    @requeue(ended)
  } else {
    @scheduler.finish(ended)
  }
}

fn Game.end_some_task(edit self) {
  ended = @rng.choice(@running()) else return
  is_retried = @rng.chance(0.2)
  @end(ended, is_retried)
}

fn Game.repeat_old_news(edit self) {
  past = @rng.choice(@history) else return
  if not @running().has(past) { expect @scheduler.finish(past) fails :not_running }
}

fn Game.assign(edit self) -> MonotonicTime? {
  round = @scheduler.assign(@now)
  @referee.judge(round, @now)
  @referee.judge_time_waited(@scheduler.report.waited(), @now)
  expect @scheduler.report.canceled == @referee.canceled
  @add_up_reports()
  for started in round.assignments {
    expect started.number == @history.size
    @history.push(started)
  }

  round.call_again_at
}

// Rule 6: each job has just the tasks that it should, and is gone when it has none.
fn Game.compare_jobs(edit self) {
  for job in @referee.jobs {
    waiting = job.waiting.size
    running = @referee.running(job.name).size
    status = Status { waiting, running, stranded: @referee.stranded(job), class: job.class }
    expect @scheduler.status(job.name) == if waiting + running > 0 { some(status) } else { none }
  }

  @referee.jobs.retain(job => @scheduler.status(job.name) is not none)
}

// Rule 7.
fn Game.compare_report(self, report: Report, history: [Assignment], canceled: Canceled) {
  expect report.canceled == canceled
  expect report.without_preference == history.count(each => not each.has_preference)
  for distance in 0..=@depth {
    expect report.tasks_at(distance)
      == history.count(each => each.has_preference and each.distance == distance)
  }

  for row in report.rows {
    own = history.filter(each => {
      each.has_preference
        and (each.pause?.passed_up, each.distance) == (row.passed_up, row.distance)
    })

    expect row.tasks == own.size
    expect row.waited.micros() == own.sum(each => (each.pause?.length else 0s).micros())
  }

  expect (report.waited() - canceled.waited).micros()
    == history.sum(each => (each.pause?.length else 0s).micros())
  expect report.levels_gained()
    == history.sum(each => (each.pause?.passed_up else each.distance) - each.distance)
  expect report.total_distance() == history.sum(each => each.distance)
  expect "{report}".lines().last() == "total distance: {report.total_distance()}"
}

fn Game.class_report(self, class: Str) -> Report {
  @scheduler.class_report(class) else panic("every class has a report")
}

fn Game.compare_reports(self) {
  @compare_report(@scheduler.report, @history, @referee.canceled)
  for class, _ in @referee.classes {
    own = @referee.canceled_tasks.filter(((counted_in, _)) => counted_in == class)
    canceled = Canceled { tasks: own.size, waited: 1us * own.sum(((_, length)) => length.micros()) }
    @compare_report(
      @class_report(class),
      @history.filter(each => each.counted_in == class),
      canceled,
    )
  }
}

// Rule 8, which makes no use of where a task should be counted.
fn Game.add_up_reports(self) {
  whole = @scheduler.report
  parts = @referee.classes.map((class, _) => @class_report(class))
  rows = parts.flat_map(part => part.rows)
  expect rows.sum(row => row.tasks) == whole.rows.sum(row => row.tasks)
  for row in whole.rows {
    same = rows.filter(each => (each.passed_up, each.distance) == (row.passed_up, row.distance))
    expect same.sum(each => each.tasks) == row.tasks
    expect same.sum(each => each.waited.micros()) == row.waited.micros()
  }

  expect parts.sum(part => part.canceled.tasks) == whole.canceled.tasks
  expect parts.sum(part => part.canceled.waited.micros()) == whole.canceled.waited.micros()
  expect parts.sum(part => part.without_preference) == whole.without_preference
  expect parts.sum(part => part.waited().micros()) == whole.waited().micros()
  expect parts.sum(part => part.levels_gained()) == whole.levels_gained()
  expect parts.sum(part => part.total_distance()) == whole.total_distance()
}

fn Game.step(edit self) {
  if @rng.chance(@class_changes) { @add_or_change_class() }
  if @rng.chance(@class_changes) { @move_job() }
  if @rng.chance(@worker_moves) { @move_worker() }
  match @rng.below(30) {
    0..=3 => @submit()
    4 => @cancel()
    5..=7 => @add_or_remove_worker()
    8..=15 => @end_some_task()
    16 => @repeat_old_news()
    17..=20 => @now += 1s * @rng.below(5)
    21..=22 => @now = @assign() else @now
    else => _ = @assign()
  }

  @compare_jobs()
}

// With a worker on every machine, a caller that does as it's told sees every job through.
fn Game.drain(edit self) {
  for machine in paths(@depth) { @add_worker(machine, machine) }
  while @referee.jobs.size > 0 {
    call_again_at = @assign()
    if @running().is_empty() { @now = call_again_at else panic("tasks are stuck") }
    for ended in @running() { @end(ended, is_retried: false) }
    @compare_jobs()
  }
}

test "the rules hold through a random history" (seed: Int) {
  set_time_limit(120s)
  var game = Game.new(seed)
  for _ in 0..game.rng.below(12) { game.add_or_remove_worker() }
  for _ in 0..300 { game.step() }
  game.drain()
  _ = game.assign()
  expect game.scheduler.report.waited() == game.referee.time_paused
  game.compare_reports()
}
