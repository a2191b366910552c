// A slow, plain statement of the rules in NOTES.md, which judges each round that a scheduler plays.
// It compares paths as text and tries every task on every worker, and shares no code with it.

import nearby { Assignment, Canceled, Pause, Round, Task }

pub data Worker { machine: Text, task: Assignment? = none }

pub data Job {
  name: Text,
  tasks: List<Task>,
  weight: Int,
  class: Text,
  waiting: Set<Int>,
  is_canceled: Bool = false,
  waiting_since: MonotonicTime? = none,
  // What will be left of the wait after this round.
  wait_left: Duration? = none,
  // When the job's pause began, and what it would have started then.
  paused: (MonotonicTime, Option)? = none,
  // The length of each pause that's over, until the task that it held back starts.
  past_pauses: List<(Duration, Option)> = [],
  // For each waiting task that has been held back, the job's class when that first happened.
  held_back_in: Map<Int, Text> = Map(),
  // For each waiting task, its own distances from the workers that the job has passed up.
  passed_up: Map<Int, Set<Int>> = Map(),
  // For each worker that the job could use, the first of an unbroken run of rounds that left it
  // idle.
  idle_since: Map<Text, MonotonicTime> = Map(),
}

pub data Referee {
  // Each class's delays, in the order that the classes were added.
  classes: Map<Text, List<Duration>>,
  // In the order that they were added.
  machines: List<Text>,
  workers: Map<Text, Worker> = Map(),
  // In the order that they were submitted.
  jobs: List<Job> = [],
  // The jobs that have been canceled since the last round, as they were just before.
  just_canceled: List<Job> = [],
  // What the report should say of those that were canceled earlier.
  canceled: Canceled = Canceled { tasks: 0, waited: 0s },
  // Each of those tasks, with the class that should count it and the length of its pauses.
  canceled_tasks: List<(Text, Duration)> = [],
  last_round: MonotonicTime = MonotonicTime.distant_past(),
  // How many pauses that round left open, and the length of all that there had been by then.
  open_pauses: Int = 0,
  time_paused: Duration = 0s,
}

// A waiting task on a free worker.
pub data Option { task: Int, worker: Text, distance: Int, could_be_closer: Bool }

fn is_inside(machine: Str, place: Str) -> Bool { "{machine}/".starts_with("{place}/") }

fn may_run(task: Task, machine: Str) -> Bool {
  places = task.only_in else return true
  places.any(place => is_inside(machine, place))
}

fn distance_between(task: Task, machine: Str) -> Int {
  distances = task.prefers.map(place => {
    if is_inside(machine, place) { return 0 }
    var around: Text = machine, steps = 0
    while around != "" and not is_inside(place, around) {
      around = around[..around.find_last('/') else 0]
      steps += 1
    }

    steps
  })

  distances.min() else 0
}

// Returns the parts of the narrowest path that the task asks for, of those that have this machine.
fn meeting_place(task: Task, machine: Str) -> List<Text> {
  parts: List<Text> = machine.split('/').map(part => "{part}")
  distance = distance_between(task, machine)
  var count = if distance == 0 { 0 } else { parts.size - distance }
  for place in task.prefers + (task.only_in else []) {
    if is_inside(machine, place) { count = max(count, place.split('/').count()) }
  }

  parts[..count]
}

fn Job.waited(self, now: MonotonicTime) -> Duration { now - (@waiting_since else now) }

fn Referee.delay(self, job: Job, distance: Int) -> Duration {
  if distance == 0 { 0s } else { @classes[job.class][distance - 1] }
}

pub fn Referee.running(self, job: Str) -> List<Assignment> {
  @workers.filter_map((_, worker) => if worker.task?.job == job { worker.task } else { none })
}

pub fn Referee.stranded(self, job: Job) -> Int {
  job.waiting.count(task => not @workers.any((_, each) => may_run(job.tasks[task], each.machine)))
}

// Rule 1: a worker takes its task with it.
pub fn Referee.may_move(self, worker: Str, machine: Str) -> Bool {
  running = @workers[worker].task else return true
  job = @jobs.first_where(job => job.name == running.job) else panic("it's running")
  may_run(job.tasks[running.task], machine)
}

// Rule 1: these are all that the job's requirements allow.
fn Referee.options(self, job: Job) -> List<Option> {
  var options = List<Option>()
  for number in job.waiting {
    task = job.tasks[number]
    for name, worker in @workers {
      if worker.task is not none or not may_run(task, worker.machine) { continue }
      distance = distance_between(task, worker.machine)
      could_be_closer = @workers.any((_, other) => {
        may_run(task, other.machine) and distance_between(task, other.machine) < distance
      })

      options.push(Option { task: number, worker: name, distance, could_be_closer })
    }
  }

  options
}

// Rules 2 and 3: the job has waited or needn't, and has no task that's closer to the worker.
fn Referee.acceptable(self, job: Job, now: MonotonicTime) -> List<Option> {
  options = @options(job)
  options.filter(option => {
    (job.waited(now) >= @delay(job, option.distance) or not option.could_be_closer)
      and not options.any(
        other => other.worker == option.worker and other.distance < option.distance
      )
  })
}

// The closest option, with ties broken as NOTES.md says.
fn Referee.first_choice(self, job: Job, options: [Option]) -> Option? {
  options.min_by(option => {
    Option { task, worker, distance, could_be_closer } = option
    place = meeting_place(job.tasks[task], @workers[worker].machine)
    added = List.filled_by(place.size, i => {
      @machines.find_where(machine => is_inside(machine, place[..=i].join("/"))) else 0
    })

    (distance, could_be_closer, -place.size, added, task, worker)
  })
}

// Rule 4: returns the most underserved job that will take a worker. Those before it have passed up
// any that they could use.
fn Referee.next_taker(edit self, now: MonotonicTime) -> Int? {
  if @workers.all((_, worker) => worker.task is not none) { return none }

  line = List
    .filled_by(@jobs.size, i => i)
    .sorted_by(i => F64(@running(@jobs[i].name).size) / F64(@jobs[i].weight))
  for i in line {
    if not @acceptable(@jobs[i], now).is_empty() { return i }
    options = @options(@jobs[i])
    offered = @first_choice(@jobs[i], options) else continue
    edit job = @jobs[i]
    for option in options {
      job.passed_up.get_or_insert(option.task, Set()).add(option.distance)
    }

    job.waiting_since = job.waiting_since else now
    if job.paused is none and not job.held_back_in.has(offered.task) {
      job.held_back_in[offered.task] = job.class
    }

    job.paused = job.paused else (now, offered)
    job.wait_left = none
  }

  none
}

fn Referee.judge_start(edit self, started: Assignment, now: MonotonicTime) {
  i = @next_taker(now) else panic("no job should have taken a worker")
  expect started.job == @jobs[i].name

  Assignment { task, worker, distance, could_be_closer, .. } = started
  acceptable = @acceptable(@jobs[i], now)
  expect @first_choice(@jobs[i], acceptable) == Option { task, worker, distance, could_be_closer }
  expect @options(@jobs[i]).all(option => option.task != task or option.distance >= distance)

  delay = @delay(@jobs[i], distance)
  edit job = @jobs[i]
  expect started.class == job.class
  expect started.job_waited == job.waited(now)
  expect started.has_preference == (job.tasks[task].prefers.size > 0)
  job.judge_pause(started, now)

  job.waiting.swap_remove(task)
  job.wait_left = if could_be_closer and job.waiting.size > 0 { delay } else { 0s }
  @workers[worker].task = started
}

fn Job.judge_pause(edit self, started: Assignment, now: MonotonicTime) {
  if started.has_preference and @paused.take() is some((since, held_back)) {
    @past_pauses.push((now - since, held_back))
  }

  own = @past_pauses.filter(((_, held_back)) => held_back.task == started.task)
  @past_pauses.retain(((_, held_back)) => held_back.task != started.task)
  length = 1us * own.sum(((each, _)) => each.micros())
  expect started.pause
    == own.first().map(((_, first)) => Pause { passed_up: first.distance, length })
  expect started.counted_in == (@held_back_in.swap_remove(started.task) else @class)

  // However pauses are counted, a task gains or loses only against a distance that it could have
  // had itself.
  could_have_had = @passed_up.swap_remove(started.task) else Set()
  if started.pause is some(pause) { expect could_have_had.has(pause.passed_up) }
}

fn Referee.count_canceled(edit self, now: MonotonicTime) {
  for job in replace(edit @just_canceled, []) {
    var pauses = copy job.past_pauses
    if job.paused is some((since, held_back)) { pauses.push((now - since, held_back)) }
    for task in job.waiting {
      own = pauses.filter(((_, held_back)) => held_back.task == task)
      if own.is_empty() { continue }
      length = 1us * own.sum(((each, _)) => each.micros())
      @canceled.tasks += 1
      @canceled.waited += length
      @canceled_tasks.push((job.held_back_in[task], length))
    }
  }
}

pub fn Referee.judge(edit self, round: Round, now: MonotonicTime) {
  @count_canceled(now)
  for started in round.assignments { @judge_start(started, now) }
  expect @next_taker(now) is none

  for edit job in @jobs {
    left = job.wait_left.take() else continue
    job.waiting_since = if left == 0s { none } else { now - left }
  }

  // The time to call again is the first at which some job would accept something.
  if round.call_again_at is some(time) {
    expect time > now and @jobs.any(job => @acceptable(job, time).size > 0)
    expect @jobs.all(job => @acceptable(job, time - 1us).is_empty())
  } else {
    expect @jobs.all(job => @options(job).is_empty())
  }

  @judge_idleness(now, round.call_again_at)
}

// Rule 7, after each round: every moment of a pause is in the report, or else belongs to a task
// that's still waiting. The total is taken from the clock, whatever has become of the tasks.
pub fn Referee.judge_time_waited(edit self, reported: Duration, now: MonotonicTime) {
  @time_paused += (now - @last_round) * @open_pauses
  @last_round = now
  @open_pauses = 0

  var to_come = 0s
  for job in @jobs {
    for (length, held_back) in job.past_pauses {
      if job.waiting.has(held_back.task) { to_come += length }
    }

    if job.paused is some((since, held_back)) and job.waiting.has(held_back.task) {
      to_come += now - since
      @open_pauses += 1
    }
  }

  expect reported + to_come == @time_paused
}

// Rule 5, which makes no use of how a job's wait is counted. Each round keeps to the longest of the
// delays that the job has then, and asks for the next in time, so no longer one is ever exceeded.
fn Referee.judge_idleness(edit self, now: MonotonicTime, next_round: MonotonicTime?) {
  for i in 0..@jobs.size {
    usable = @options(@jobs[i]).map(option => option.worker)
    longest = @classes[@jobs[i].class].max() else panic("there's a level")
    edit job = @jobs[i]
    job.idle_since = Map.of(usable, worker => (worker, job.idle_since.get(worker) else now))
    expect job.idle_since.all((_, since) => now - since < longest)
    expect job.idle_since.all((_, since) => next_round is some(time) and time - since <= longest)
  }
}
