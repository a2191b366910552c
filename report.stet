// Adds up how much waiting bought how much closeness.

part terms/report, proofs/report

import unicode
import ./assignment { Assignment }
import ./classes { Classes }
import ./job { CanceledPauses }

// The tasks that ran at one distance, after they were held back from a worker at another.
pub data Row {
  // None for tasks that have no pause of their own.
  passed_up: Size?,
  distance: Size,
  tasks: Size,
  // The total length of their pauses.
  waited: Duration,
}

// The tasks that were canceled with a pause that hadn't been counted, and the total length of those
// pauses. They bought nothing, and the tasks are at no distance.
pub data Canceled { tasks: Size, waited: Duration }

pub type Report {
  // A copy of the classes' list, since a report prints itself. Sharing it in a Frozen would stop
  // callers from keeping a scheduler in a constant.
  level_names: List<Text>,
  pub readonly rows: List<Row> = [],
  pub readonly canceled: Canceled = Canceled { tasks: 0, waited: 0s },
  // These tasks are in no row, since they'd make any schedule look close.
  pub readonly without_preference: Size = 0,
}
  claim @canceled.waited >= 0s and every row in @rows { row.waited >= 0s }
  claim every i, a in @rows {
    every b in @rows[..i] { a.passed_up != b.passed_up or a.distance != b.distance }
  }

pub fn empty(level_names: [Text]) -> Report { Report { level_names } }

// Counts each assignment and each canceled task in the whole report, and in one class's. A canceled
// task's pause that's still open ends now.
//
// Nothing else counts a task. The reports aren't one value because callers read the whole one as a
// field of the scheduler.
pub fn record_round(
  edit whole: Report,
  edit by_class: Map<Text, Report>,
  assignments: [Assignment],
  canceled: [CanceledPauses],
  classes: Classes,
  now: MonotonicTime,
) {
  proved require adds_up(whole, by_class)
  claim adds_up(whole, by_class)
  claim has_counted(whole, assignments, canceled.size, old whole)
  claim each_has_counted(by_class, assignments, old by_class)

  for i, started in assignments {
    invariant adds_up(whole, by_class)
    invariant has_counted(whole, assignments[..i], 0, old whole)
    invariant each_has_counted(by_class, assignments[..i], old by_class)

    class = started.counted_in
    spec before = Reports { whole, by_class }
    record(edit whole, started)
    record(edit by_class[class], started)
    proof still_adds_up(before, whole, by_class, class, line_for(started), time_for(started))
    proof totals_follow_lines(whole, line_for(started), time_for(started), before.whole)
  }

  for i, pauses in canceled {
    invariant adds_up(whole, by_class)
    invariant has_counted(whole, assignments, i, old whole)
    invariant each_has_counted(by_class, assignments, old by_class)

    waited = pauses.length + (now - (pauses.open_since else now))
    class = classes.name(pauses.counted_in)
    spec before = Reports { whole, by_class }
    record_canceled(edit whole, waited)
    record_canceled(edit by_class[class], waited)
    proof still_adds_up(before, whole, by_class, class, :canceled, waited)
  }
}

fn record(edit report: Report, started: Assignment) {
  // Durations are clamped, so with a negative one the reports might not add up.
  require (started.pause?.length else 0s) >= 0s
  claim report.has_gained_task(line_for(started), time_for(started), old report)

  if not started.has_preference {
    report.without_preference += 1
    return
  }

  passed_up = started.pause?.passed_up
  distance = started.distance
  waited = started.pause?.length else 0s
  match report.rows.find_where(row => row.passed_up == passed_up and row.distance == distance) {
    some(i) => {
      report.rows[i].tasks += 1
      report.rows[i].waited += waited
    }
    none => report.rows.push(Row { passed_up, distance, tasks: 1, waited })
  }
}

fn record_canceled(edit report: Report, waited: Duration) {
  require waited >= 0s
  claim report.has_gained_task(:canceled, waited, old report)

  report.canceled.tasks += 1
  report.canceled.waited += waited
}

// Counts the tasks with a preference that ran at this distance.
pub fn Report.tasks_at(self, distance: Int) -> Int {
  claim result == count_at(@rows, distance)

  @rows.sum(row => if row.distance == distance { row.tasks } else { 0 })
}

// The sum of the distances of the assignments that the report counts. Unlike the levels gained, it
// can be compared between runs of the same jobs.
pub fn Report.total_distance(self) -> Int {
  claim result == distance_in(@rows)

  @rows.sum(row => row.tasks * row.distance)
}

// What the jobs paid: the length of all the pauses, including those of canceled tasks.
pub fn Report.waited(self) -> Duration {
  var total = @canceled.waited
  for row in @rows { total += row.waited }
  total
}

// What they got: how many levels closer their tasks ran than the workers that they passed up, in
// all. A job that ended up farther away counts against it.
pub fn Report.levels_gained(self) -> Int {
  claim result == gain_in(@rows)

  @rows.sum(row => row.tasks * row.levels_gained())
}

// How many levels each of the row's tasks gained.
pub fn Row.levels_gained(self) -> Int { (@passed_up else @distance) - @distance }

fn Report.name_of(self, distance: Size) -> Str {
  if distance == 0 { "preferred" } else { @level_names[distance - 1] }
}

pub Report is Shown {
  fn text(self) -> Text {
    var lines: List<List<Text>> = [["passed up", "ran at", "tasks", "waited", "levels gained"]]
    for row in @rows.sorted_by(row => (row.passed_up else 0, row.distance)) {
      lines.push([
        if row.passed_up is some(distance) { @name_of(distance) } else { "nothing" },
        @name_of(row.distance),
        "{row.tasks}",
        "{row.waited}",
        "{row.tasks * row.levels_gained()}",
      ])
    }

    if @canceled.tasks > 0 {
      lines.push(["canceled", "", "{@canceled.tasks}", "{@canceled.waited}", "0"])
    }

    tasks = @rows.sum(row => row.tasks) + @canceled.tasks
    lines.push(["total", "", "{tasks}", "{@waited()}", "{@levels_gained()}"])
    if @without_preference > 0 { lines.push(["no preference", "", "{@without_preference}"]) }
    unicode.format_table(lines, [:left, :left, :right, :right, :right])
      + "total distance: {@total_distance()}\n"
  }
}
