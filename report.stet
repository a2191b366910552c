// Adds up how much waiting bought how much closeness.

part terms/report, proofs/report

import unicode
import ./assignment { Assignment }
import ./classes { Classes }
import ./job { CanceledPauses }

// The tasks that ran at one distance, after they were held back from a worker at another.
pub data Row {
  // None for tasks that have no pause of their own.
  passed_up: Size?,
  distance: Size,
  tasks: Size,
  // The total length of their pauses.
  waited: Duration,
}

// The tasks that were canceled with a pause that hadn't been counted, and the total length of those
// pauses. They bought nothing, and the tasks are at no distance.
pub data Canceled { tasks: Size, waited: Duration }

pub type Report {
  // The name of each distance.
  names: List<Text>,
  pub readonly rows: List<Row> = [],
  pub readonly canceled: Canceled = Canceled { tasks: 0, waited: 0s },
  // These tasks are in no row, since they'd make any schedule look close.
  pub readonly without_preference: Size = 0,
}
  claim @canceled.waited >= 0s and every row in @rows { row.waited >= 0s }
  claim every i, a in @rows {
    every b in @rows[..i] { a.passed_up != b.passed_up or a.distance != b.distance }
  }

spec fn Row.is_for(self, started: Assignment) -> Bool {
  @passed_up == started.pause?.passed_up and @distance == started.distance
}

// Whether this is an earlier row with one more task in it, or a new row with just that task.
spec fn Row.has_added(self, started: Assignment, earlier: Row?) -> Bool {
  length = started.pause?.length else 0s
  before = earlier else return @tasks == 1 and @waited == length
  before.is_for(started) and @tasks == before.tasks + 1 and @waited == before.waited + length
}

pub fn empty(level_names: [Text]) -> Report {
  var names: List<Text> = ["preferred"]
  names.extend(level_names)
  Report { names }
}

// Counts each assignment in the whole report, and in one class's.
pub fn record_all(edit whole: Report, edit by_class: Map<Text, Report>, assignments: [Assignment]) {
  proved require adds_up(whole, by_class) and distances_add_up(whole, by_class)
  claim adds_up(whole, by_class) and distances_add_up(whole, by_class)
  claim has_counted(whole, assignments, old whole) and whole.canceled == (old whole).canceled
  claim has_added_distances(whole, assignments, old whole)
  claim each_has_counted(by_class, assignments, old by_class)

  for i, started in assignments {
    invariant adds_up(whole, by_class) and distances_add_up(whole, by_class)
    invariant has_counted(whole, assignments[..i], old whole)
    invariant has_added_distances(whole, assignments[..i], old whole)
    invariant each_has_counted(by_class, assignments[..i], old by_class)

    spec before = Reports { whole, by_class }
    record(edit whole, started)
    record(edit by_class[started.counted_in], started)
    proof still_adds_up(
      before,
      whole,
      by_class,
      started.counted_in,
      line_for(started),
      time_for(started),
    )
  }
}

// Whether this is an earlier report, with each of these assignments counted once.
pub spec fn has_counted(report: Report, assignments: [Assignment], earlier: Report) -> Bool {
  report.without_preference
      == earlier.without_preference + assignments.count(each => not each.has_preference)
    and every distance: Int {
      count_at(report.rows, distance)
        == count_at(earlier.rows, distance)
          + assignments.count(each => each.has_preference and each.distance == distance)
    }
}

// Whether the total distance has grown by just these assignments' distances.
pub spec fn has_added_distances(
  report: Report,
  assignments: [Assignment],
  earlier: Report,
) -> Bool {
  distance_in(report.rows) == distance_in(earlier.rows) + assignments.sum(each => distance_of(each))
}

spec fn distance_in(rows: [Row]) -> Int { rows.sum(row => row.tasks * row.distance) }

spec fn distance_of(started: Assignment) -> Int {
  if started.has_preference { started.distance } else { 0 }
}

spec fn count_at(rows: [Row], distance: Int) -> Int {
  rows.sum(row => if row.distance == distance { row.tasks } else { 0 })
}

fn record(edit report: Report, started: Assignment) {
  // Durations are clamped, so with a negative one the reports might not add up.
  require (started.pause?.length else 0s) >= 0s
  claim every distance: Int {
    count_at(report.rows, distance)
      == count_at((old report).rows, distance)
        + if started.has_preference and started.distance == distance { 1 } else { 0 }
  }

  claim distance_in(report.rows) == distance_in((old report).rows) + distance_of(started)
  claim report.levels_gained()
    == (old report).levels_gained()
      + if started.has_preference and started.pause is some(pause) {
        pause.passed_up - started.distance
      } else {
        0
      }

  claim report.without_preference
    == (old report).without_preference + if started.has_preference { 0 } else { 1 }

  // The task and its pause go in its own row, and no other row changes.
  claim if started.has_preference {
    any row in report.rows { row.is_for(started) }
  }

  claim (old report).rows.size <= report.rows.size <= (old report).rows.size + 1
  claim every i, row in report.rows {
    if started.has_preference and row.is_for(started) {
      row.has_added(started, (old report).rows.get(i))
    } else {
      (old report).rows.get(i) == row
    }
  }

  // The same by line, which is how reports are added up.
  claim report.has_one_more(line_for(started), time_for(started), old report)

  if not started.has_preference {
    report.without_preference += 1
    return
  }

  passed_up = started.pause?.passed_up
  distance = started.distance
  waited = started.pause?.length else 0s
  match report.rows.find_where(row => row.passed_up == passed_up and row.distance == distance) {
    some(i) => {
      report.rows[i].tasks += 1
      report.rows[i].waited += waited
    }
    none => report.rows.push(Row { passed_up, distance, tasks: 1, waited })
  }
}

// Counts each canceled task in the whole report, and in one class's. A pause that's still open ends
// now.
pub fn record_all_canceled(
  edit whole: Report,
  edit by_class: Map<Text, Report>,
  tasks: [CanceledPauses],
  classes: Classes,
  now: MonotonicTime,
) {
  proved require adds_up(whole, by_class) and distances_add_up(whole, by_class)
  claim adds_up(whole, by_class) and distances_add_up(whole, by_class)
  claim whole.canceled.tasks == (old whole).canceled.tasks + tasks.size
  claim each_has_counted(by_class, [], old by_class)

  for i, pauses in tasks {
    invariant adds_up(whole, by_class) and distances_add_up(whole, by_class)
    invariant whole.canceled.tasks == (old whole).canceled.tasks + i
    invariant each_has_counted(by_class, [], old by_class)

    waited = pauses.length + (now - (pauses.open_since else now))
    class = classes.name(pauses.counted_in)
    spec before = Reports { whole, by_class }
    record_canceled(edit whole, waited)
    record_canceled(edit by_class[class], waited)
    proof still_adds_up(before, whole, by_class, class, :canceled, waited)
  }
}

fn record_canceled(edit report: Report, waited: Duration) {
  require waited >= 0s
  claim report.has_one_more(:canceled, waited, old report)

  report.canceled.tasks += 1
  report.canceled.waited += waited
}

// Counts the tasks with a preference that ran at this distance.
pub fn Report.tasks_at(self, distance: Int) -> Int {
  claim result == count_at(@rows, distance)

  @rows.sum(row => if row.distance == distance { row.tasks } else { 0 })
}

// The sum of the distances of the assignments that the report counts. Unlike the levels gained, it
// can be compared between runs of the same jobs.
pub fn Report.total_distance(self) -> Int {
  claim result == distance_in(@rows)

  @rows.sum(row => row.tasks * row.distance)
}

// What the jobs paid: the length of all the pauses, including those of canceled tasks.
pub fn Report.waited(self) -> Duration {
  var total = @canceled.waited
  for row in @rows { total += row.waited }
  total
}

// What they got: how many levels closer their tasks ran than the workers that they passed up, in
// all. A job that ended up farther away counts against it.
pub fn Report.levels_gained(self) -> Int { @rows.sum(row => row.tasks * row.levels_gained()) }

// How many levels each of the row's tasks gained.
pub fn Row.levels_gained(self) -> Int { (@passed_up else @distance) - @distance }

pub Report is Shown {
  fn text(self) -> Text {
    var lines: List<List<Text>> = [["passed up", "ran at", "tasks", "waited", "levels gained"]]
    for row in @rows.sorted_by(row => (row.passed_up else 0, row.distance)) {
      lines.push([
        if row.passed_up is some(distance) { @names[distance] } else { "nothing" },
        @names[row.distance],
        "{row.tasks}",
        "{row.waited}",
        "{row.tasks * row.levels_gained()}",
      ])
    }

    if @canceled.tasks > 0 {
      lines.push(["canceled", "", "{@canceled.tasks}", "{@canceled.waited}", "0"])
    }

    tasks = @rows.sum(row => row.tasks) + @canceled.tasks
    lines.push(["total", "", "{tasks}", "{@waited()}", "{@levels_gained()}"])
    if @without_preference > 0 { lines.push(["no preference", "", "{@without_preference}"]) }
    unicode.format_table(lines, [:left, :left, :right, :right, :right])
      + "total distance: {@total_distance()}\n"
  }
}
