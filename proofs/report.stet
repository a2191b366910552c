// What counting a task on one line does to a report's totals, and why the reports still add up.

part of report

proof fn totals_follow_lines(report: Report, on: Line, waited: Duration, earlier: Report) {
  require report.has_gained_task(on, waited, earlier)
  claim if on is :row(passed_up, distance) {
    distance_in(report.rows) == distance_in(earlier.rows) + distance
      and gain_in(report.rows) == gain_in(earlier.rows) + (passed_up else distance) - distance
      and every other: Int {
        count_at(report.rows, other)
          == count_at(earlier.rows, other) + if other == distance { 1 } else { 0 }
      }
  } else {
    report.rows == earlier.rows
  }

  prove every i, row in earlier.rows {
    report.rows[i].tasks == row.tasks + (if line_of(row) == on { 1 } else { 0 })
      and (line_of(row) == on or report.rows[i] == row)
  } by {
    prove earlier.tasks_on(line_of(row)) == row.tasks
    prove report.tasks_on(line_of(row)) == report.rows[i].tasks
  }

  :row(passed_up, distance) = on else return
  match earlier.find_row(passed_up, distance) {
    some(i) => {
      prove report.rows == earlier.rows.with_item_at(i, report.rows[i])
    }
    none => {
      prove report.rows == earlier.rows + [Row { passed_up, distance, tasks: 1, waited }]
    }
  }
}

proof fn still_adds_up(
  before: Reports,
  whole: Report,
  by_class: Map<Text, Report>,
  class: Str,
  on: Line,
  waited: Duration,
) {
  require adds_up(before.whole, before.by_class), waited >= 0s
  require before.by_class.has(class), by_class.has(class)
  require whole.has_gained_task(on, waited, before.whole)
  require by_class[class].has_gained_task(on, waited, before.by_class[class])
  require distance_outside(class, by_class) == distance_outside(class, before.by_class)
  require every line: Line {
    tasks_outside(class, by_class, line) == tasks_outside(class, before.by_class, line)
      and micros_outside(class, by_class, line) == micros_outside(class, before.by_class, line)
  }

  claim adds_up(whole, by_class)

  totals_follow_lines(whole, on, waited, before.whole)

  // The class's total distance grows by just as much as the whole report's.
  totals_follow_lines(by_class[class], on, waited, before.by_class[class])

  // The whole report's time is clamped, so it matters that the other classes' isn't negative.
  prove every line: Line { micros_outside(class, before.by_class, line) >= 0 }
}
