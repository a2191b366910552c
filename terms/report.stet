// The terms of the claims about reports.
//
// Counting a task is stated in one way, by line, in `has_gained_task`. What that does to the totals
// follows from it, by `totals_follow_lines`.

part of report

// Where a report may count a task. A row is known by its `passed_up` and its `distance`.
type Line = row(Size?, Size) | canceled | without_preference

spec fn line_of(row: Row) -> Line { :row(row.passed_up, row.distance) }

spec fn line_for(started: Assignment) -> Line {
  if started.has_preference {
    :row(started.pause?.passed_up, started.distance)
  } else {
    :without_preference
  }
}

spec fn Report.find_row(self, passed_up: Size?, distance: Size) -> Int? {
  @rows.find_where(row => row.passed_up == passed_up and row.distance == distance)
}

spec fn Report.tasks_on(self, line: Line) -> Int {
  match line {
    :row(passed_up, distance) => if @find_row(passed_up, distance) is some(i) {
      @rows[i].tasks
    } else {
      0
    }
    :canceled => @canceled.tasks
    :without_preference => @without_preference
  }
}

spec fn Report.waited_on(self, line: Line) -> Duration {
  claim result >= 0s

  match line {
    :row(passed_up, distance) => if @find_row(passed_up, distance) is some(i) {
      @rows[i].waited
    } else {
      0s
    }
    :canceled => @canceled.waited
    :without_preference => 0s
  }
}

// The time that an assignment adds to its line.
spec fn time_for(started: Assignment) -> Duration {
  if started.has_preference { started.pause?.length else 0s } else { 0s }
}

// Whether one line has gained a task and its time, and no other line has changed or moved.
spec fn Report.has_gained_task(self, on: Line, waited: Duration, earlier: Report) -> Bool {
  @keeps_row_order(on, earlier) and every line: Line {
    if line == on {
      @tasks_on(line) == earlier.tasks_on(line) + 1
        and @waited_on(line) == earlier.waited_on(line) + waited
    } else {
      @tasks_on(line) == earlier.tasks_on(line) and @waited_on(line) == earlier.waited_on(line)
    }
  }
}

// Whether the rows are for the same lines as earlier, except that one may have been added for `on`.
spec fn Report.keeps_row_order(self, on: Line, earlier: Report) -> Bool {
  earlier.rows.size <= @rows.size <= earlier.rows.size + 1 and every i, row in @rows {
    line_of(row) == if i < earlier.rows.size { line_of(earlier.rows[i]) } else { on }
  }
}

spec fn count_at(rows: [Row], distance: Int) -> Int {
  rows.sum(row => if row.distance == distance { row.tasks } else { 0 })
}

spec fn distance_in(rows: [Row]) -> Int { rows.sum(row => row.tasks * row.distance) }

spec fn gain_in(rows: [Row]) -> Int {
  rows.sum(row => row.tasks * ((row.passed_up else row.distance) - row.distance))
}

spec fn distance_of(started: Assignment) -> Int {
  if started.has_preference { started.distance } else { 0 }
}

// Whether the totals have grown by just these assignments, and this many canceled tasks.
pub spec fn has_counted(
  report: Report,
  assignments: [Assignment],
  canceled: Int,
  earlier: Report,
) -> Bool {
  report.canceled.tasks == earlier.canceled.tasks + canceled
    and report.without_preference
      == earlier.without_preference + assignments.count(each => not each.has_preference)
    and distance_in(report.rows)
      == distance_in(earlier.rows) + assignments.sum(each => distance_of(each))
    and every distance: Int {
      count_at(report.rows, distance)
        == count_at(earlier.rows, distance)
          + assignments.count(each => each.has_preference and each.distance == distance)
    }
}

// A Duration stops at about 36,000 years.
const most_micros = 1 << 60

// Whether each line of the whole report has just the tasks and the time of that line in the others,
// and its total distance is the sum of theirs.
pub spec fn adds_up(whole: Report, by_class: Map<Text, Report>) -> Bool {
  opaque
  distance_in(whole.rows) == by_class.values().sum(part => distance_in(part.rows))
    and every line: Line {
      whole.tasks_on(line) == by_class.values().sum(part => part.tasks_on(line))
        and whole.waited_on(line).micros()
          == min(by_class.values().sum(part => part.waited_on(line).micros()), most_micros)
    }
}

// Whether each class's report has gained just the assignments that name it, each on its own line.
pub spec fn each_has_counted(
  by_class: Map<Text, Report>,
  assignments: [Assignment],
  earlier: Map<Text, Report>,
) -> Bool {
  every class: Text {
    by_class.has(class) == earlier.has(class)
      and if by_class.get(class) is some(report) {
        every line: Line {
          line == :canceled
            or report.tasks_on(line)
              == earlier[class].tasks_on(line)
                + assignments.count(each => each.counted_in == class and line_for(each) == line)
        }
      }
  }
}

spec data Reports { whole: Report, by_class: Map<Text, Report> }

spec fn tasks_outside(class: Str, by_class: Map<Text, Report>, line: Line) -> Int {
  own = by_class.get(class) else return 0
  by_class.values().sum(part => part.tasks_on(line)) - own.tasks_on(line)
}

spec fn micros_outside(class: Str, by_class: Map<Text, Report>, line: Line) -> Int {
  own = by_class.get(class) else return 0
  by_class.values().sum(part => part.waited_on(line).micros()) - own.waited_on(line).micros()
}

spec fn distance_outside(class: Str, by_class: Map<Text, Report>) -> Int {
  own = by_class.get(class) else return 0
  by_class.values().sum(part => distance_in(part.rows)) - distance_in(own.rows)
}
