// The terms of the claims about the classes' reports.

part of report

// Where a report may count a task. A row is known by its `passed_up` and its `distance`.
type Line = row(Size?, Size) | canceled | without_preference

spec fn line_for(started: Assignment) -> Line {
  if started.has_preference {
    :row(started.pause?.passed_up, started.distance)
  } else {
    :without_preference
  }
}

spec fn Report.find_row(self, passed_up: Size?, distance: Size) -> Int? {
  @rows.find_where(row => row.passed_up == passed_up and row.distance == distance)
}

spec fn Report.tasks_on(self, line: Line) -> Int {
  match line {
    :row(passed_up, distance) => if @find_row(passed_up, distance) is some(i) {
      @rows[i].tasks
    } else {
      0
    }
    :canceled => @canceled.tasks
    :without_preference => @without_preference
  }
}

spec fn Report.waited_on(self, line: Line) -> Duration {
  claim result >= 0s

  match line {
    :row(passed_up, distance) => if @find_row(passed_up, distance) is some(i) {
      @rows[i].waited
    } else {
      0s
    }
    :canceled => @canceled.waited
    :without_preference => 0s
  }
}

// The time that an assignment adds to its line.
spec fn time_for(started: Assignment) -> Duration {
  if started.has_preference { started.pause?.length else 0s } else { 0s }
}

// Whether one line has gained a task and its time, and no other line has changed.
spec fn Report.has_one_more(self, on: Line, waited: Duration, earlier: Report) -> Bool {
  every line: Line {
    if line == on {
      @tasks_on(line) == earlier.tasks_on(line) + 1
        and @waited_on(line) == earlier.waited_on(line) + waited
    } else {
      @tasks_on(line) == earlier.tasks_on(line) and @waited_on(line) == earlier.waited_on(line)
    }
  }
}

// A Duration stops at about 36,000 years.
const most_micros = 1 << 60

// Whether each line of the whole report has just the tasks and the time of that line in the others.
pub spec fn adds_up(whole: Report, by_class: Map<Text, Report>) -> Bool {
  opaque
  every line: Line {
    whole.tasks_on(line) == by_class.values().sum(part => part.tasks_on(line))
      and whole.waited_on(line).micros()
        == min(by_class.values().sum(part => part.waited_on(line).micros()), most_micros)
  }
}

pub spec fn distances_add_up(whole: Report, by_class: Map<Text, Report>) -> Bool {
  opaque
  distance_in(whole.rows) == by_class.values().sum(part => distance_in(part.rows))
}

// Whether each class's report has gained just the assignments that name it, each on its own line.
pub spec fn each_has_counted(
  by_class: Map<Text, Report>,
  assignments: [Assignment],
  earlier: Map<Text, Report>,
) -> Bool {
  every class: Text {
    by_class.has(class) == earlier.has(class)
      and if by_class.get(class) is some(report) {
        every line: Line {
          line == :canceled
            or report.tasks_on(line)
              == earlier[class].tasks_on(line)
                + assignments.count(each => each.counted_in == class and line_for(each) == line)
        }
      }
  }
}
