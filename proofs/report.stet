// Why the reports still add up once a task is counted in the whole one and in one class's.

part of report

spec data Reports { whole: Report, by_class: Map<Text, Report> }

spec fn tasks_outside(class: Str, by_class: Map<Text, Report>, line: Line) -> Int {
  own = by_class.get(class) else return 0
  by_class.values().sum(part => part.tasks_on(line)) - own.tasks_on(line)
}

spec fn micros_outside(class: Str, by_class: Map<Text, Report>, line: Line) -> Int {
  own = by_class.get(class) else return 0
  by_class.values().sum(part => part.waited_on(line).micros()) - own.waited_on(line).micros()
}

proof fn still_adds_up(
  before: Reports,
  whole: Report,
  by_class: Map<Text, Report>,
  class: Str,
  on: Line,
  waited: Duration,
) {
  require adds_up(before.whole, before.by_class), waited >= 0s
  require before.by_class.has(class), by_class.has(class)
  require whole.has_one_more(on, waited, before.whole)
  require by_class[class].has_one_more(on, waited, before.by_class[class])
  require every line: Line {
    tasks_outside(class, by_class, line) == tasks_outside(class, before.by_class, line)
      and micros_outside(class, by_class, line) == micros_outside(class, before.by_class, line)
  }

  claim adds_up(whole, by_class)

  // The whole report's time is clamped, so it matters that the other classes' isn't negative.
  prove every line: Line { micros_outside(class, before.by_class, line) >= 0 }
}
