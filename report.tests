test "the table has its rows in order, and counts every task in a row" {
  report = Report {
    level_names: ["rack", "anywhere"],
    rows: [
      Row { passed_up: 2, distance: 1, tasks: 4, waited: 7s },
      Row { passed_up: 2, distance: 0, tasks: 3, waited: 5s },
    ],
  }

  expect "{report}".lines()[1..] == [
    "anywhere   preferred      3      5s              6",
    "anywhere   rack           4      7s              4",
    "total                     7     12s             10",
    "total distance: 4",
  ]
}
