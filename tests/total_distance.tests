// The total distance, by which runs with different delays are compared.

import nearby { Report, Task }
import ./helpers { ann_and_bo, at, near, start_on_bo }

fn expect_total(report: Report, distance: Int) {
  expect report.total_distance() == distance
  expect "{report}".lines().last() == "total distance: {distance}"
}

test "the printed report always ends with the total distance" {
  var scheduler = ann_and_bo()
  expect_total(scheduler.report, 0)

  scheduler.submit("p", [near, near])
  _ = scheduler.assign(at(0s))
  _ = start_on_bo(edit scheduler, 30s)
  expect "{scheduler.report}".lines() == [
    "passed up  ran at     tasks  waited  levels gained",
    "nothing    preferred      1      0s              0",
    "anywhere   anywhere       1     30s              0",
    "total                     2     30s              0",
    "total distance: 2",
  ]
}

test "each attempt adds its distance to the class that counts it, and a canceled task adds none" {
  var scheduler = ann_and_bo()
  scheduler.add_class("query", [0s, 0s])
  scheduler.submit("p", [near, near])
  _ = scheduler.assign(at(0s))
  scheduler.move_job("p", "query")
  scheduler.retry(start_on_bo(edit scheduler, 5s))
  scheduler.finish(start_on_bo(edit scheduler, 6s))

  scheduler.submit("q", [near])
  expect scheduler.assign(at(7s)).assignments == []
  _ = scheduler.cancel("q")
  scheduler.submit("z", [Task {}])
  _ = start_on_bo(edit scheduler, 8s)

  expect_total(scheduler.report, 4)
  for class in ["default", "query"] {
    expect_total(scheduler.class_report(class) else panic("the class exists"), 2)
  }

  expect "{scheduler.report}".lines().last_items(2)
    == ["no preference                 1", "total distance: 4"]
}
