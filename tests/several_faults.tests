// Which fault a refusal names when a call has several, and in what words.

import nearby { Problem, Scheduler, Task }
import ./helpers { ann_and_bo, near }

// Makes the call on a scheduler that has the job p, and returns the text of its refusal.
fn refusal(call: fn(edit Scheduler) fails Problem) -> Text {
  var scheduler = ann_and_bo()
  scheduler.submit("p", [near])
  call(edit scheduler) catch problem { return "{problem}" }
  panic("the call should be refused")
}

test "a class's name is checked before the number of its delays, and that before their values" {
  expect refusal(scheduler => scheduler.add_class("default", [-1s]))
    == `there's already a class named "default"`
  expect refusal(scheduler => scheduler.set_delays("odd", [-1s])) == `there's no class named "odd"`
  expect refusal(scheduler => scheduler.add_class("odd", [-1s]))
    == "a class needs one delay for each level, and not 1 in all"
}

test "a job is checked before its new class, and a worker before its machine" {
  expect refusal(scheduler => scheduler.move_job("nobody", "odd"))
    == `there's no unfinished job named "nobody"`
  expect refusal(scheduler => scheduler.add_worker("ann", "t"))
    == `there's already a worker named "ann"`
}

test "a new job's name is checked first, and then its weight, its class and its tasks" {
  tasks = [Task { prefers: ["t"] }]
  expect refusal(scheduler => scheduler.submit("p", tasks, 0, "odd"))
    == `there's already an unfinished job named "p"`
  expect refusal(scheduler => scheduler.submit("q", tasks, 0, "odd"))
    == "a job's weight has to be at least 1, and not 0"
  expect refusal(scheduler => scheduler.submit("q", tasks, 1, "odd"))
    == `there's no class named "odd"`
  expect refusal(scheduler => scheduler.submit("q", tasks, 1, "default"))
    == `the place "t" hasn't been added`
}
