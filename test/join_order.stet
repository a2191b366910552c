// Checks that a run takes about as long whichever order the workers joined in. An argument gives
// the number of jobs, and slow/join_order.sh passes one that takes too long for the gate.

import nearby { Scheduler, Task }
import random
import ./load { machine }
import ./timing

const machine_count = 2000
const tasks_each = 1000
const allowed_ratio = 3

type Order = in_order | shuffled | by_turns

fn machines(order: Order) -> List<Int> {
  var numbers = List.filled_by(machine_count, n => n), rng = random.new(1)
  match order {
    :in_order => {}
    :shuffled => rng.shuffle(edit numbers)
    :by_turns => numbers.sort_by(n => n % 1000)
  }

  numbers
}

// All of the data is in the first site, so the second is idle for much of the run.
fn set_up(order: Order, job_count: Int, only_in: List<Text>?) -> Scheduler {
  var scheduler = load.new_scheduler()
  for n in machines(order) { scheduler.add_worker("w{n}", machine(n)) }
  tasks = List.filled_by(tasks_each, i => Task { prefers: [machine(i)], only_in })
  for n in 0..job_count { scheduler.submit("job {n}", tasks) }
  scheduler
}

fn is_fast(job_count: Int, only_in: List<Text>?) -> Bool {
  usual = load.run(set_up(:in_order, job_count, only_in)) else panic("the run took an hour")
  if usual.finished.size != job_count * tasks_each { panic("every task should have run once") }

  for order in [Order.shuffled, Order.by_turns] {
    run = load.run(set_up(order, job_count, only_in), limit: usual.time * allowed_ratio) else {
      Console.print("{order.name}: too slow, against {usual.time} in order")
      return false
    }

    if run.finished.size != usual.finished.size { panic("every task should have run once") }
    Console.print("{order.name}: {run.time}, against {usual.time} in order")
  }

  true
}

fn main() -> u8 {
  job_count = if Env.args() is [count] { count.to_int() else panic("give a number") } else { 20 }
  requirements: List<List<Text>?> = [some(["site0"]), none]
  timing.check_each(requirements, only_in => is_fast(job_count, only_in))
}
