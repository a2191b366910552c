# nearby
A delay scheduler, as a Stet package. Tasks run faster on a worker that has their data, so a job may briefly pass up distant workers in hope of a near one, and settles for farther ones by stages. Each free worker is offered to the most underserved job first.

The scheduler only decides. It never reads the clock, sleeps or runs a task, so the same code drives a real cluster or a simulation.

Add it to a project with `stet add PATH_TO_THIS_FOLDER team/nearby`.

```stet
import team/nearby { Level, Scheduler, Task }

fn main() {
  // What a task settles for, and how long its job has to have waited in all.
  var scheduler = Scheduler.new([
    Level { name: "rack", delay: 3s },
    Level { name: "site", delay: 8s },
    Level { name: "anywhere", delay: 20s },
  ])

  // With three levels, a machine's path has three parts.
  scheduler.add_worker("ann", "east/rack1/m1")
  scheduler.add_worker("bo", "east/rack1/m2")
  scheduler.add_worker("cy", "west/rack1/m1")
  scheduler.submit("scan", [
    Task { prefers: ["east/rack1/m1"] },
    Task { prefers: ["east/rack1/m1"], only_in: ["east"] },
  ])

  var now = Clock.monotonic()
  loop {
    round = scheduler.assign(now)
    for each in round.assignments {
      // A real program would start the task here, and call `scheduler.finish(each)` when it's over.
      Console.print("task {each.task} on {each.worker}: distance {each.distance} after {each.job_waited}")
    }

    // It would sleep until this time, or until a task, a job or a worker comes or goes.
    now = round.call_again_at else break
  }

  Console.print("{scheduler.report}")
}
```
```
task 0 on ann: distance 0 after 0s
task 1 on bo: distance 1 after 3s
passed up  ran at     tasks  waited  levels gained
nothing    preferred      1      0s              0
rack       rack           1      3s              0
total                     2      3s              0
```

## Calls
| Call | What it does |
|-|-|
| `add_worker(name, machine)` | Adds a worker, which runs one task at a time. A machine may have several. |
| `add_place(path)` | Adds a place that has no worker yet, so that tasks can name it. |
| `remove_worker(name)` | Removes a worker. Its task waits again, and that assignment is returned. |
| `submit(name, tasks, weight = 1)` | Adds a job. Twice the weight is entitled to twice the workers. |
| `assign(now)` | Returns the tasks to start, and when to call again. Also call it after any change. |
| `finish(assignment)`, `retry(assignment)` | Frees the worker. `retry` has the task wait again. |
| `cancel(name)` | Drops a job's waiting tasks, and returns the running ones for you to stop and `finish`. |
| `status(name)` | Counts a job's tasks, including those whose requirement no worker meets. |
| `report` | How much waiting bought how much closeness. Print it, or read its `rows` and totals. |

A call that's refused fails with a `Problem`, and changes nothing.

**Distance** is 0 inside a place that the task prefers, which may be a machine, a rack or a site. Otherwise it's the first level at which the worker shares a place with one of them: above, 1 is the same rack, 2 the same site and 3 anywhere. `only_in` is a hard requirement.

**The report** measures pauses. One runs from a job's passing up a worker until it next starts a task, and its gain is how many levels closer that task ran than the worker that was passed up. That leaves out what a job's other tasks gained, so to choose delays, compare whole runs, as demo/main.stet does. It simulates a busy cluster of 120 workers (`stet run demo/main.stet`):
```
rack delay  preferred  rack  site  anywhere  wait per task  time per job
        0s        13%   30%   43%       14%          0.00s         56.4s
        1s        55%   33%   11%        1%          0.23s         16.4s
        3s        80%   16%    4%        0%          0.42s         14.8s
       10s        94%    4%    2%        0%          0.78s         15.1s
       30s        96%    3%    1%        0%          1.32s         17.7s
      120s        98%    2%    0%        0%          2.69s         25.3s
```

## Speed
Tasks are indexed by place, so a round's time grows with the number of jobs, and hardly with their size. With 40,000 workers and a round after every task, bench/main.stet took about 15 µs a task for one job of 500,000 tasks, 40 µs for 100 jobs, and 100 to 200 µs for 1,000 or 2,000. A task with three preferred machines takes about 1 KB. Places are never forgotten.

## What's proved, and what's tested
Proved:
- A task that's accepted is turned into a list of zones, which cover just the machines that its requirement allows, at their true distances. Each assignment is to a worker in one of its task's zones, and has that zone's distance. Reading paths into the tree of places, and storing the right zones for each task and the right machine for each worker, are only tested.
- An assignment that says a closer worker exists is made only once its job's wait has reached that level's delay. Knowing whether one exists, and timing the wait, are only tested.
- A round assigns only waiting tasks to free workers, and none of either twice. Keeping track of them between rounds is only tested.
- The order of jobs is consistent, and no weight puts a job that has a worker ahead of one that has none. That a round follows this order is only tested.
- Adding an assignment to the report changes the counts at each distance, and the levels gained, by just its own. The total of the time waited is only tested.

Only tested: that a job uses its closest task, that no worker is left idle beyond the longest delay, that no task is lost, that `call_again_at` is exact, and that no call panics. tests/ plays random histories of joins, losses, retries and cancellations in front of a slow referee, which checks the seven rules in NOTES.md and shares no code with the scheduler.
