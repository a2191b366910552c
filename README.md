# nearby
A delay scheduler, as a Stet package. Tasks run faster on a worker that has their data, so a job may briefly pass up distant workers in hope of a near one, and settles for farther ones by stages. Each free worker is offered to the most underserved job first.

The scheduler only decides. It never reads the clock, sleeps or runs a task, so the same code drives a real cluster or a simulation.

Add it to a project with `stet add PATH_TO_THIS_FOLDER team/nearby`.

```stet
import team/nearby { Level, Scheduler, Task }

fn main() {
  // What a task settles for, and how long its job has to have waited in all.
  var scheduler = Scheduler.new([
    Level { name: "rack", delay: 3s },
    Level { name: "site", delay: 8s },
    Level { name: "anywhere", delay: 20s },
  ])

  // With three levels, a machine's path has three parts.
  scheduler.add_worker("ann", "east/rack1/m1")
  scheduler.add_worker("bo", "east/rack1/m2")
  scheduler.add_worker("cy", "west/rack1/m1")
  scheduler.submit("scan", [
    Task { prefers: ["east/rack1/m1"] },
    Task { prefers: ["east/rack1/m1"], only_in: ["east"] },
  ])

  var now = Clock.monotonic()
  loop {
    round = scheduler.assign(now)
    for each in round.assignments {
      // A real program would start the task here, and call `scheduler.finish(each)` when it's over.
      Console.print("task {each.task} on {each.worker}: distance {each.distance} after {each.job_waited}")
    }

    // It would sleep until this time, or until a task, a job or a worker comes, goes or moves.
    now = round.call_again_at else break
  }

  Console.print("{scheduler.report}")
}
```
```
task 0 on ann: distance 0 after 0s
task 1 on bo: distance 1 after 3s
passed up  ran at     tasks  waited  levels gained
nothing    preferred      1      0s              0
rack       rack           1      3s              0
total                     2      3s              0
total distance: 1
```

## Calls
| Call | What it does |
|-|-|
| `add_worker(name, machine)` | Adds a worker, which runs one task at a time. A machine may have several. |
| `add_place(path)` | Adds a place that has no worker yet, so that tasks can name it. |
| `remove_worker(name)` | Removes a worker. Its task waits again, and that assignment is returned. |
| `move_worker(name, machine)` | Moves a worker, free or busy, to another machine. Its task carries on. |
| `submit(name, tasks, weight = 1, class = "default")` | Adds a job. Twice the weight is entitled to twice the workers. |
| `assign(now)` | Returns the tasks to start, and when to call again. Also call it after any change. |
| `finish(assignment)`, `retry(assignment)` | Frees the worker. `retry` has the task wait again. |
| `cancel(name)` | Drops a job's waiting tasks, and returns the running ones for you to stop and `finish`. |
| `status(name)` | Counts a job's tasks, including those whose requirement no worker meets, and gives its class. |
| `report` | How much waiting bought how much closeness. Print it, or read its `rows`, `canceled` and totals. |
| `add_class(name, delays)` | Adds a class of jobs, with one delay for each level. |
| `set_delays(class, delays)` | Replaces a class's delays, for all of its jobs. |
| `move_job(name, class)` | Moves an unfinished job to another class. |
| `list_classes()` | Lists the classes and their delays, in the order that they were added. |
| `class_report(class)` | One class's part of `report`, or none for an unknown class. |

A call that's refused fails with a `Problem`, and changes nothing.

**Distance** is 0 inside a place that the task prefers, which may be a machine, a rack or a site. Otherwise it's the first level at which the worker shares a place with one of them: above, 1 is the same rack, 2 the same site and 3 anywhere. `only_in` is a hard requirement.

**The report** measures pauses. One runs from a job's passing up a worker until it next starts a task, and belongs to the task that the job would have started. Its gain is how many levels closer that task ran in the end than it could have then, and it's counted when that task starts. That leaves out what a job's other tasks gained or lost, so the levels gained can be negative when waiting helped.

**To choose delays,** run the same jobs with each, and compare the total distance and the time waited. `report.total_distance()` is the sum of the distances of the assignments that a report counts, including each attempt at a retried task, and it's the printed report's last line. `report.waited()` is the time waited. demo/main.stet compares such runs, on a simulated busy cluster of 120 workers (`stet run demo/main.stet`):
```
rack delay  preferred  rack  site  anywhere  total distance  wait per task  time per job
        0s        13%   30%   43%       14%            3543          0.00s         56.4s
        1s        55%   33%   11%        1%            1285          0.23s         16.4s
        3s        80%   16%    4%        0%             547          0.42s         14.8s
       10s        94%    4%    2%        0%             180          0.78s         15.1s
       30s        96%    3%    1%        0%             103          1.32s         17.7s
      120s        98%    2%    0%        0%              38          2.69s         25.3s
```

**A canceled task's pauses** bought nothing, and count toward the time waited. `report.canceled` has the number of `tasks` that were held back and then canceled before they could start, and how long they `waited`. They're in no row and at no distance. If there are any, they're printed as a line `canceled` just above `total`, which includes them. `cancel` isn't told the time, so they reach the report in the next round that isn't refused, and a pause that was open ends then. A late round makes that pause look longer, so call `assign` soon after you cancel, even if no job is left.

## Moving a worker
When a worker is migrated to another host without stopping, call `move_worker("ann", "east/rack2/m7")`, and then `assign`. The machine is added if it's new, and the old one stays a known place. Later rounds go by where the worker is then. Jobs keep their waits and pauses, and the reports stay as they are.

A free worker stays free, and a busy one carries on. Its assignment stays just as it was given, including its distance, so pass that same one to `finish` or `retry`. A move to the worker's own machine changes nothing.

A move is refused for the first of these that applies, and then adds no place:
1. `unknown_worker`: there's no such worker.
2. `not_a_machine` or `bad_path`: `add_worker` would refuse the path.
3. `breaks_requirement`: the worker is running a task whose `only_in` rules the machine out, even if its job has been canceled.

So call `move_worker` before you migrate, if you can. If a worker has to go where its task mustn't, or has already gone, stop the task and `retry` it, and then move the worker.

## Classes
A query with short tasks should hardly wait, while a scan with long ones should hold out. So each job is in a class, which has its own delays. The class "default" has the levels' delays to begin with. A class gives no priority, and relaxes no requirement.

```stet
import team/nearby { Level, Scheduler, Task }

fn main() {
  var scheduler =
    Scheduler.new([Level { name: "rack", delay: 20s }, Level { name: "anywhere", delay: 30s }])

  scheduler.add_class("query", [0s, 0s])
  scheduler.add_worker("ann", "rack1/m1")
  scheduler.add_worker("bo", "rack1/m2")
  scheduler.add_worker("cy", "rack1/m3")
  task = Task { prefers: ["rack1/m1"] }
  scheduler.submit("scan", [task, task])
  scheduler.submit("lookup", [task], class: "query")

  // The scan gets ann and holds out against the others. The lookup takes one of them at once.
  now = Clock.monotonic()
  var started = scheduler.assign(now).assignments

  // Five seconds later the scan is late, so hurry it.
  scheduler.move_job("scan", "query")
  started.extend(scheduler.assign(now + 5s).assignments)

  for each in started {
    Console.print("{each.job} on {each.worker} as {each.class}, counted in {each.counted_in}")
  }

  if scheduler.class_report("query") is some(report) { Console.print("{report}") }
}
```
```
scan on ann as default, counted in default
lookup on bo as query, counted in query
scan on cy as query, counted in default
passed up  ran at  tasks  waited  levels gained
nothing    rack        1      0s              0
total                  1      0s              0
total distance: 1
```

**`move_job` and `set_delays`** count from the next round, so call `assign` after them. The job keeps its wait, which is measured against the new delays, as well as its pauses, its turn in a tie and its running assignments.

**The classes' reports** add up to the whole one. A task that was held back is counted, with all of its pauses, in the class that its job was in when the first began, whether it starts or is canceled. So hurrying the scan above doesn't add its 5 s to the queries' report. Any other task is counted in the class that it starts in. An assignment's `class` is the one that it started in, and `counted_in` is the one whose report has it.

The demo also runs queries with 1 s tasks and scans with 20 s tasks together, on 60 workers:
```
rack delays  for queries  for scans  time per query  time per scan
     shared           0s         0s            2.1s          48.9s
     shared           1s         1s            2.7s          41.1s
     shared           5s         5s            4.4s          40.8s
     shared          20s        20s            6.1s          44.2s
   separate           0s        20s            1.5s          42.3s
```

## Speed
Tasks are indexed by place, so a round's time grows with the number of jobs, and usually hardly with their size. Workers that no waiting task may use add next to nothing. With 40,000 workers and a round after every task, bench/main.stet took about 15 µs a task for one job of 500,000 tasks, 50 µs for 100 jobs, and 150 to 250 µs for 1,000 or 2,000. A task with three preferred machines takes about 1.2 KB in a large job, 1.4 KB in a job of 50, and 2.3 KB as a job of its own. Places are never forgotten, and each takes about 250 bytes. Nor are classes, which take about 500 bytes each with three levels. Their number doesn't slow a round, and moving a job or replacing delays takes the same time however many tasks there are.

Moving a worker takes about as long as removing and adding it, or less: 2 to 3 µs among 400,000 workers, plus any indexing as below. A busy worker's move may also look through its task's `only_in`, at a few ns for each place.

Two things cost more:
- Each round looks again at the free workers that a job is passing up, unless it can skip them by place. It skips a rack or a site with none of the job's data in one step, whichever order the workers joined in. So it's slowest when places with its data alternate with places that have free workers. In the benchmark's two bad cases, with about 20,000 workers left idle, a round takes about 30 and 200 ms. If rounds fall behind, report all that has happened and then call `assign` once.
- When a place gains its first worker or loses its last, the waiting tasks with data in it are indexed again, at about 1 µs each. Jobs that have nothing to do with the place cost nothing.

## What's proved, and what's tested
The proofs cover any sequence of calls. They're about calls that return or are refused: that none panics or loops for ever is only tested. The numbers are those of the rules in NOTES.md.

| Rule | Proved | Only tested |
|-|-|-|
| 1. Requirements | A task starts only on a machine that its `only_in` allows, and its worker stays on such machines until the assignment ends. The assignment's `distance` is right as the task starts. | |
| 2. Delays | A task goes farther than some worker that it could use, busy or free, only once its job's wait has reached its present class's delay for that level. The assignment gives that wait and class, and `could_be_closer` is right. A wait begins only in a round that has a free worker for the job, and is never backdated. | The rest of how a wait is counted: that it begins just when the job passes up a worker, and that starting a task cuts it back or ends it. So it isn't proved that a job which has waited once ever has to wait again. |
| 3. Closest task | When a task is assigned, its job has no waiting task that's closer to the worker, and no free worker is closer to the task. | Which task and worker go first when several pairs qualify. |
| 4. Fair order | A job gets a worker only if each job that's more underserved has to pass that worker up, as in rule 5. Shares count the tasks that really are running. | |
| 5. Idle workers | A round leaves a worker free only if every job has to pass it up. Either the job has no task that may run there, or its closest task could have a closer worker and the delay isn't over. In that second case the job's wait keeps running, and `call_again_at` is no later than the end of the delay. | The limit on how long a worker stays idle over many rounds, as jobs change class and delays change. That `call_again_at` isn't early. |
| 6. No task lost | No worker has two tasks, and no task has two workers. A submitted task waits until it's assigned or canceled. It waits again if it's retried or its worker leaves, unless its job was canceled. `finish` and `retry` accept only what equals a running assignment, and no two of a scheduler's assignments have the same number. `cancel` returns just the job's running assignments. | What `status` returns. |
| 7. The report | Each assignment is counted once: at its distance, or as having no preference. The total distance is the sum of the distances of those that have a preference. After `cancel`, the next round counts as many canceled tasks as the job had recorded as held back. | Which tasks were held back, and for how long. The time waited, in each row and in all, and so that no waiting is missing or counted twice. The total of the levels gained, an assignment's `has_preference`, that one without a preference is at distance 0, and the printed table. |
| 8. Classes' reports | In each row, and for canceled tasks, the classes' tasks and time waited add up to the whole report's, until a time reaches the most that a `Duration` holds. The tasks with no preference add up too, and so do the total distances. Each assignment is counted in just the class that its `counted_in` names. This relies on no pause having a negative length, which is checked as each is counted. | That `counted_in` is the right class, and which class counts a canceled task. That the totals of the time waited and the levels gained add up. |
| 9. Moving a worker | The worker is then on the new machine alone, and is as free or as busy as it was. Later rounds go by the new machine. No other worker changes, and nor does any assignment, waiting task, wait, pause or report. A move to its own machine changes nothing. | |

**Classes.** It's proved that a job is in the class that it was submitted in or last moved to, and that a class has the delays that it was last given. `move_job` and `set_delays` change nothing else. `list_classes` returns all the classes, in the order that they were added.

**Refusals.** It's proved that a refused call changes nothing, and just when each call is refused, given the jobs and places that the scheduler knows. It never forgets a place or an unfinished job. It's only tested that it forgets a finished job, so that the name is free again, and that it refuses a place which was never added. So is which `Problem` a call gives.

The claims are on `Scheduler` and its calls in nearby.stet. terms/ defines their words, and proofs/ has the lemmas. A project that imports the package proves them again when it's released, which takes a few minutes the first time. slow/release.sh checks that by releasing the examples above and a program that makes every call, so run it after changing the code or the proofs.

tests/ plays random histories of joins, losses, retries, cancellations, moves of jobs and of workers, and changes of delays in front of a slow referee, which checks the nine rules and shares no code with the scheduler.

Speed isn't proved. The scripts in test/ (`stet test --scripts`) check a few cases:
- A large round, a large job and submitting a task with long lists of places don't take quadratic time.
- A run takes at most three times as long if two sites' workers joined shuffled or by turns. slow/join_order.sh checks that with more jobs.
- Workers that no waiting task may use make a run at most three times as slow.
- 10,000 jobs with no data near a worker make its joining, moving or leaving at most five times as slow.
- Moving a worker takes at most twice as long as removing and adding it.
- 100,000 classes slow neither a round nor a call on one class.
