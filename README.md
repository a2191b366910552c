# nearby
This Stet package decides which worker should run each task of a job. Tasks run faster on a worker that already has their data, so it lets a job briefly pass up distant workers in hope of a near one. The longer the job waits, the farther it agrees to go. This is known as delay scheduling.

The scheduler only decides. It never reads the clock, sleeps or runs a task, so the same code can drive a real cluster or a simulation.

## Scheduling a job
Make a project, and add the package to it:

    stet new app tool empty
    cd app
    stet add PATH_TO_THIS_FOLDER team/nearby

Put this program in src/main.stet. It has three workers, and a job whose two tasks both have their data on ann's machine.

```stet
import team/nearby { Level, Scheduler, Task }

fn main() {
  // What a task settles for, and how long its job has to have waited in all.
  var scheduler = Scheduler.new([
    Level { name: "rack", delay: 3s },
    Level { name: "site", delay: 8s },
    Level { name: "anywhere", delay: 20s },
  ])

  // With three levels, a machine's path has three parts.
  scheduler.add_worker("ann", "east/rack1/m1")
  scheduler.add_worker("bo", "east/rack1/m2")
  scheduler.add_worker("cy", "west/rack1/m1")
  scheduler.submit("scan", [
    Task { prefers: ["east/rack1/m1"] },
    Task { prefers: ["east/rack1/m1"], only_in: ["east"] },
  ])

  var now = Clock.monotonic()
  loop {
    round = scheduler.assign(now)
    for each in round.assignments {
      // A real program would start the task here, and call `scheduler.finish(each)` when it's over.
      Console.print("task {each.task} on {each.worker}: distance {each.distance} after {each.job_waited}")
    }

    // It would sleep until this time, or until a task, a job or a worker comes, goes or moves.
    now = round.call_again_at else break
  }

  // The report's text ends with a newline, and `print` adds its own.
  Console.print("{scheduler.report}".trim_end())
}
```

Run it with `stet run src/main.stet`. The first task starts on ann at once. The second waits 3 s for her, and then settles for bo, who is in the same rack.

```
task 0 on ann: distance 0 after 0s
task 1 on bo: distance 1 after 3s
passed up  ran at     tasks  waited  levels gained
nothing    preferred      1      0s              0
rack       rack           1      3s              0
total                     2      3s              0
total distance: 1
```

Each call of `assign` is a *round*. It offers the free workers to the jobs, beginning with the *most underserved*, which is the one that has the fewest running tasks for its weight. A real program repeats these steps:
1. Tell the scheduler what has changed, such as a new job or a finished task.
2. Call `assign` with the time, and start the tasks that it returns.
3. Sleep until something else changes, or until the round's `call_again_at`.

`run_jobs` in demo/main.stet is such a loop. Before you rely on the package, read its [limits](#limits), and [what's proved and what's only tested](#whats-proved-and-whats-only-tested).

## Places and distance
A task's `prefers` lists the places that have its data, which may be machines, racks or sites. A worker inside one of them is at distance 0. Any other worker's distance is the first level at which it shares a place with one of them. In the example, 1 is the same rack, 2 is the same site and 3 is anywhere.

A task goes to a farther level only after its job has waited that level's delay, or when no closer worker exists. Its `only_in` is a hard requirement, which no wait relaxes.

## Calls
| Call | What it does |
|-|-|
| `add_worker(name, machine)` | Adds a worker, which runs one task at a time. A machine may have several. |
| `submit(name, tasks, weight = 1, class = "default")` | Adds a job. If there are enough workers, twice the weight gets twice as many. |
| `assign(now)` | Returns the tasks to start, and when to call again. |
| `finish(assignment)` | Ends a task, and frees its worker. |
| `retry(assignment)` | Frees the worker, and has the task wait again. |
| `cancel(name)` | Drops a job's waiting tasks, and returns the running ones for you to stop and `finish`. |
| `status(name)` | Gives a job's class, and counts its waiting, running and stranded tasks. |
| `report` | Shows how much waiting bought how much closeness. It's a field. |
| `add_place(path)` | Adds a place that has no worker yet, so that tasks can name it. |
| `remove_worker(name)` | Removes a worker. Its task waits again, and that assignment is returned. |
| `move_worker(name, machine)` | Moves a worker, free or busy, to another machine. |
| `add_class(name, delays)` | Adds a class of jobs, with one delay for each level. |
| `set_delays(class, delays)` | Replaces a class's delays, for all of its jobs. |
| `move_job(name, class)` | Moves an unfinished job to another class. |
| `list_classes()` | Lists the classes and their delays, in the order that they were added. |
| `class_report(class)` | Returns one class's part of `report`, or none for an unknown class. |

A waiting task is *stranded* if no worker meets its requirement. It waits until one does.

A call that's refused fails with a `Problem`, and changes nothing.

## The report
You can print `scheduler.report`, or read its `rows`, its `canceled` and its totals.

The report measures *pauses*. A pause runs from a job's passing up a worker until the job next starts a task that has a preference. It belongs to the task that the job would have started, which is said to be *held back*, and it's counted when that task starts.

The task's *gain* is how many levels closer it ran in the end than it could have then. That leaves out what the job's other tasks gained or lost, so the levels gained can be negative even when waiting helped.

### Choosing delays
Run the same jobs with each choice of delays, and compare two totals:
- `report.total_distance()` adds up the distances of the assignments, including each attempt at a retried task. It's the printed report's last line.
- `report.waited()` adds up the pauses.

The demo compares such runs on a simulated busy cluster of 120 workers. Run `stet run demo/main.stet` in this folder, and this is its first table:
```
rack delay  preferred  rack  site  anywhere  total distance  wait per task  time per job
        0s        13%   30%   43%       14%            3543          0.00s         56.4s
        1s        55%   33%   11%        1%            1285          0.23s         16.4s
        3s        80%   16%    4%        0%             547          0.42s         14.8s
       10s        94%    4%    2%        0%             180          0.78s         15.1s
       30s        96%    3%    1%        0%             103          1.32s         17.7s
      120s        98%    2%    0%        0%              38          2.69s         25.3s
```

### Canceled tasks
A canceled task's pauses bought nothing, but they count toward the time waited. `report.canceled` has the number of `tasks` that were held back and then canceled before they could start, and how long they `waited`. They're in no row and at no distance. If there are any, they're printed on a line `canceled` just above `total`, which includes them.

`cancel` isn't told the time, so these tasks reach the report in the next round that isn't refused, and a pause that was open ends then. A late round makes that pause look longer. So call `assign` soon after you cancel, even if no job is left.

## Classes
A query with short tasks should hardly wait, while a scan with long ones should hold out. So each job is in a class, which has its own delays. The class "default" has the levels' delays to begin with. A class gives no priority, and relaxes no requirement.

```stet
import team/nearby { Level, Scheduler, Task }

fn main() {
  var scheduler =
    Scheduler.new([Level { name: "rack", delay: 20s }, Level { name: "anywhere", delay: 30s }])

  scheduler.add_class("query", [0s, 0s])
  scheduler.add_worker("ann", "rack1/m1")
  scheduler.add_worker("bo", "rack1/m2")
  scheduler.add_worker("cy", "rack1/m3")
  task = Task { prefers: ["rack1/m1"] }
  scheduler.submit("scan", [task, task])
  scheduler.submit("lookup", [task], class: "query")

  // The scan gets ann and holds out against the others. The lookup takes one of them at once.
  now = Clock.monotonic()
  var started = scheduler.assign(now).assignments

  // Five seconds later the scan is late, so hurry it.
  scheduler.move_job("scan", "query")
  started.extend(scheduler.assign(now + 5s).assignments)

  for each in started {
    Console.print("{each.job} on {each.worker} as {each.class}, counted in {each.counted_in}")
  }

  if scheduler.class_report("query") is some(report) { Console.print("{report}".trim_end()) }
}
```
```
scan on ann as default, counted in default
lookup on bo as query, counted in query
scan on cy as query, counted in default
passed up  ran at  tasks  waited  levels gained
nothing    rack        1      0s              0
total                  1      0s              0
total distance: 1
```

`move_job` and `set_delays` count from the next round, so call `assign` after them. A change that's undone before then has no effect. The job keeps its wait, which is measured against the new delays. It also keeps its pauses, its turn in a tie and its running assignments.

The demo also runs queries with 1 s tasks and scans with 20 s tasks together, on 60 workers:
```
rack delays  for queries  for scans  time per query  time per scan
     shared           0s         0s            2.1s          48.9s
     shared           1s         1s            2.7s          41.1s
     shared           5s         5s            4.4s          40.8s
     shared          20s        20s            6.1s          44.2s
   separate           0s        20s            1.5s          42.3s
```

### The classes' reports
The classes' reports add up to the whole one. A task that was held back is counted, with all of its pauses, in the class that its job was in when the first began, whether it starts or is canceled. So hurrying the scan above doesn't add its 5 s to the queries' report. Any other task is counted in the class that it starts in.

An assignment's `class` is the one that it started in, and `counted_in` is the one whose report has it.

## Moving a worker
To migrate a worker to another host without stopping it, first call `move_worker("ann", "east/rack2/m7")`, and then `assign`. The machine is added if it's new, and the old one stays a known place. Later rounds go by where the worker is then. Jobs keep their waits and pauses, and the reports stay as they are.

A free worker stays free, and a busy one carries on. Its assignment stays just as it was given, including its distance, so pass that same one to `finish` or `retry`. A move to the worker's own machine changes nothing.

A move is refused for the first of these that applies, and then adds no place:
1. `unknown_worker`: there's no such worker.
2. `not_a_machine` or `bad_path`: `add_worker` would refuse the path.
3. `breaks_requirement`: the worker is running a task whose `only_in` rules the machine out, even if its job has been canceled.

## Limits
tests/limits.tests has an example of each of these six. The limits on speed and memory are in the next section.

### What your program has to handle
**A retried task can go back to the worker that it failed on,** every time, even if another is free and as close. The scheduler doesn't remember failures, so count them yourself. If the worker is at fault, call `remove_worker` in place of `retry`, and the task waits for another. If the task is at fault, `finish` it or cancel its job.

**A refused move isn't remembered.** If the worker goes anyway, the scheduler still has it on the old machine, and may give it more tasks that mustn't run on the new one. So stop its task, `retry` it and repeat the move, all before the next `assign`. If the task is already over, `finish` it instead. The move may leave tasks stranded, which `status` shows.

**After a restart, a late `finish` can end a task that's still running.** A scheduler accepts any assignment that equals a running one in every field, even if an earlier scheduler made it. It then frees the worker, and refuses `retry` for its own attempt with `not_running`, so the task is lost if that attempt fails. Send an id for each scheduler along with its assignments, and drop any message that has an old id.

### What may surprise you
**A task can wait while a worker stays idle, although both tasks could have run.** A round doesn't look ahead. A task that could run anywhere may take the only worker that another task's `only_in` allows, and that one then waits for it.

**With fewer workers than jobs, a later job can wait for all of an earlier one, whatever its weight.** Jobs with nothing running are equally underserved, and a tie goes to the one that was submitted first. With one worker, even a job of weight 1,000 starts only after the earlier job's last task.

**The report can overstate what waiting cost.** A pause goes on while no worker is free. If another job takes the worker that was passed up, and no other is free for an hour, the report has an hour waited, although the delay may be 30 s.

## Speed and memory
These figures were measured on one machine, whose times vary by 30% or more from run to run. They aren't promises. To time your own, run `stet build bench/main.stet -o tmp/bench`, and then `tmp/bench`.

### The usual costs
Tasks are indexed by place, so a round's time usually grows with the number of unfinished jobs, and hardly with their size. Workers that no waiting task may use add next to nothing. The benchmark has 40,000 workers, and plays a round after every task:

| Jobs | Time for each task |
|-|-|
| 1 job of 500,000 tasks | about 15 µs |
| 100 jobs | about 50 µs |
| 1,000 or 2,000 jobs | 150 to 250 µs |

- When a place gains its first worker or loses its last, the waiting tasks that have data in it or require it are indexed again. That took about 1 µs for a task that names a few places. Jobs that have nothing to do with the place cost nothing.
- Moving a worker took a few µs among 400,000 workers, plus that indexing. That's about as long as removing and adding it, or less. A busy worker's move may also look through its task's `only_in`, at a few ns for each place.
- The number of classes doesn't slow a round. Moving a job or replacing delays takes the same time however many tasks there are.

### What can be slow
- **Removing workers is quadratic in a long `only_in`.** With 1,000 waiting tasks that each list the same 5,000 machines, removing those machines' workers took about two minutes. Name a rack or a site in place of its machines, if you can.
- **Each round looks again at the free workers that a job is passing up.** It can usually skip a rack or a site with none of the job's data in one step, whichever order the workers joined in. It can't in these cases:
  - Places with the job's data alternate with places that have free workers. With 100 such jobs and 20,000 idle workers, a round took about 200 ms.
  - One of the job's tasks holds out against the workers, while another needn't wait, as when its data is in a site with no workers. With one such job, a round took about 30 ms. **A round can take half a minute or more while 2,000 of them pass up 40,000 workers.**
- **A round pays for jobs that have nothing waiting.** With 40,000 jobs whose tasks were all running, a round took about 1 ms.
- **`cancel` pays for every busy worker,** however small the job is. Canceling those 40,000 jobs took about 10 s in all.

If rounds fall behind, report all that has happened, and then call `assign` once.

### Memory
- A task with three preferred machines took about 1.2 KB in a large job, 1.4 KB in a job of 50, and 2.3 KB as a job of its own.
- Places and classes are never forgotten. A place took about 250 bytes, and a class with three levels under 500.
- **A canceled job keeps much of its memory until its last task ends.** Twenty jobs of 100,000 tasks, each canceled with one task still running, peaked at over 600 MB. So stop and `finish` the tasks that `cancel` returns.

## What's proved, and what's only tested
Stet's prover checks what's called proved here for any sequence of calls. The proofs are about calls that return or are refused. It's only tested that no call panics or loops for ever.

The proofs go by what the scheduler has been told, so they don't rule out the limits above. The numbers below are those of the rules in NOTES.md.

### 1. Requirements
It's proved that a task starts only on a machine that its `only_in` allows, and that its worker stays on such machines until the assignment ends. The assignment's `distance` is proved right as the task starts.

### 2. Delays
These are proved:
- A task goes farther than some worker that it could use, busy or free, only once its job's wait has reached its present class's delay for that level.
- The assignment gives that wait and class, and its `could_be_closer` is right.
- A wait begins only in a round that has a free worker for the job, and is never backdated.

It's only tested that a wait begins just when the job passes up a worker, and that starting a task cuts it back or ends it. So it isn't proved that a job which has waited once ever has to wait again.

### 3. The closest task
It's proved that when a task is assigned, its job has no waiting task that's closer to the worker, and no free worker that the task may use is closer to it. Which task and worker go first when several pairs qualify is only tested.

### 4. Fair order
It's proved that a job gets a worker only if each job that's more underserved has to pass that worker up, as in rule 5. The shares are proved to count the tasks that really are running.

### 5. Idle workers
These are proved:
- A round leaves a worker free only if every job has to pass it up. Either the job has no task that may run there, or its closest task could have a closer worker and the delay isn't over.
- In that second case the job's wait keeps running, and `call_again_at` is no later than the end of the delay.

It's only tested that `call_again_at` isn't early. So is the limit on how long a worker stays idle over many rounds, as jobs change class and delays change.

### 6. No task is lost
These are proved:
- No worker has two tasks, and no task has two workers.
- A submitted task waits until it's assigned or canceled. It waits again if it's retried or its worker leaves, unless its job was canceled.
- `finish` and `retry` accept only what equals a running assignment, and no two of one scheduler's assignments have the same number.
- `cancel` returns just the job's running assignments.

What `status` returns is only tested.

### 7. The report
These are proved:
- Each assignment is counted once, either at its distance or as having no preference.
- The total distance is the sum of the distances of those that have a preference.
- After `cancel`, the next round counts as many canceled tasks as the job had recorded as held back.

These are only tested:
- The right tasks are held back, for the right time.
- The time waited is right in each row and in all, so no waiting is missing or counted twice.
- An assignment's `has_preference` is right, and one without a preference is at distance 0.
- The total of the levels gained is right, and so is the printed table.

### 8. The classes' reports
These are proved:
- In each row, and for canceled tasks, the classes' tasks and time waited add up to the whole report's, until a time reaches the most that a `Duration` holds. This relies on no pause having a negative length, which is checked as each is counted.
- The tasks with no preference add up too, and so do the total distances.
- Each assignment is counted in just the class that its `counted_in` names.

These are only tested:
- `counted_in` is the right class, and the right class counts a canceled task.
- The totals of the time waited and of the levels gained add up.

### 9. Moving a worker
These are proved:
- The worker is then on the new machine alone, and is as free or as busy as it was. Later rounds go by the new machine.
- No other worker changes, and nor does any assignment, waiting task, wait, pause or report.
- A move to its own machine changes nothing.

### Classes and their delays
It's proved that a job is in the class that it was submitted in or last moved to, and that a class has the delays that it was last given. It's also proved that `move_job` and `set_delays` change nothing else, and that `list_classes` returns all the classes, in the order that they were added.

### Refusals
It's proved that a refused call changes nothing, and just when each call is refused, given the jobs and places that the scheduler knows. It's also proved never to forget a place or an unfinished job.

It's only tested that it forgets a finished job, so that the name is free again, and that it refuses a place which was never added. So is which `Problem` a call gives.

### Speed
Speed isn't proved. The scripts in test/ check a few cases:
- A large round, a large job and submitting a task with long lists of places don't take quadratic time.
- A run takes at most three times as long if two sites' workers joined shuffled or by turns. slow/join_order.sh checks that with more jobs.
- Workers that no waiting task may use make a run at most three times as slow.
- 10,000 jobs with no data near a worker make its joining, moving or leaving at most five times as slow.
- Moving a worker takes at most twice as long as removing and adding it.
- 100,000 classes make a round, or a call on one class, at most ten times as slow.

## Changing the package
The public calls and their claims are in nearby.stet. Each module's file in terms/ defines the words that its claims use, and its file in proofs/ has its lemmas.

tests/histories.tests plays random histories of joins, losses, retries, cancellations, moves and changes of delays. A slow referee checks the nine rules as it goes, and shares no code with the scheduler.

After a change, run these:
1. `stet prove --thorough` proves the claims.
2. `stet test --thorough --scripts` runs the tests and the scripts in test/.
3. slow/release.sh releases the two examples above, and a program that makes every call. A project that imports the package proves the claims again when it's released, which takes a few minutes the first time. A proof can pass here and fail there.
