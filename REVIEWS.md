# Reviews

## 2027-01-08, at f24d1d8
No wrong assignment, lost task, wrong report or panic turned up. Two bugs did, and both are about speed.

**Tried:** README.md's examples from a project that imports the package, the demo and the benchmark. Empty and non-ASCII names, bad paths, the largest weight, an endless delay and both ends of the clock. Moves that meet requirements and cancellation. 500 more random histories in front of the referee, with up to five levels and 30 workers, and many more requirements, retries and moves. Timing each of `add_worker`, `remove_worker`, `move_worker`, `cancel` and `assign` while changing one argument.

Below, the levels are "rack" at 1 s, "site" at 2 s and "anywhere" at 3 s, and machine n is `site{n / 1000}/rack{n / 40}/m{n}`. The times are from `stet build`, on a machine where the benchmark takes up to three times as long as README.md says, so go by the ratios.

### Bugs
1. **Removing workers takes minutes when waiting tasks have a long `only_in`.**
   - Input: add one worker on each of machines 0 to 4,999. Submit a job of 1,000 tasks, each with those 5,000 machines as its `only_in`. With no round, remove the workers in the order that they were added.
   - Right: README.md says that when a place loses its last worker, its tasks are indexed again "at about 1 µs each". That's about 5 s in all, and in proportion to the number of machines.
   - Seen: 157 s, or 31 µs a task for each removal. It grows with the square of the list: 6.6 s for 1,000 machines, and 29 s for 2,000. Removing the same workers in the opposite order takes 29 s for 5,000, 1.2 s for 1,000 and 5.5 s for 2,000.
2. **A worker that joins or moves to a new machine pays for every job, even those with no data there.**
   - Input: add a worker on `store/r/m`, and submit 10,000 jobs of one task that prefers it. With no round, add one worker on each of machines 0 to 39,999. Then move 1,000 of those, each to a new machine in its own rack.
   - Right: no task has data on those machines, so by README.md nothing is indexed again, and a move takes a few µs. With no jobs, the joins take 0.1 s in all, and a move 14 µs.
   - Seen: the joins take 100 s, and each move 4 ms. With 2,000 jobs, as in the benchmark, it's 16 s and 0.8 ms.

### For the owner to decide
README.md or NOTES.md allows each of these, but they could hurt a user. In 2 to 6 the levels are "rack" at 20 s and "anywhere" at 30 s, ann is on r/m1 and bo is on s/m1, and a near task prefers r/m1.

1. **A round that passes up idle workers can take far longer than README.md's 10 and 60 ms.** 40,000 workers in the site `east` are idle, and the only one in the rack `east/hot` is busy. Each job has one task that prefers that worker's machine, and one that prefers a site with no workers. A round that starts nothing takes 21 ms for one job, 2.2 s for 100 and 47 s for 2,000, though they're only holding out for 2 s. Without the second task, 2,000 jobs take 3 ms.
2. **After a restart, a late message can end a task that's still running.** Two schedulers are each given just ann and a job p of one near task, and start it, at 0 s and at 100 s. The second accepts `finish` for the first one's assignment. It then forgets p and counts ann as free, and refuses `retry` for its own attempt, so that task is lost if the attempt fails.
3. **A refused move leaves the scheduler wrong about a worker that has already gone** (the open question in NOTES.md). With just ann, p has two tasks with `only_in: ["r"]`, and the first is running. Moving ann to s/m1 is refused. If she went anyway, and the caller finishes the task without repeating the move, the second task is started on her too, outside r.
4. **A task can wait while a worker stays idle, where both could have run.** p has a task with no preference, and one that prefers s/m1 with `only_in: ["r"]`. The first takes ann, so bo is idle and the second waits until the first ends.
5. **With fewer workers than jobs, a later job waits for all of an earlier one, whatever its weight.** With just ann, a job of 1,000 tasks is followed by one with a single task and a weight of 1,000. That task starts only after all 1,000.
6. **The report can overstate what waiting cost.** p has two near tasks, and passes up bo at 0 s. Another job takes bo at 1 s, and no worker is free until ann is, at 1 h. The report says that 3600s of waiting bought 2 levels, although the delay is 30 s. Likewise, if p is canceled at 0 s and the next round is at 1 h, it reports 3600s.

Also, `cancel` takes longer the more workers are busy, whatever the job's size, which README.md doesn't mention. Canceling 40,000 running jobs of one task takes 10 s, and 2,000 jobs of 20 tasks 0.5 s.
