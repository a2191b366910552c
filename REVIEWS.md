# Reviews

## 2027-01-08, at f24d1d8
No wrong assignment, lost task, wrong report or panic turned up. Two bugs did, and both are about speed.

**Tried:** README.md's examples from a project that imports the package, the demo and the benchmark. Empty and non-ASCII names, bad paths, the largest weight, an endless delay and both ends of the clock. Moves that meet requirements and cancellation. 500 more random histories in front of the referee, with up to five levels and 30 workers, and many more requirements, retries and moves. Timing each of `add_worker`, `remove_worker`, `move_worker`, `cancel` and `assign` while changing one argument.

Below, the levels are "rack" at 1 s, "site" at 2 s and "anywhere" at 3 s, and machine n is `site{n / 1000}/rack{n / 40}/m{n}`. The times are from `stet build`, on a machine where the benchmark takes up to three times as long as README.md says, so go by the ratios.

### Bugs
1. **Removing workers takes minutes when waiting tasks have a long `only_in`.**
   - Input: add one worker on each of machines 0 to 4,999. Submit a job of 1,000 tasks, each with those 5,000 machines as its `only_in`. With no round, remove the workers in the order that they were added.
   - Right: README.md says that when a place loses its last worker, its tasks are indexed again "at about 1 µs each". That's about 5 s in all, and in proportion to the number of machines.
   - Seen: 157 s, or 31 µs a task for each removal. It grows with the square of the list: 6.6 s for 1,000 machines, and 29 s for 2,000. Removing the same workers in the opposite order takes 29 s for 5,000, 1.2 s for 1,000 and 5.5 s for 2,000.
2. **A worker that joins or moves to a new machine pays for every job, even those with no data there.**
   - Input: add a worker on `store/r/m`, and submit 10,000 jobs of one task that prefers it. With no round, add one worker on each of machines 0 to 39,999. Then move 1,000 of those, each to a new machine in its own rack.
   - Right: no task has data on those machines, so by README.md nothing is indexed again, and a move takes a few µs. With no jobs, the joins take 0.1 s in all, and a move 14 µs.
   - Seen: the joins take 100 s, and each move 4 ms. With 2,000 jobs, as in the benchmark, it's 16 s and 0.8 ms.

### For the owner to decide
README.md or NOTES.md allows each of these, but they could hurt a user. In 2 to 6 the levels are "rack" at 20 s and "anywhere" at 30 s, ann is on r/m1 and bo is on s/m1, and a near task prefers r/m1.

1. **A round that passes up idle workers can take far longer than README.md's 10 and 60 ms.** 40,000 workers in the site `east` are idle, and the only one in the rack `east/hot` is busy. Each job has one task that prefers that worker's machine, and one that prefers a site with no workers. A round that starts nothing takes 21 ms for one job, 2.2 s for 100 and 47 s for 2,000, though they're only holding out for 2 s. Without the second task, 2,000 jobs take 3 ms.
2. **After a restart, a late message can end a task that's still running.** Two schedulers are each given just ann and a job p of one near task, and start it, at 0 s and at 100 s. The second accepts `finish` for the first one's assignment. It then forgets p and counts ann as free, and refuses `retry` for its own attempt, so that task is lost if the attempt fails.
3. **A refused move leaves the scheduler wrong about a worker that has already gone** (the open question in NOTES.md). With just ann, p has two tasks with `only_in: ["r"]`, and the first is running. Moving ann to s/m1 is refused. If she went anyway, and the caller finishes the task without repeating the move, the second task is started on her too, outside r.
4. **A task can wait while a worker stays idle, where both could have run.** p has a task with no preference, and one that prefers s/m1 with `only_in: ["r"]`. The first takes ann, so bo is idle and the second waits until the first ends.
5. **With fewer workers than jobs, a later job waits for all of an earlier one, whatever its weight.** With just ann, a job of 1,000 tasks is followed by one with a single task and a weight of 1,000. That task starts only after all 1,000.
6. **The report can overstate what waiting cost.** p has two near tasks, and passes up bo at 0 s. Another job takes bo at 1 s, and no worker is free until ann is, at 1 h. The report says that 3600s of waiting bought 2 levels, although the delay is 30 s. Likewise, if p is canceled at 0 s and the next round is at 1 h, it reports 3600s.

Also, `cancel` takes longer the more workers are busy, whatever the job's size, which README.md doesn't mention. Canceling 40,000 running jobs of one task takes 10 s, and 2,000 jobs of 20 tasks 0.5 s.

## 2027-01-08, second review, at c3a2741
Again no wrong assignment, lost task or panic turned up. Two new bugs did: one stops a user from shipping, and one is about speed. The code hasn't changed since the review above, so its findings stand.

**Tried:**
- 4,000 random histories of about 500 calls, against a separate model in Python. They had up to seven levels, places added along the way, odd names, the largest weights, many ties and 600,000 refused calls. Every assignment, time to call again, status, reason for a refusal and report agreed.
- Releasing a program that imports the package, and sharing a scheduler among eight tasks that each report every finish twice.
- Memory. README.md's sizes for tasks, places and classes are about right, and two million jobs and workers that come and go leave nothing behind.
- Timing whole runs while changing one thing: the order in which workers join, idle workers, the number and size of jobs, and the number of levels.
- The report's gain against the real difference between two runs, and a round after each finish against one after many.

The levels and machines are those at the top of the review above. The times are from `stet build`, on a machine where three of the benchmark's loads took as long as README.md says. To "run" jobs is to use the loop in bench/main.stet: a round, then finish one running task at random, then add 1 ms.

### Bugs
1. **A program that uses the package can't be released, even README.md's first example.**
   - Input: `stet new app tool`, and in it `stet add PATH_TO_THIS_FOLDER team/nearby`. Empty src/ and test/, and put README.md's first example in src/main.stet. Run `stet check --fix`, commit, and run `stet release`.
   - Right: a release. SPEC.md asks for a package that other programs import, and these are README.md's own instructions.
   - Seen: after 80 s, `release: FAILED: 2 claims aren't proved (deps/team.nearby/backlog.stet:48, deps/team.nearby/round.stet:99)`, and nothing is built. `stet prove --thorough` in that project names the same two. It's the same with an empty `STET_CACHE`, and with another caller.
   - It's easy to miss. In the user's project, `stet run`, `stet build` and `stet prove deps` all pass, and so does a release whose main doesn't import the package. So does `stet release` in the package's own folder.
2. **The same jobs on the same cluster take minutes in place of seconds, unless the workers joined site by site.**
   - Input: add one worker on each of machines 0 to 1,999, in a shuffled order. Submit 100 jobs of 1,000 tasks, in which task i prefers machine i and has `only_in: ["site0"]`. Run them.
   - Right: about 14 s, or 140 µs a task, which is what it takes if the workers joined in order. README.md says that a round looks again at idle workers "unless it can skip them by place". Here they're one whole site, which no task names or may use. Nothing says that the order of joining affects speed, and a real cluster's workers join in any order.
   - Seen: 17 ms a task. It was stopped after 7 minutes, with 24,465 of the 100,000 tasks done. If the two sites' workers join by turns (0, 1,000, 1, 1,001 and so on), it's 32 ms a task.
   - It doesn't need `only_in`. Without it, the run takes 3.5 s in order and 152 s by turns, and prints the same report.

### For the owner to decide
README.md or NOTES.md allows each of these, but they could hurt a user.

1. **The report can say that waiting lost closeness when it bought a lot.** Machines 0 to 1,999 have one worker each, and there are 500 jobs of 50 tasks. Each task prefers three random machines and takes 5 to 15 whole seconds, with a round after each finish. Raising the delays from 0 to 1, 2 and 3 s brings the sum of the distances down from 41,632 to 32,608, a gain of 9,024 levels. The report's levels gained are **-928**, and four other seeds agree. README.md does say to compare whole runs, but not that the sign can be wrong, and SPEC.md wants the package to show what waiting bought.
2. **One idle worker that no job may use makes a run 50 times as slow.** Machines 0 to 999 have eight workers each, and there are 2,000 jobs of 50 tasks, all with `only_in: ["site0"]`. Running them takes 1.3 s. With one more worker, on machine 1,000, it takes 68 s.
3. **A round pays for jobs that have nothing waiting.** With 40,000 jobs of one task, all running, a round takes 1 to 9 ms. One job of 500,000 tasks on the same workers takes 14 µs a task.
4. **A task that fails on a bad worker is sent back to it for ever.** A task prefers the machines of both ann and bo, who are free. Retried 1,000 times, it starts on ann every time. The caller has to spot that, and remove her.
5. **A canceled job keeps much of its memory until its last task ends.** Twenty jobs of 100,000 tasks, each canceled before the next is submitted but with one task left running, peak at 874 MB. One hung task is enough to hold a job's share of that.
