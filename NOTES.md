# Notes

## Open questions about the spec
None.

## Rules that must always hold
1. A task never runs outside the places that it requires, however long it has waited and wherever its worker is asked to move. A requirement holds for as long as its task runs, so a move that would break it is refused.
2. A task goes to a farther level only after its job has waited its present class's delay for that level, or when no closer worker exists.
3. A job always uses its closest waiting task, and never sends a task farther than a free worker that could have it.
4. A free worker goes to the most underserved job that will take it, whatever its class.
5. However often a job is moved or its delays change, it never leaves a worker that it could use idle for longer than the longest delay that it has had meanwhile.
6. No worker has two tasks, no task runs on two workers, and no task is lost.
7. The report counts each assignment once, and never counts a moment of a job's waiting twice. Once every job has finished or been canceled, and a round has followed, its time waited is the length of all the pauses that there were. Its total distance is the sum of the distances of all the assignments made.
8. The classes' reports add up to the whole report, in every row and total, including the total distance.
9. Moving a worker never stops, repeats or loses a task. Each later assignment's distance, and whether a closer worker exists, go by where the workers are then. A refused move changes nothing, and adds no place.

## Other rules
These are the ones that neither SPEC.md nor README.md gives.

### Waiting
- A job's wait begins when it first passes up a worker, and not when it's submitted. It then runs on even while no worker is free.
- Starting a task cuts the wait back to the delay of the level that the task went to, in the job's class at that round. It ends the wait if no closer worker exists, or if the job has no waiting task left, so a task that's retried after that starts afresh. Neither happens if the job passes up another worker in the same round. A wait that was cut back stays cut when the job's class or delays change.
- A busy worker counts as a closer worker that exists. One that the task's requirement rules out doesn't.
- If a job's closest task has to wait, the job passes the worker up, even if a farther task has no closer worker and could go at once. This lasts no longer than the closer task's delay.
- A task with no preference is at distance 0 from every worker that it may use, so it never waits for a closer one.
- If a delay is longer than the clock can count, `assign` never asks to be called for it.

### Choosing
- When several workers are free, a job takes its closest pair first. Of equally close pairs, it first takes a task that couldn't do better, and then the narrower place, the place that comes first in the tree, the earlier task and the worker whose name sorts first.
- The tree's order goes from the widest level down: of two machines, the first is the one whose site was added first, or else whose rack was, or else that was added first itself. That holds for places that the tree has room for, which is any in 1,000 sites of 1,000 racks of 10,000 machines, or in 50 levels with one place each (place_order.stet has the sizes). One that doesn't fit comes after all that do, in the order that they were added.
- A running task is never moved or stopped to make the shares fair.

### Jobs and classes
- A job is unfinished, and can be moved, until it has no task waiting or running, even if it was canceled. One with no tasks is accepted, and is over at once.
- Any text can name a class, even the empty one or a job's name.

### The report
- If several pauses hold back the same task, it's counted once, their lengths are added, and its gain is measured from the first. A canceled task is counted even if their length is 0.
- A retried task is judged afresh, and nothing that's been counted ever moves. So it stays in its row, and is counted as canceled too only if it was held back again.

### Refusals
- Delays that are negative or shrink from one level to the next are refused. They may be 0, or equal.
- A task that names an unknown place is refused with its whole job, and so is one whose `only_in` is an empty list.
- `assign` refuses a time that's earlier than the last one.
- Finishing or retrying an assignment that has already ended is refused, even if its worker has been given the same task again.
- If a call has several faults, its first argument's being a taken or unknown name is reported first. After that, `submit` checks the weight, the class and then the tasks, and the wrong number of delays is reported before a bad delay.

### Later versions
- A record may gain a field, and `Problem` a reason. A program that lists them all then needs an edit.
