# Notes

## Open questions about the spec
None.

## Rules that must always hold
1. A task never runs outside the places that it requires, however long it has waited and wherever its worker is asked to move. A requirement holds for as long as its task runs, so a move that would break it is refused.
2. A task goes to a farther level only after its job has waited its present class's delay for that level, or when no closer worker exists.
3. A job always uses its closest waiting task, and never sends a task farther than a free worker that could have it.
4. A free worker goes to the most underserved job that will take it, whatever its class.
5. However often a job is moved or its delays change, it never leaves a worker that it could use idle for longer than the longest delay that it has had meanwhile.
6. No worker has two tasks, no task runs on two workers, and no task is lost.
7. The report counts each assignment once, and never counts a moment of a job's waiting twice. Once every job has finished or been canceled, and a round has followed, its time waited is the length of all the pauses that there were. Its total distance is the sum of the distances of all the assignments made.
8. The classes' reports add up to the whole report, in every row and total, including the total distance.
9. Moving a worker never stops, repeats or loses a task. Each later assignment's distance, and whether a closer worker exists, go by where the workers are then. A refused move changes nothing, and adds no place.

## Other rules
- A delay is always that of the job's class at that round, including when a wait is cut back and for the time to call again.
- If a job's closest task has to wait, the job passes the worker up, even if a farther task has no closer worker and could go at once. This lasts no longer than the closer task's delay.
- A job's wait begins when it first passes up a worker, and not when it's submitted. Once it has begun, it runs on even while no worker is free.
- Starting a task cuts the wait back to the delay of the level that the task went to, or ends it if no closer worker exists. That doesn't happen if the job passes up another worker in the same round.
- A busy worker counts as a closer worker that exists. One that the task's requirement rules out doesn't.
- The most underserved job is the one with the fewest running tasks for its weight. Of two that tie, it's the one that was submitted first.
- The closeness that waiting bought is only what the task that was held back gained, against the worker that it could have had.
- A task with no preference is at distance 0 from every worker that it may use, so it never waits for a closer one. It doesn't end a pause, and the report counts it apart.
- When several workers are free, a job takes its closest pair first. Of equally close pairs, it first takes a task that couldn't do better, and then the narrower place, the place that comes first in the tree, the earlier task and the worker whose name sorts first. It doesn't look ahead for the best matching overall.
- The tree's order goes from the widest level down: of two machines, the first is the one whose site was added first, or else whose rack was, or else that was added first itself. That holds for places that the tree has room for, which is any in 1,000 sites of 1,000 racks of 10,000 machines, or in 50 levels with one place each (numbering.stet has the sizes). One that doesn't fit comes after all that do, in the order that they were added.
- A job's wait also ends when it has no waiting task left, so a task that's retried after that starts afresh.
- Delays that are negative or shrink from one level to the next are refused. They may be 0, or equal. A class needs just one for each level.
- A task that names an unknown place is refused with its whole job, and so is one whose `only_in` is an empty list. One whose requirement no worker meets waits until such a worker joins.
- A job with no tasks is accepted, and is over at once.
- A running task is never moved or stopped to make the shares fair.
- `assign` refuses a time that's earlier than the last one. If a delay is longer than the clock can count, it never asks to be called for it.
- Finishing or retrying an assignment that has already ended is refused, even if its worker has been given the same task again. So is one that differs in any field from the running one. A scheduler has no identity, so another scheduler's assignment is accepted if it's equal in every field.
- If several pauses hold back the same task, their lengths are added, and its gain is measured from the first.
- The report counts a canceled task once, however many pauses it had, and even if their length is 0. One with no pause since it last started isn't counted as canceled. One that ran, was retried and was held back again is counted both in its row and as canceled.
- Moving a job or replacing a class's delays counts from the next round, so a change that's undone before then has no effect. The job keeps its wait, its pauses, its turn in a tie and its running assignments. A wait that was cut back stays cut.
- A canceled job is unfinished, and can be moved, until its last running task ends.
- Any text can name a class, even the empty one or a job's name. Classes are never removed.
- A task that was held back is counted, with all of its pauses, in the class that its job was in when the first of them began, whether it starts or is canceled. One with no pause is counted in the class that it starts in. A retried task is judged afresh, and nothing that's been counted ever moves.
- If a call has several faults, a taken or unknown name is reported before the wrong number of delays, and that before a bad delay. `move_job` checks the job before the class.
- A worker that moves is on its new machine alone, and stays as free or as busy as it was. Its assignment stays as it was given, including its distance. The old machine stays a known place, and waits, pauses and reports are kept. A move to its own machine changes nothing.
- `move_worker` checks the worker, then the path as `add_worker` does, and then the running task's requirement. A canceled job's task keeps its requirement until its assignment ends. A waiting task's requirement never stops a move, even one that strands it.
- A record may gain a field, and `Problem` a reason. A program that lists them all then needs an edit.
