// The private steps that put a worker on a machine, and make it busy or free.

part of nearby

// Puts a new or a known worker on a machine, and adds the machine if that's new.
fn Scheduler.put_worker(edit self, name: Str, machine: Str) fails Problem {
  claim @pool.differs_only_in(name, old @pool)
  claim if succeeds {
    @is_on(name, machine) and @places.grew_from(old @places)
  } else {
    identical(self, old self)
  }

  claim @roster.has_same_jobs(old @roster)

  if machine.split('/').count() != @classes.level_names.size { fail :not_a_machine(machine) }
  if @running.get(name) is some(each) {
    // A refused move mustn't add the machine. A task names only known places, so those decide.
    around = @places.find_around(machine)
    backlog = @roster.jobs[each.job].backlog
    proof allowed_as_asked(self, each, around, machine)
    if not backlog.allows(each.task, @places.lineage(around)) { fail :breaks_requirement(machine) }
  }

  place = @places.add(machine)
  lineage = @places.lineage(place)
  changed = if @pool.has(name) { @pool.move(name, lineage) } else { @pool.add(name, lineage) }
  proof workers_are_on_machines(old self, @places, @pool, name, place)
  @roster.refresh(changed, @pool)
}

fn mark_running(edit running: Map<Text, Assignment>, assignments: [Assignment]) {
  proved require are_separate(assignments)
    and every each in assignments { not running.has(each.worker) }
  claim has_marked_running(running, old running, assignments)

  for i, started in assignments {
    invariant has_marked_running(running, old running, assignments[..i])

    running[started.worker] = started
  }
}

fn free_worker(edit running: Map<Text, Assignment>, edit pool: Pool, ended: Assignment)
    fails Problem {
  claim fails == ((old running).get(ended.worker) != ended)
  claim if fails {
    identical(running, old running) and identical(pool, old pool)
  }

  claim if succeeds {
    every other: Text {
      running.get(other) == if other == ended.worker { none } else { (old running).get(other) }
    }
  }

  // A late or repeated message mustn't free a worker that has gone on to another task.
  if running.get(ended.worker) != ended { fail :not_running }

  running.swap_remove(ended.worker)
  pool.release(ended.worker)
}
