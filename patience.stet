// How long a job has to wait for each level, and how long it has waited.

part terms/patience

import ./problem { Problem }

// A stage that a job may settle for, such as "rack". The delay is the whole wait, and not what's
// added to the level before.
pub data Level { name: Text, delay: Duration }

// The level at index i is distance i + 1. Distance 0 needs no wait.
pub type Delays { pub readonly by_level: List<Duration> }
  claim every delay in @by_level { delay >= 0s }

pub fn Delays.new(by_level: [Duration], level_names: [Text]) -> Delays fails Problem {
  claim succeeds == (by_level.size == level_names.size and never_shrink(by_level))
  claim if succeeds { result.by_level == by_level }

  if by_level.size != level_names.size { fail :wrong_delay_count(by_level.size) }
  for i, delay in by_level {
    // Delays that shrink were probably meant to be added up, and a job would wait too little.
    least = if i == 0 { 0s } else { by_level[i - 1] }
    if delay < least { fail :bad_delay(level_names[i]) }
  }

  Delays { by_level }
}

pub fn Delays.at(self, distance: Size) -> Duration {
  require distance <= @by_level.size

  if distance == 0 { 0s } else { @by_level[distance - 1] }
}

// Returns the greatest distance that a job may go to once it has waited this long.
pub fn Delays.reach(self, waited: Duration) -> Size {
  claim @are_served(result, waited) and not @are_served(result + 1, waited)

  @by_level.find_where(delay => delay > waited) else @by_level.size
}

// A job's wait for a closer worker.
pub type Wait { pub readonly since: MonotonicTime? = none }

pub fn Wait.new() -> Wait { Wait {} }

pub fn Wait.length(self, now: MonotonicTime) -> Duration {
  if @since is some(since) { now - since } else { 0s }
}

// Does nothing if the wait has begun already.
pub fn Wait.begin(edit self, now: MonotonicTime) {
  if @since is none { @since = now }
}

// Shortens the wait to at most `limit`. A wait that's cut to nothing is over, and doesn't grow
// until it begins again.
pub fn Wait.cut(edit self, limit: Duration, now: MonotonicTime) {
  require limit >= 0s
  claim if (old self).length(now) >= 0s { @length(now) == min((old self).length(now), limit) }
  claim if @since is some(since) { old @since is some(earlier) and earlier <= since }

  if limit == 0s { @since = none } else if @length(now) > limit { @since = now - limit }
}

// Returns the time when the wait will be this long. That's none if it hasn't begun, or if the
// clock can't count that far.
pub fn Wait.time_of(self, length: Duration) -> MonotonicTime? {
  claim if result is some(time) { @length(time) == length }
  claim every later: MonotonicTime {
    if @since is not none and @length(later) >= length >= 0s {
      result is some(time) and time <= later
    }
  }

  time = (try @since) + length
  if @length(time) == length { time } else { none }
}
