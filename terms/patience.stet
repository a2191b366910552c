// The terms of the claims about delays.

part of patience

pub spec fn are_valid(levels: [Level]) -> Bool {
  levels.size > 0
    and levels[0].delay >= 0s
    and every i in 1..levels.size { levels[i - 1].delay <= levels[i].delay }
}

// Whether no delay is negative, or less than the one before.
pub spec fn never_shrink(delays: [Duration]) -> Bool {
  (delays.is_empty() or delays[0] >= 0s)
    and every i in 1..delays.size { delays[i - 1] <= delays[i] }
}

// Whether a wait is at least the delay of this distance's level, and of each closer one.
pub spec fn Delays.are_served(self, distance: Int, waited: Duration) -> Bool {
  distance <= @by_level.size and every i in 0..distance { @by_level[i] <= waited }
}
