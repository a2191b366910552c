// The terms of the claims about delays.

part of patience

pub spec fn are_valid(levels: [Level]) -> Bool {
  levels.size > 0
    and levels[0].delay >= 0s
    and every i in 1..levels.size { levels[i - 1].delay <= levels[i].delay }
}

// Whether a wait is at least the delay of this distance's level, and of each closer one.
pub spec fn Delays.are_served(self, distance: Int, waited: Duration) -> Bool {
  distance <= @levels.size and every i in 0..distance { @levels[i].delay <= waited }
}
