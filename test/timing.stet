// How the scripts time their work, and judge it.

pub fn time_of<E>(work: fn() fails E) -> Duration fails E {
  began = Clock.monotonic()
  work()
  Clock.monotonic() - began
}

// Tries every case, and returns the script's exit code. The machine may be busy, so one good try of
// three is enough for each.
pub fn check_each<Case, E>(cases: [Case], is_fast: fn(Case) -> Bool fails E) -> u8 fails E {
  slow = cases.count(case => not [1, 2, 3].any(_ => is_fast(case)))
  if slow == 0 { 0 } else { 1 }
}

// Prints both times, and returns whether the first is at most `ratio` times the usual one.
pub fn keeps_to_ratio(title: Str, taken: Duration, usual: Duration, ratio: Int) -> Bool {
  Console.print("{title}: {taken}, against {usual}")
  taken <= usual * ratio
}
