// Each level is named after its delay.
fn delays_of(by_level: [Duration]) -> Delays {
  Delays.new(by_level, by_level.map(delay => "{delay}"))
}

test "a level is within reach from the moment that its delay is over" {
  delays = delays_of([3s, 8s, 20s])
  expect [0s, 3s - 1us, 3s, 8s - 1us, 8s, 20s, 24h].map(waited => Int(delays.reach(waited)))
    == [0, 0, 1, 1, 2, 3, 3]
}

test "levels may share a delay, or have none" {
  delays = delays_of([0s, 5s, 5s])
  expect delays.reach(0s) == 1 and delays.reach(5s) == 3
}

test "negative and shrinking delays are refused" {
  expect delays_of([-1s]) fails :bad_delay("-1s")
  expect delays_of([3s, 2s]) fails :bad_delay("2s")
}

test "a wait runs from when it first began, until it's cut" {
  start = Clock.monotonic()
  var wait = Wait.new()
  expect wait.length(start + 1h) == 0s and wait.time_of(3s) is none

  wait.begin(start)
  wait.begin(start + 2s)
  expect wait.length(start + 5s) == 5s and wait.time_of(8s) == start + 8s

  wait.cut(3s, start + 5s)
  expect wait.length(start + 6s) == 4s

  wait.cut(0s, start + 6s)
  expect wait.length(start + 1h) == 0s
}

test "a delay that outlasts the clock never ends" {
  var wait = Wait.new()
  wait.begin(Clock.monotonic())
  expect wait.time_of(Duration.from_seconds(Int.max_value())) is none
}
