// Measures an exposure from when each command was sent and answered.
fn measured(on: (Duration, Duration), off: (Duration, Duration)) -> (Int, Int) {
  start = MonotonicTime.distant_past()
  found = measure(
    Window { sent: start + on.0, answered: start + on.1 },
    Window { sent: start + off.0, answered: start + off.1 },
  )
  (found.burned_ms, found.margin_ms)
}

test "a relay that answers at once leaves no margin" {
  expect measured((0s, 0s), (4321ms, 4321ms)) == (4321, 0)
  expect measured((0s, 0s), (0s, 0s)) == (0, 0)
}

test "a steady delay cancels out" { expect measured((0s, 40ms), (5s, 5040ms)) == (5000, 40) }

test "a slow answer widens the margin" { expect measured((0s, 0s), (5s, 7s)) == (6000, 1000) }

test "the time is rounded to the nearest millisecond" {
  expect measured((0s, 0s), (1499us, 1499us)) == (1, 1)
  expect measured((0s, 0s), (1500us, 1500us)) == (2, 1)
}

fn burned(burned_ms: Int, margin_ms: Int) -> Light {
  :measured(Measurement { burned_ms, margin_ms })
}

test "measured times add up, and so do their margins" {
  expect total([]) == burned(0, 0)
  expect total([burned(1415, 2), burned(587, 2)]) == burned(2002, 4)
}

test "with a time that wasn't measured, the total is only what's certain" {
  expect total([burned(1415, 2), burned(587, 2), :at_least(0)]) == :at_least(1998)
  expect total([burned(100, 2), burned(1, 5), :at_least(30)]) == :at_least(128)
}
