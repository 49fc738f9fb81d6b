// Facts about rounded times, for the proofs that good plans are accepted.
part of timing

// With no offset, the time is the base itself.
pub proof fn no_offset_gives_the_base(base: ExposureMs) {
  claim is_in_range(base, 0)
  claim every ms: ExposureMs { is_step_time(base, 0, ms) == (ms == base) }

  prove every ms in 1..=max_ms + 1 { rounds_to_at_least(base, 0, ms) == (ms <= base) } by {
    if ms <= base {
      power_is_ordered(2 * ms - 1, 2 * base, 12)
    } else {
      power_is_ordered(2 * base, 2 * ms - 1, 12)
    }
  }
}

// The limit of 30 stops on a total offset refuses nothing that could have been timed.
pub proof fn thirty_stops_is_enough(base: ExposureMs, twelfths: Int) {
  claim if is_in_range(base, twelfths) { -360 <= twelfths <= 360 }

  power_is_ordered(2, 2 * base, 12)
  power_is_ordered(2 * base, 2 * max_ms, 12)
  if twelfths > 360 {
    big.power_of_two_is_monotonic(360, twelfths)
    prove big.power(2 * base, 12) * big.power(2, twelfths) >= big.power(2, twelfths)
  }

  if twelfths < -360 { big.power_of_two_is_monotonic(360, -twelfths) }
}

proof fn power_is_ordered(low: Int, high: Int, n: Int) {
  require 1 <= low <= high, n >= 1
  claim big.power(low, n) <= big.power(high, n)
  claim if low < high { big.power(low, n) < big.power(high, n) }

  if n > 1 { power_is_ordered(low, high, n - 1) }
}
