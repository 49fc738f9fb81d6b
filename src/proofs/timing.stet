// Facts about rounded times, for the proofs that good plans are accepted.
part of timing

// With no offset, the time is the base itself.
pub proof fn no_offset_gives_the_base(base: ExposureMs) {
  claim is_in_range(base, 0)
  claim every ms: ExposureMs { is_area_time(base, 0, ms) == (ms == base) }

  prove every ms in 1..=max_ms + 1 { rounds_to_at_least(base, 0, ms) == (ms <= base) } by {
    if ms <= base {
      power_is_ordered(2 * ms - 1, 2 * base, 12)
    } else {
      power_is_ordered(2 * base, 2 * ms - 1, 12)
    }
  }
}

// The limit of 30 stops on a total offset refuses nothing that could have been timed.
pub proof fn thirty_stops_is_enough(base: ExposureMs, twelfths: Int) {
  claim if is_in_range(base, twelfths) { -360 <= twelfths <= 360 }

  power_is_ordered(2, 2 * base, 12)
  power_is_ordered(2 * base, 2 * max_ms, 12)
  if twelfths > 360 { big.power_of_two_is_monotonic(360, twelfths) }

  if twelfths < -360 { big.power_of_two_is_monotonic(360, -twelfths) }
}

// From 18 ms up, a twelfth of a stop is more than a millisecond, so any larger offset rounds to a
// longer time.
pub proof fn larger_offset_lasts_longer(
  base: ExposureMs,
  low: Int,
  high: Int,
  low_ms: Int,
  high_ms: Int,
) {
  require is_area_time(base, low, low_ms), is_area_time(base, high, high_ms)
  require low < high, low_ms >= 18, high_ms >= 1
  claim low_ms < high_ms

  twelfth_adds_a_millisecond(base, low, low_ms)
  reaches_as_far(base, low + 1, high, low_ms + 1)
  if high_ms <= low_ms { reaches_shorter_times(base, high, high_ms + 1, low_ms + 1) }
}

// A larger offset reaches every time that a smaller one does.
pub proof fn reaches_as_far(base: ExposureMs, low: Int, high: Int, ms: Int) {
  require low <= high, ms >= 1
  claim if rounds_to_at_least(base, low, ms) { rounds_to_at_least(base, high, ms) }
  decreases high - low

  if low < high { reaches_as_far(base, low + 1, high, ms) }
}

pub proof fn reaches_shorter_times(base: ExposureMs, twelfths: Int, short: Int, long: Int) {
  require 1 <= short <= long
  claim if rounds_to_at_least(base, twelfths, long) { rounds_to_at_least(base, twelfths, short) }

  power_is_ordered(2 * short - 1, 2 * long - 1, 12)
}

proof fn twelfth_adds_a_millisecond(base: ExposureMs, twelfths: Int, ms: Int) {
  require ms >= 18
  claim if rounds_to_at_least(base, twelfths, ms) { rounds_to_at_least(base, twelfths + 1, ms + 1) }

  // A twelfth of a stop doubles a time's 12th power. That's enough, since (ms + ½) / (ms - ½) is at
  // most 37/35, whose 12th power is under 2.
  power_is_ordered(35 * (2 * ms + 1), 37 * (2 * ms - 1), 12)
  power_distributes(35, 2 * ms + 1, 12)
  power_distributes(37, 2 * ms - 1, 12)
  prove big.power(2 * ms + 1, 12) <= 2 * big.power(2 * ms - 1, 12)
}

proof fn power_distributes(a: Int, b: Int, n: Int) {
  claim big.power(a * b, n) == big.power(a, n) * big.power(b, n)

  if n > 0 { power_distributes(a, b, n - 1) }
}

proof fn power_is_ordered(low: Int, high: Int, n: Int) {
  require 1 <= low <= high, n >= 1
  claim big.power(low, n) <= big.power(high, n)
  claim if low < high { big.power(low, n) < big.power(high, n) }

  if n > 1 { power_is_ordered(low, high, n - 1) }
}
