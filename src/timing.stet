// How much light an area gets. The arithmetic is on whole numbers, so the rounding is exact.
part proofs/timing

import big

pub const max_ms = 86_400_000  // A day is far longer than any exposure.

pub type ExposureMs = Int where 1 <= it <= max_ms

// An offset in twelfths of a stop, so that halves, thirds, quarters and sixths add up exactly. No
// base gives a time in range at 30 stops either way.
pub type Twelfths = Int where -360 <= it <= 360

// Whether base × 2^(twelfths / 12) is at least `ms` - ½, and so rounds to `ms` or more. Both sides
// are doubled and raised to the 12th power, which leaves only whole numbers.
pub spec fn rounds_to_at_least(base: Int, twelfths: Int, ms: Int) -> Bool {
  opaque

  if twelfths >= 0 {
    big.power(2 * base, 12) * big.power(2, twelfths) >= big.power(2 * ms - 1, 12)
  } else {
    big.power(2 * base, 12) >= big.power(2 * ms - 1, 12) * big.power(2, -twelfths)
  }
}

// Whether `ms` is base × 2^(twelfths / 12) to the nearest millisecond, where a half rounds up.
pub spec fn is_area_time(base: Int, twelfths: Int, ms: Int) -> Bool {
  rounds_to_at_least(base, twelfths, ms) and not rounds_to_at_least(base, twelfths, ms + 1)
}

// Whether base × 2^(twelfths / 12) rounds to a time from a millisecond to a day.
pub spec fn is_in_range(base: Int, twelfths: Int) -> Bool {
  rounds_to_at_least(base, twelfths, 1) and not rounds_to_at_least(base, twelfths, max_ms + 1)
}

// Returns the time of an area that's offset from the base by this many twelfths of a stop, or none
// if that rounds to nothing or to more than `max_ms`.
pub fn area_time(base: ExposureMs, twelfths: Twelfths) -> ExposureMs? {
  claim if result is some(ms) { is_area_time(base, twelfths, ms) }
  claim (result is not none) == is_in_range(base, twelfths)

  exact = twelfth_power(2 * base).shl(max(twelfths, 0))
  halvings = max(-twelfths, 0)
  var low = 1, high = max_ms + 1
  if not reaches(exact, halvings, low) or reaches(exact, halvings, high) { return none }

  while high - low > 1 {
    invariant 1 <= low < high <= max_ms + 1
    invariant rounds_to_at_least(base, twelfths, low)
    invariant not rounds_to_at_least(base, twelfths, high)

    middle = (low + high) / 2
    if reaches(exact, halvings, middle) { low = middle } else { high = middle }
  }

  low
}

// Tests an area's time, which is much quicker than working it out.
pub fn has_time(base: ExposureMs, twelfths: Twelfths, ms: ExposureMs) -> Bool {
  claim result == is_area_time(base, twelfths, ms)

  exact = twelfth_power(2 * base).shl(max(twelfths, 0))
  halvings = max(-twelfths, 0)
  reaches(exact, halvings, ms) and not reaches(exact, halvings, ms + 1)
}

fn reaches(exact: big.Nat, halvings: Size, ms: Int) -> Bool {
  exact.compare(twelfth_power(2 * ms - 1).shl(halvings)) >= 0
}

fn twelfth_power(n: Int) -> big.Nat { big.Nat.from_u64(u64(n)).pow(12) }
