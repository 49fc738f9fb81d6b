// How much light the paper got. The service can't see the lamp, and only knows that the relay
// switches at some time between a command and its answer.

// The lamp burned for `burned_ms`, give or take `margin_ms`.
pub data Measurement { burned_ms: Int, margin_ms: Int }

// Without an answer from the relay, nothing says when the lamp went off.
pub type Light = measured(Measurement) | at_least(ms: Int)

// Whether this is true of paper that really got that many microseconds of light.
pub spec fn Light.is_true_of(self, real_us: Int) -> Bool {
  real_us >= 0 and match self {
    :measured(found) => (real_us - 1000 * found.burned_ms).abs() <= 1000 * found.margin_ms
    :at_least(ms) => real_us >= 1000 * ms
  }
}

// The time in which the relay switched.
pub data Window { sent: MonotonicTime, answered: MonotonicTime } where sent <= answered

// Measures from the middle of one window to the middle of the other, so that a steady delay on the
// network cancels out.
pub fn measure(on: Window, off: Window) -> Measurement {
  require on.answered <= off.sent

  // Whenever the relay really switched, the truth is within the margin.
  claim every lit: MonotonicTime, dark: MonotonicTime {
    if on.sent <= lit <= on.answered and off.sent <= dark <= off.answered {
      ((dark - lit).micros() - 1000 * result.burned_ms).abs() <= 1000 * result.margin_ms
    }
  }

  // The margin is only the average time that an answer took, and what rounding adds.
  claim 2000 * result.margin_ms
    <= (on.answered - on.sent).micros() + (off.answered - off.sent).micros() + 3000

  claim result.burned_ms >= 0

  shortest = (off.sent - on.answered).micros()
  longest = (off.answered - on.sent).micros()
  burned_ms = (shortest + longest + 1000) / 2000
  error = max(longest - 1000 * burned_ms, 1000 * burned_ms - shortest)
  Measurement { burned_ms, margin_ms: error.ceil_div(1000) }
}

pub const unlit = Light.measured(Measurement { burned_ms: 0, margin_ms: 0 })

// Adds up the light of several exposures. If any of them wasn't measured, nor is the total.
pub fn total(parts: [Light]) -> Light {
  // If each part is true, so is the total.
  claim every real_us: [Int] {
    if real_us.size == parts.size and every i, part in parts { part.is_true_of(real_us[i]) } {
      result.is_true_of(real_us.sum())
    }
  }

  // It's no vaguer than it has to be.
  claim match result {
    :measured(sum) =>
      sum.margin_ms == parts.sum(part => if part is :measured(found) { found.margin_ms } else { 0 })
    :at_least(least) => any part in parts { part is :at_least(_) }
      and least == parts.sum(part => {
        match part {
          :measured(found) => max(found.burned_ms - found.margin_ms, 0)
          :at_least(ms) => ms
        }
      })
  }

  if parts.any(part => part is :at_least(_)) {
    return :at_least(parts.sum(part => part.least_ms()))
  }

  :measured(Measurement {
    burned_ms: parts.sum(part => if part is :measured(found) { found.burned_ms } else { 0 }),
    margin_ms: parts.sum(part => if part is :measured(found) { found.margin_ms } else { 0 }),
  })
}

fn Light.least_ms(self) -> Int {
  match self {
    :measured(found) => max(found.burned_ms - found.margin_ms, 0)
    :at_least(ms) => ms
  }
}
