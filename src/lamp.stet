// One exposure, from lamp on to lamp off.
import tasks
import ./light { Light, Measurement, Window }
import ./relay { Answer, Relay }

// How long "off" is repeated. With one "on" before it and a last "off" after it, a shutdown still
// fits in the 10 s that many supervisors allow.
const off_patience = 3s

// It's `relay_failed` if any command went unconfirmed, even if a later try worked.
pub type Ending = completed | cut_short | relay_failed

pub data Exposure { ending: Ending, light: Light }

// Burns the lamp for `time`, or until this task is canceled.
pub fn expose(enlarger: Relay, time: Duration) -> Exposure {
  claim after Relay.turn_on(_) returned _ { Relay.turn_off called }
  claim Relay.turn_on.calls.size == 1
  claim if result.ending is not :relay_failed { last Relay.turn_off(_) returned :confirmed }

  lit = light_up(enlarger)
  if lit.answer is not :confirmed { return lit.put_out(enlarger, :relay_failed) }

  // Counting from when "on" was sent gives "off" the same time to reach the relay.
  slept = tasks.sleep(lit.on.sent + time - Clock.monotonic())
  lit.put_out(enlarger, if slept is :woke { :completed } else { :cut_short })
}

// A lamp that may be burning. It can't be dropped, and only `put_out` finishes it.
unique type Lit { on: Window, answer: Answer } must finish

fn light_up(enlarger: Relay) -> Lit {
  sent = Clock.monotonic()
  answer = enlarger.turn_on()
  Lit { on: Window { sent, answered: Clock.monotonic() }, answer }
}

fn Lit.put_out(take self, enlarger: Relay, ending: Ending) -> Exposure {
  Lit { on, answer } = take self
  sent = Clock.monotonic()
  is_prompt = enlarger.turn_off() is :confirmed
  is_off = is_prompt or repeat_off(enlarger, sent + off_patience)
  off = Window { sent, answered: Clock.monotonic() }
  given: Light = match answer {
    :confirmed if is_off => :measured(light.measure(on, off))
    :confirmed => :at_least((off.sent - on.answered).ms())
    :unconfirmed => :at_least(0)
    :not_sent => :measured(Measurement { burned_ms: 0, margin_ms: 0 })
  }

  Exposure { ending: if is_prompt { ending } else { :relay_failed }, light: given }
}

// Returns whether the relay confirmed "off" before the deadline.
fn repeat_off(enlarger: Relay, deadline: MonotonicTime) -> Bool {
  while Clock.monotonic() < deadline {
    if enlarger.turn_off() is :confirmed { return true }
    _ = tasks.uncanceled(1s, () => tasks.sleep(100ms))
  }

  false
}
