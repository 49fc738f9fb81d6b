// One exposure, from lamp on to lamp off. The focus light uses the same `Lit`.
import tasks
import ./light { Light, Measurement, Window }
import ./relay { Answer, Relay }
import ./shutdown { Shutdown }

// How long "off" is repeated before the light is recorded, unless a shutdown takes over.
const off_patience = 3s

// It's `relay_failed` if any command went unconfirmed, even if a later try worked.
pub type Ending = completed | cut_short | relay_failed

pub data Exposure { ending: Ending, light: Light }

// Burns the lamp for `time`, or until this task is canceled.
pub fn expose(enlarger: Relay, time: Duration) -> Exposure {
  claim after Relay.turn_on(_) returned _ { Relay.turn_off called }
  claim Relay.turn_on.calls.size == 1
  claim Lit.put_out returned result
  claim if result.ending is not :relay_failed { last Relay.turn_off(_, _) returned :confirmed }

  // "Off" isn't sent before the time is up, unless "on" failed or the wait was canceled.
  claim before Relay.turn_off(_, _) {
    not Relay.turn_on returned :confirmed or sleep returned false or any now returned at {
      any light_up(_) returned started { at >= started.on.sent + time }
    }
  }

  // Until then it only sleeps for the time that's left, and not at all after a cancel.
  claim before sleep(length) {
    Relay.turn_on returned :confirmed
      and Relay.turn_off never called
      and sleep never returned false
      and last now returned at
      and any light_up(_) returned started { length > 0s and at + length == started.on.sent + time }
  }

  claim never uses tasks except [
    sleep,
    repeat_off,
    shutdown.insist_on_off,
    Shutdown.note_left_burning,
    Relay.turn_on,
    Relay.turn_off,
  ]

  // The ending says which of those happened.
  claim (result.ending is :relay_failed)
    == (not Relay.turn_on returned :confirmed
      or any Relay.turn_off(_, _) returned answer { answer is not :confirmed })
  claim if result.ending is not :relay_failed {
    (result.ending is :cut_short) == sleep returned false
  }

  lit = light_up(enlarger)
  if lit.answer is not :confirmed { return lit.put_out(enlarger, :relay_failed) }

  // Counting from when "on" was sent gives "off" the same time to reach the relay.
  ending = burn_until(lit.on.sent + time)
  lit.put_out(enlarger, ending)
}

// A proof doesn't know how long a sleep lasts, so it's the clock that says when the time is up.
fn burn_until(deadline: MonotonicTime) -> Ending {
  loop {
    left = deadline - now()
    if left <= 0s { return :completed }
    if not sleep(left) { return :cut_short }
  }
}

// Claims can't ask about std's own calls of these two.
pub fn now() -> MonotonicTime { Clock.monotonic() }

// Returns false if this task is canceled first.
fn sleep(length: Duration) -> Bool { tasks.sleep(length) is :woke }

// A lamp that may be burning. It can't be dropped, and only `put_out` finishes it.
pub unique type Lit { pub readonly on: Window, pub readonly answer: Answer } must finish

pub fn light_up(enlarger: Relay) -> Lit {
  // The window runs from a time before the command to one after its answer.
  claim before Relay.turn_on(_) { now called }
  claim now.calls.first()?.result == result.on.sent
  claim after Relay.turn_on(_) returned answer {
    answer == result.answer and now returned result.on.answered
  }

  sent = now()
  answer = enlarger.turn_on()
  Lit { on: Window { sent, answered: now() }, answer }
}

pub fn Lit.put_out(take self, enlarger: Relay, ending: Ending) -> Exposure {
  // What's measured runs from a time before the first "off" to one after an "off" was confirmed.
  claim before Relay.turn_off(_, _) { now called }
  claim before light.measure(on, off) {
    on == @on
      and @answer is :confirmed
      and now.calls.first()?.result == off.sent
      and last Relay.turn_off(_, _) returned :confirmed
      and after Relay.turn_off(_, _) returned _ { now returned off.answered }
  }

  // The light is that measurement, or else no more than is certain.
  claim match result.light {
    :measured(found) =>
      light.measure returned found or (@answer is :not_sent and found.burned_ms == 0)
    :at_least(ms) => ms == 0
      or (@answer is :confirmed
        and now.calls.first()?.result is some(first)
        and 1000 * ms <= (first - @on.answered).micros())
  }

  claim if @answer is :confirmed and Relay.turn_off returned :confirmed {
    result.light is :measured(_)
  }

  Lit { on, answer } = take self
  sent = now()
  is_prompt = enlarger.turn_off() is :confirmed
  is_off = is_prompt
    or repeat_off(enlarger, sent + off_patience)
    or (answer is not :not_sent and shutdown.insist_on_off(enlarger))
  off = Window { sent, answered: now() }
  if answer is :unconfirmed or (answer is :confirmed and not is_off) {
    Shutdown.note_left_burning(may_be_lit_late: answer is :unconfirmed)
  }

  given: Light = match answer {
    :confirmed if is_off => :measured(light.measure(on, off))
    :confirmed => :at_least((off.sent - on.answered).ms())
    :unconfirmed => :at_least(0)
    :not_sent => :measured(Measurement { burned_ms: 0, margin_ms: 0 })
  }

  Exposure { ending: if is_prompt { ending } else { :relay_failed }, light: given }
}

// Returns whether the relay confirmed "off" before the deadline, or a shutdown.
fn repeat_off(enlarger: Relay, deadline: MonotonicTime) -> Bool {
  claim result == Relay.turn_off returned :confirmed

  while now() < deadline and not shutdown.has_begun() {
    if enlarger.turn_off() is :confirmed { return true }
    relay.pause_before_retry()
  }

  false
}
