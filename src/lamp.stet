// One exposure, from lamp on to lamp off. The focus light uses the same `Lit`.
import tasks
import ./light { Light, Window }
import ./relay { Answer, Relay }
import ./shutdown { Shutdown }

// How long "off" is repeated before the light is recorded, unless a shutdown takes over.
const off_patience = 3s

// It's `relay_failed` if any command went unconfirmed, even if a later try worked.
pub type Ending = completed | cut_short | relay_failed

pub data Exposure { ending: Ending, light: Light }

// Burns the lamp for `time`, or until this task is canceled.
pub fn expose(enlarger: Relay, time: Duration) -> Exposure {
  claim after Relay.turn_on(_) returned _ { Relay.turn_off called }
  claim Relay.turn_on.calls.size == 1
  claim if result.ending is not :relay_failed { last Relay.turn_off(_, _) returned :confirmed }

  // The light is worked out from this lamp's own "on" and "off".
  claim before Burn.light(burn) { Lit.put_out returned burn }
  claim Burn.light returned result.light

  // "Off" isn't sent before the time is up, unless "on" failed or the wait was canceled.
  claim before Relay.turn_off(_, _) {
    not Relay.turn_on returned :confirmed or sleep returned false or any now returned at {
      any light_up(_) returned started { at >= started.on.sent + time }
    }
  }

  // Until then it only sleeps for the time that's left, and not at all after a cancel.
  claim before sleep(length) {
    Relay.turn_on returned :confirmed
      and Relay.turn_off never called
      and sleep never returned false
      and last now returned at
      and any light_up(_) returned started { length > 0s and at + length == started.on.sent + time }
  }

  claim never uses tasks except [
    sleep,
    repeat_off,
    shutdown.insist_on_off,
    Shutdown.note_left_burning,
    Relay.turn_on,
    Relay.turn_off,
  ]

  // The ending says which of those happened.
  claim (result.ending is :relay_failed)
    == (not Relay.turn_on returned :confirmed
      or any Relay.turn_off(_, _) returned answer { answer is not :confirmed })
  claim if result.ending is not :relay_failed {
    (result.ending is :cut_short) == sleep returned false
  }

  lit = light_up(enlarger)

  // Counting from when "on" was sent gives "off" the same time to reach the relay.
  ending: Ending = if lit.answer is :confirmed {
    burn_until(lit.on.sent + time)
  } else {
    :relay_failed
  }

  burn = lit.put_out(enlarger)
  Exposure {
    ending: if burn.off_answer is :first_try { ending } else { :relay_failed },
    light: burn.light(),
  }
}

// A proof doesn't know how long a sleep lasts, so it's the clock that says when the time is up.
fn burn_until(deadline: MonotonicTime) -> Ending {
  loop {
    left = deadline - now()
    if left <= 0s { return :completed }
    if not sleep(left) { return :cut_short }
  }
}

// Claims can't ask about std's own calls of these two.
pub fn now() -> MonotonicTime { Clock.monotonic() }

// Returns false if this task is canceled first.
fn sleep(length: Duration) -> Bool { tasks.sleep(length) is :woke }

// A lamp that may be burning. It can't be dropped, and only `put_out` finishes it.
pub unique type Lit { pub readonly on: Window, pub readonly answer: Answer } must finish

pub fn light_up(enlarger: Relay) -> Lit {
  // The window runs from a time before the command to one after its answer.
  claim before Relay.turn_on(_) { now called }
  claim now.calls.first()?.result == result.on.sent
  claim after Relay.turn_on(_) returned answer {
    answer == result.answer and now returned result.on.answered
  }

  sent = now()
  answer = enlarger.turn_on()
  Lit { on: Window { sent, answered: now() }, answer }
}

// Which "off" the relay confirmed.
pub type OffAnswer = first_try | later_try | given_up

// What the relay was seen to do, from "on" to the last "off".
pub data Burn { on: Window, on_answer: Answer, off: Window, off_answer: OffAnswer }

// Switches the lamp off, and leaves it to the shutdown if it may still burn.
pub fn Lit.put_out(take self, enlarger: Relay) -> Burn {
  claim result.on == @on and result.on_answer == @answer

  // The window runs from a time before the first "off" to one after the last one's answer.
  claim before Relay.turn_off(_, _) { now called }
  claim now.calls.first()?.result == result.off.sent
  claim after Relay.turn_off(_, _) returned _ { now returned result.off.answered }

  // It gives up just if no "off" was confirmed. Otherwise its last one was.
  claim if result.off_answer is :given_up {
    Relay.turn_off never returned :confirmed
  } else {
    last Relay.turn_off(_, _) returned :confirmed
  }

  Lit { on, answer } = take self
  sent = now()
  off_answer = switch_off(enlarger, answer, sent + off_patience)
  burn = Burn { on, on_answer: answer, off: Window { sent, answered: now() }, off_answer }
  burn.inform_shutdown()
  burn
}

// Repeats "off" until the deadline, or for as long as a shutdown can if the lamp may be lit.
fn switch_off(enlarger: Relay, on_answer: Answer, deadline: MonotonicTime) -> OffAnswer {
  if enlarger.turn_off() is :confirmed { return :first_try }
  if repeat_off(enlarger, deadline) { return :later_try }
  if on_answer is not :not_sent and shutdown.insist_on_off(enlarger) {
    :later_try
  } else {
    :given_up
  }
}

// Returns whether the relay confirmed "off" before the deadline, or a shutdown.
fn repeat_off(enlarger: Relay, deadline: MonotonicTime) -> Bool {
  claim result == Relay.turn_off returned :confirmed

  while now() < deadline and not shutdown.has_begun() {
    if enlarger.turn_off() is :confirmed { return true }
    relay.pause_before_retry()
  }

  false
}

fn Burn.inform_shutdown(self) {
  may_be_lit_late = @on_answer is :unconfirmed
  if may_be_lit_late or (@on_answer is :confirmed and @off_answer is :given_up) {
    Shutdown.note_left_burning(may_be_lit_late)
  }
}

fn Burn.light(self) -> Light {
  // It's measured just if the relay confirmed both switches, and over their own windows.
  claim before light.measure(on, off) {
    on == @on and off == @off and @on_answer is :confirmed and @off_answer is not :given_up
  }

  claim if @on_answer is :confirmed and @off_answer is not :given_up { result is :measured(_) }

  // The light is that measurement, or else no more than is certain.
  claim match result {
    :measured(found) =>
      light.measure returned found or (@on_answer is :not_sent and found.burned_ms == 0)
    :at_least(ms) =>
      ms == 0 or (@on_answer is :confirmed and 1000 * ms <= (@off.sent - @on.answered).micros())
  }

  match @on_answer {
    :confirmed if @off_answer is :given_up => :at_least((@off.sent - @on.answered).ms())
    :confirmed => :measured(light.measure(@on, @off))
    :unconfirmed => :at_least(0)
    :not_sent => light.unlit
  }
}
