// The timer's work for the focus light. Only the timer calls this, so it never overlaps a run.
import error
import logging
import tasks
import server/mailbox { Ticket }
import server/saved_state
import ./focus_switch { FocusLight, FocusSwitch, Wish, outcome_of }
import ./lamp
import ./recovery { Startup }
import ./refusals
import ./relay { Answer, Relay }
import ./state { save_progress }
import ./upkeep

// Lights the lamp for whoever has the ticket, and returns once it has been put out. If the relay or
// the disk fails, the saved state is left to call for a recovery.
pub fn light(enlarger: Relay, ticket: Ticket, time: Duration, light_by: MonotonicTime) {
  // It never blinks, and "off" follows.
  claim Relay.turn_on.calls.size <= 1
  claim after Relay.turn_on(_) returned _ { Relay.turn_off called }

  // It's saved as begun first, so that a restart after a crash puts it out.
  claim before Relay.turn_on(_) { last save_begun returned none }

  // However long that save took, it's not lit once the asker may have been refused.
  claim before Relay.turn_on(_) {
    after save_begun returned _ {
      any lamp.now returned at { at < light_by }
    }
  }

  // The store's upkeep is kept away from it.
  claim before Relay.turn_on(_) { upkeep.pause returned _ }
  claim upkeep.resume never called

  // It's only saved as safely out if it wasn't lit, or the relay confirmed every command.
  claim before save_ended(is_in_doubt) {
    is_in_doubt
      or Relay.turn_on never called
      or (Relay.turn_on returned :confirmed
        and Relay.turn_off called
        and every Relay.turn_off(_, _) returned answer { answer is :confirmed })
  }

  // Nobody is told that it worked before the relay has confirmed the latest command.
  claim before FocusSwitch.reply(_, outcome) {
    outcome is not :done
      or (Relay.turn_on returned :confirmed
        and (burn never returned _ or last Relay.turn_off(_, _) returned :confirmed))
  }

  // The time counts from when "on" was sent, and no save comes between that and "off".
  claim before burn(lit_at, first_time) {
    first_time == time and any lamp.light_up(_) returned lit { lit_at == lit.on.sent }
  }

  claim save_begun.calls.size == 1
  claim before save_ended(_) { Relay.turn_on never called or Relay.turn_off called }
  claim never uses saved_state.Store except [save_begun, save_ended]

  upkeep.pause()
  if save_begun() is some(refusal) { return FocusSwitch.reply(ticket, :refused(refusal)) }
  if refusal_after_save(light_by) is some(refusal) {
    save_ended(is_in_doubt: false)
    return FocusSwitch.reply(ticket, :refused(refusal))
  }

  lit = lamp.light_up(enlarger)
  if lit.answer is not :confirmed {
    _ = lit.put_out(enlarger)
    save_ended(is_in_doubt: true)
    return FocusSwitch.reply(ticket, :relay_failed)
  }

  FocusLight.set(true)
  FocusSwitch.reply(ticket, :done)
  off_ticket = burn(lit.on.sent, time)
  is_off = lit.put_out(enlarger).off_answer is :first_try
  if is_off { FocusLight.set(false) }

  // The reply waits for this save, so that a run can be asked for straight after it.
  save_ended(is_in_doubt: not is_off)
  if off_ticket is some(asker) {
    FocusSwitch.reply(asker, if is_off { :done } else { :relay_failed })
  }
}

// A shutdown can begin during a save, and the request's time can run out.
fn refusal_after_save(light_by: MonotonicTime) -> error.Error? {
  if tasks.is_canceled() { return refusals.shutting_down() }
  if lamp.now() < light_by { none } else { error.new(503, "the focus light was saved too late") }
}

// Sends "off" though the focus light is out, since someone may have lit the lamp by hand. If it's
// `unconfirmed`, the caller has to recover, as it may yet arrive and cut a step short.
pub fn switch_off_again(enlarger: Relay, ticket: Ticket) -> Answer {
  answer = enlarger.turn_off()
  if answer is :unconfirmed { _ = recovery.try_to_save_doubt(true) }
  FocusSwitch.reply(ticket, outcome_of(answer))
  answer
}

// Returns the ticket of a request for "off", or none once the latest time is up or this task is
// canceled.
fn burn(lit_at: MonotonicTime, first_time: Duration) -> Ticket? {
  // Each wait ends at the time that was asked for last, and none follows an "off".
  claim before next_request(deadline) {
    if next_request called {
      last next_request(_) returned some((_, :on(time, asked_at, _)))
        and deadline == max(asked_at, lit_at) + time
    } else {
      deadline == lit_at + first_time
    }
  }

  // Nothing else ends it.
  claim match result {
    some(ticket) => last next_request(_) returned some((asker, :off)) and asker == ticket
    none => last next_request(_) returned none
  }

  claim never uses tasks except [next_request, FocusSwitch.reply]

  var deadline = lit_at + first_time
  loop {
    (ticket, wish) = try next_request(deadline)
    :on(time, asked_at, _) = wish else return ticket
    deadline = max(asked_at, lit_at) + time
    FocusSwitch.reply(ticket, :done)
  }
}

fn next_request(deadline: MonotonicTime) -> (Ticket, Wish)? {
  if tasks.is_canceled() { return none }

  // One that had to wait for the answer to "on" counts even if the deadline has passed since.
  FocusSwitch.try_receive()
    else tasks.limit_waits(deadline - Clock.monotonic(), () => mailbox.receive(FocusSwitch))
}

// Returns the error to reply with, unless the lamp may be lit.
fn save_begun() -> error.Error? {
  may_get_old_command = Startup.may_get_old_command()
  save_progress(state => {
    claim identical(state.plans, old state.plans) and identical(state.runs, old state.runs)
    claim if result is none { state.is_focusing }

    refusal = state.refusal_to_start(may_get_old_command)
    if refusal is none { state.is_focusing = true }
    refusal
  }) catch why {
    why
  }
}

fn save_ended(is_in_doubt: Bool) {
  save_progress(state => {
    claim identical(state.plans, old state.plans) and identical(state.runs, old state.runs)
    claim if is_in_doubt { state.is_lamp_in_doubt }

    state.is_focusing = false
    if is_in_doubt { state.is_lamp_in_doubt = true }
  }) catch why {
    logging.error("the lamp's state couldn't be saved", [("why", "{why}")])
  }
}
