// The timer's work for the focus light. Only the timer calls this, so it never overlaps a run.
import error
import logging
import tasks
import server/mailbox { Ticket }
import ./focus_switch { FocusLight, FocusSwitch, Wish, outcome_of, shutting_down }
import ./lamp
import ./recovery
import ./relay { Relay }
import ./state { save_progress }

// Lights the lamp for whoever has the ticket, and returns once it has been put out. If the relay or
// the disk fails, the saved state is left to call for a recovery.
pub fn light(enlarger: Relay, ticket: Ticket, time: Duration) {
  // It's saved as begun first, so that a restart after a crash puts it out.
  if save_begun() is some(refusal) { return FocusSwitch.reply(ticket, :refused(refusal)) }
  if tasks.is_canceled() {  // The cancel came during that save.
    save_ended(is_in_doubt: false)
    return FocusSwitch.reply(ticket, :refused(shutting_down()))
  }

  lit = lamp.light_up(enlarger)
  if lit.answer is not :confirmed {
    _ = lit.put_out(enlarger, :relay_failed)
    save_ended(is_in_doubt: true)
    return FocusSwitch.reply(ticket, :relay_failed)
  }

  FocusLight.set(true)
  FocusSwitch.reply(ticket, :done)
  off_ticket = burn(lit.on.sent, time)
  is_off = lit.put_out(enlarger, :completed).ending is not :relay_failed
  if is_off { FocusLight.set(false) }

  // The reply waits for this save, so that a run can be asked for straight after it.
  save_ended(is_in_doubt: not is_off)
  if off_ticket is some(asker) {
    FocusSwitch.reply(asker, if is_off { :done } else { :relay_failed })
  }
}

// Sends "off" though the focus light is out, since someone may have lit the lamp by hand. Returns
// false if that leaves the lamp in doubt, as it may yet arrive and cut a step short.
pub fn switch_off_again(enlarger: Relay, ticket: Ticket) -> Bool {
  answer = enlarger.turn_off()
  if answer is :unconfirmed { _ = recovery.try_to_save_doubt(true) }
  FocusSwitch.reply(ticket, outcome_of(answer))
  answer is not :unconfirmed
}

// Returns the ticket of a request for "off", or none once the latest time is up or this task is
// canceled.
fn burn(lit_at: MonotonicTime, first_time: Duration) -> Ticket? {
  var deadline = lit_at + first_time
  loop {
    (ticket, wish) = try next_request(deadline)
    :on(time, asked_at) = wish else return ticket
    deadline = max(asked_at, lit_at) + time
    FocusSwitch.reply(ticket, :done)
  }
}

fn next_request(deadline: MonotonicTime) -> (Ticket, Wish)? {
  if tasks.is_canceled() { return none }

  // One that had to wait for the answer to "on" counts even if the deadline has passed since.
  FocusSwitch.try_receive()
    else tasks.limit_waits(deadline - Clock.monotonic(), () => mailbox.receive(FocusSwitch))
}

// Returns the error to reply with, unless the lamp may be lit.
fn save_begun() -> error.Error? {
  save_progress(state => {
    refusal = state.refusal_to_start()
    if refusal is none { state.is_focusing = true }
    refusal
  }) catch why {
    why
  }
}

fn save_ended(is_in_doubt: Bool) {
  save_progress(state => {
    state.is_focusing = false
    if is_in_doubt { state.is_lamp_in_doubt = true }
  }) catch why {
    logging.error("the lamp's state couldn't be saved", [("why", "{why}")])
  }
}
