// The one task that drives the enlarger. It carries out each run that the routes have saved, and
// switches the focus light between them.
import error
import tasks
import server/http
import server/mailbox { Ticket }
import ./crash_mark
import ./focus
import ./focus_switch { FocusSwitch, Wish }
import ./lamp { Exposure }
import ./recovery { Startup }
import ./relay { Relay }
import ./runner { UnsavedExposure, log_failed_save }
import ./shutdown { Shutdown }
import ./state { database }
import ./upkeep

// The server only cancels background work once its requests have drained, which can take seconds.
// The lamp can't wait for that, so this listens for the signal itself.
pub fn drive(enlarger: Relay) {
  claim never uses lamp.expose except [runner.expose_steps]
  claim never uses Relay.turn_on except [lamp.expose, focus.light]

  // Once no more runs can start, "off" is sent, unless the shutdown has had to insist on it.
  claim after work_until_signal(_) returned _ {
    Relay.turn_off called or Shutdown.has_insisted returned true
  }

  has_ended_its_runs = http.finish_before_shutdown(() => {
    has_ended = work_until_signal(enlarger)
    is_quiet = switch_off_for_exit(enlarger)
    if has_ended and is_quiet and shutdown.has_begun() { crash_mark.remove() }
    has_ended
  })

  if has_ended_its_runs { end_late_run() }
}

fn work_until_signal(enlarger: Relay) -> Bool {
  tasks.cancel_when(
    () => {
      has_ended = tasks.cancel_when(() => carry_out_runs(enlarger), shutdown.wait_for_signal)
      if http.is_stopping() { FocusSwitch.close() }
      has_ended
    },
    () => shutdown.guard_lamp(enlarger),
  )
}

// A request that was under way at the signal may yet save a run, which would look like a crashed
// one if it were left.
fn end_late_run() {
  _ = tasks.sleep(forever)  // The server cancels this once its requests have drained.
  runner.end_unstarted_run()
}

// This is sent even between runs, since someone may have lit the lamp by hand to focus. But
// a shutdown that has had to insist on "off" may have no time for another. Returns false if it
// leaves the lamp in doubt.
fn switch_off_for_exit(enlarger: Relay) -> Bool {
  if not Shutdown.has_insisted() and enlarger.turn_off() is not :unconfirmed { return true }
  _ = recovery.try_to_save_doubt(true)
  false
}

// Goes on until this task is canceled. Returns false if that cuts a recovery short, so that the
// lamp is in doubt, and a run that had begun may still be unended.
fn carry_out_runs(enlarger: Relay) -> Bool {
  // A run that a crash left is never resumed, since its paper may be gone.
  if recovery.is_needed_at_start() {
    Shutdown.note_left_burning(may_be_lit_late: true)
    upkeep.pause()
    if not recovery.make_lamp_safe(enlarger) { return false }
  }

  loop {
    goes_on = take_next_turn(enlarger) catch e {
      var unsaved: Exposure? = none
      match e {
        error.Error(why) => log_failed_save(why)
        UnsavedExposure(failed) => {
          log_failed_save(failed.why)
          unsaved = failed.exposure
        }
      }

      if recovery.make_lamp_safe(enlarger, unsaved) { continue }
      return false
    }

    if not goes_on { return true }
  }
}

// Returns false if this task was canceled, and has nothing left to do.
fn take_next_turn(enlarger: Relay) -> Bool {
  // Between turns the focus light is out, so it's only saved as on if a save failed.
  if database.state().is_lamp_in_doubt
      or database.state().is_focusing
      or Startup.may_get_old_command() {
    return recovery.make_lamp_safe(enlarger)
  }

  if database.state().current_run() is not none {
    runner.carry_out_run(enlarger)
    return true
  }

  if tasks.is_canceled() { return false }
  upkeep.resume()
  (ticket, wish) = wait_for_work() else return true
  match wish {
    :on(time, _, light_by) => {
      focus.light(enlarger, ticket, time, light_by)
      true
    }
    :off => focus.switch_off_again(enlarger, ticket) or recovery.make_lamp_safe(enlarger)
  }
}

// Returns a request for the focus light. Returns none if the saved state may have work for the
// timer first, or if this task is canceled.
fn wait_for_work() -> (Ticket, Wish)? {
  watch = database.watch(state => {
    state.current_run() is not none or state.is_lamp_in_doubt or state.is_focusing
  })

  tasks.cancel_when(
    () => mailbox.receive(FocusSwitch),
    () => { _ = watch.key.wait_until(() => watch.is_due()) },
  )
}
