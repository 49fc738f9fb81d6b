// The one task that drives the enlarger. It carries out each run that the routes have saved, and
// switches the focus light between them.
import error
import tasks
import server/http
import server/mailbox { Ticket }
import ./crash_mark
import ./focus
import ./focus_switch { FocusSwitch, Wish }
import ./lamp { Exposure }
import ./recovery
import ./relay { Relay }
import ./runner { UnsavedExposure, log_failed_save }
import ./shutdown { Shutdown }
import ./state { database }
import ./upkeep

// The server only cancels background work once its requests have drained, which can take seconds.
// The lamp can't wait for that, so this listens for the signal itself.
pub fn drive(enlarger: Relay) {
  claim never uses lamp.expose except [runner.expose_steps]
  claim never uses Relay.turn_on except [lamp.expose, focus.light]

  // Once no more runs can start, "off" is sent, unless the shutdown has had to insist on it.
  claim after work_until_signal(_) returned _ {
    Relay.turn_off called or Shutdown.has_insisted returned true
  }

  finish = http.finish_before_shutdown(() => {
    left = work_until_signal(enlarger)
    last_off = switch_off_for_exit(enlarger)
    if left is :runs_ended and last_off is :settled and shutdown.has_begun() { crash_mark.remove() }
    left
  })

  if finish is :runs_ended { end_late_run() }
}

fn work_until_signal(enlarger: Relay) -> Finish {
  tasks.cancel_when(
    () => {
      finish = tasks.cancel_when(() => work(enlarger), shutdown.wait_for_signal)
      if http.is_stopping() { FocusSwitch.close() }
      finish
    },
    () => shutdown.guard_lamp(enlarger),
  )
}

// A request that was under way at the signal may yet save a run, which would look like a crashed
// one if it were left.
fn end_late_run() {
  _ = tasks.sleep(forever)  // The server cancels this once its requests have drained.
  runner.end_unstarted_run()
}

// An "off" is settled if the relay confirmed it or never got it, so that it can't arrive later.
type LastOff = settled | in_doubt

// This is sent even between runs, since someone may have lit the lamp by hand to focus. But
// a shutdown that has had to insist on "off" may have no time for another.
fn switch_off_for_exit(enlarger: Relay) -> LastOff {
  if not Shutdown.has_insisted() and enlarger.turn_off() is not :unconfirmed { return :settled }
  _ = recovery.try_to_save_doubt(true)
  :in_doubt
}

// What the timer leaves behind when it's canceled.
type Finish =
  // It has ended each run that it began. It may have cut short a recovery that it took as a turn,
  // and then only the data shows the doubt, if that was saved (README.md, "Other starts").
  | runs_ended
  // It cut short the recovery from its start or from a failed save, which may have had a run to
  // end.
  | run_may_be_unended

// Takes turns until this task is canceled, and recovers from whatever broke off an earlier one.
fn work(enlarger: Relay) -> Finish {
  // A run that a crash left is never resumed, since its paper may be gone.
  if recovery.is_due_at_start() {
    Shutdown.note_left_burning(may_be_lit_late: true)
    upkeep.pause()
    if recovery.make_lamp_safe(enlarger) is :cut_short { return :run_may_be_unended }
  }

  loop {
    take_turns(enlarger) catch e {
      var unsaved: Exposure? = none
      match e {
        error.Error(why) => log_failed_save(why)
        UnsavedExposure(failed) => {
          log_failed_save(failed.why)
          unsaved = failed.exposure
        }
      }

      if recovery.make_lamp_safe(enlarger, unsaved) is :safe { continue }
      return :run_may_be_unended
    }

    return :runs_ended
  }
}

// Returns once this task is canceled, and fails if a run can't be saved.
fn take_turns(enlarger: Relay) {
  loop {
    if recovery.is_due() {
      if recovery.make_lamp_safe(enlarger) is :cut_short { return }
    } else if database.state().current_run() is not none {
      runner.carry_out_run(enlarger)
    } else {
      if tasks.is_canceled() { return }
      upkeep.resume()
      (ticket, wish) = wait_for_work() else continue
      match wish {
        :on(time, _, light_by) => focus.light(enlarger, ticket, time, light_by)
        :off => if focus.switch_off_again(enlarger, ticket) is :unconfirmed {
          if recovery.make_lamp_safe(enlarger) is :cut_short { return }
        }
      }
    }
  }
}

// Returns a request for the focus light. Returns none if the saved state may have work for the
// timer first, or if this task is canceled.
fn wait_for_work() -> (Ticket, Wish)? {
  watch = database.watch(state => not state.is_at_rest())
  tasks.cancel_when(
    () => mailbox.receive(FocusSwitch),
    () => { _ = watch.key.wait_until(() => watch.is_due()) },
  )
}
