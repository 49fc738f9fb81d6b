// The one task that drives the enlarger. It gives the lamp to a recovery, a run or the focus light,
// one turn at a time. lifecycle.stet starts and ends it.
import error
import tasks
import server/mailbox { Ticket }
import ./focus
import ./focus_switch { FocusSwitch, Wish }
import ./lamp { Exposure }
import ./recovery
import ./relay { Relay }
import ./runner { UnsavedExposure, log_failed_save }
import ./shutdown { Shutdown }
import ./state { database }
import ./upkeep

// What the timer leaves behind when it's canceled.
pub type Finish =
  // It has ended each run that it began. It may have cut short a recovery that it took as a turn,
  // and then only the data shows the doubt, if that was saved (README.md, "Other starts").
  | runs_ended
  // It cut short the recovery from its start or from a failed save, which may have had a run to
  // end.
  | run_may_be_unended

// Takes turns until this task is canceled, and recovers from whatever broke off an earlier one.
pub fn work(enlarger: Relay) -> Finish {
  // A run that a crash left is never resumed, since its paper may be gone.
  if recovery.is_due_at_start() {
    Shutdown.note_left_burning(may_be_lit_late: true)
    upkeep.pause()
    if recovery.make_lamp_safe(enlarger) is :cut_short { return :run_may_be_unended }
  }

  loop {
    take_turns(enlarger) catch e {
      var unsaved: Exposure? = none
      match e {
        error.Error(why) => log_failed_save(why)
        UnsavedExposure(failed) => {
          log_failed_save(failed.why)
          unsaved = failed.exposure
        }
      }

      if recovery.make_lamp_safe(enlarger, unsaved) is :safe { continue }
      return :run_may_be_unended
    }

    return :runs_ended
  }
}

// Returns once this task is canceled, and fails if a run can't be saved.
fn take_turns(enlarger: Relay) {
  loop {
    if recovery.is_due() {
      if recovery.make_lamp_safe(enlarger) is :cut_short { return }
    } else if database.state().current_run() is not none {
      runner.carry_out_run(enlarger)
    } else {
      if tasks.is_canceled() { return }
      upkeep.resume()
      (ticket, wish) = wait_for_work() else continue
      match wish {
        :on(time, _, light_by) => focus.light(enlarger, ticket, time, light_by)
        :off => if focus.switch_off_again(enlarger, ticket) is :unconfirmed {
          if recovery.make_lamp_safe(enlarger) is :cut_short { return }
        }
      }
    }
  }
}

// Returns a request for the focus light. Returns none if the saved state may have work for the
// timer first, or if this task is canceled.
fn wait_for_work() -> (Ticket, Wish)? {
  watch = database.watch(state => not state.is_at_rest())
  tasks.cancel_when(
    () => mailbox.receive(FocusSwitch),
    () => { _ = watch.key.wait_until(() => watch.is_due()) },
  )
}
