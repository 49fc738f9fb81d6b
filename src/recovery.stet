// Getting back to a dark lamp after a crash, or after a command that the relay didn't confirm.
import logging
import tasks
import server/mailbox { Ticket }
import ./focus_switch { FocusLight, FocusSwitch, outcome_of }
import ./lamp { Exposure }
import ./relay { Relay, max_command_delay }
import ./shutdown { Shutdown }
import ./state { database, save_progress }

pub type Opening {
  was_at_rest: Bool,    // Whether the data was at rest before the first request.
  follows_crash: Bool,  // Whether the last start had no clean exit, until this one has recovered.
}

pub shared port Startup = Opening { take_was_at_rest, may_get_old_command, note_recovered }

pub fn opening(follows_crash: Bool) -> Opening {
  Opening { was_at_rest: database.state().is_at_rest(), follows_crash }
}

// Whether an earlier start's command may yet reach the relay, whatever the data says.
pub fn Opening.may_get_old_command(self) -> Bool { @follows_crash }

fn Opening.note_recovered(edit self) { @follows_crash = false }

// This is only true once, since the timer also starts again after a panic, perhaps in mid-run.
fn Opening.take_was_at_rest(edit self) -> Bool { replace(edit @was_at_rest, false) }

// Whether the timer, as it starts, has to recover first. Requests are served a little before that,
// so if the data was at rest, a run that's already there is a new one.
pub fn is_due_at_start() -> Bool {
  not Startup.take_was_at_rest() and not database.state().is_at_rest()
}

// Whether the timer's next turn has to be a recovery.
pub fn is_due() -> Bool {
  database.state().needs_recovery() or Startup.may_get_old_command()
}

pub type Outcome = safe | cut_short

// Sends "off" every second, until the relay has confirmed one that no stray command can follow. No
// run can start meanwhile, since a late "on" would fog its paper and a late "off" would cut a step
// short unnoticed. It's cut short if this task is canceled first.
//
// `unsaved` is the exposure of the step that was under way, if saving it failed.
pub fn make_lamp_safe(enlarger: Relay, unsaved: Exposure? = none) -> Outcome {
  // The doubt only ends on an "off" that the relay confirmed.
  claim before try_to_save_doubt(is_in_doubt, _) {
    is_in_doubt or last Relay.turn_off(_, _) returned :confirmed
  }

  claim if result is :safe { last try_to_save_doubt(false, _) returned true }
  claim before Startup.note_recovered() { last try_to_save_doubt(false, _) returned true }

  logging.warn("the lamp may be on, so it's being switched off")
  var quiet_from = Clock.monotonic() + max_command_delay
  var asker: Ticket? = none  // Whoever is waiting to hear how the next "off" goes.
  while not tasks.is_canceled() {
    sent = Clock.monotonic()
    is_quiet = sent >= quiet_from
    answer = enlarger.turn_off()
    if answer is :confirmed {
      FocusLight.set(false)
      Shutdown.note_off(sent)
    }

    if asker is some(ticket) { FocusSwitch.reply(ticket, outcome_of(answer)) }
    if answer is :unconfirmed { quiet_from = Clock.monotonic() + max_command_delay }

    is_safe = is_quiet and answer is :confirmed
    if try_to_save_doubt(not is_safe, unsaved) and is_safe {
      Startup.note_recovered()
      logging.info("the lamp is off, and runs can start again")
      return :safe
    }

    asker = focus_switch.wait_for_off(1s)
  }

  :cut_short
}

// Saves whether the lamp is in doubt, and ends any run or focusing that was left under way. Returns
// false if that fails, since a bad disk mustn't stop the lamp from being switched off.
pub fn try_to_save_doubt(is_in_doubt: Bool, unsaved: Exposure? = none) -> Bool {
  if is_saved(is_in_doubt) { return true }

  // The run is looked up inside the change, since an earlier save that failed may yet have ended
  // it, or recorded its exposure.
  abandoned = save_progress(state => {
    state.is_lamp_in_doubt = is_in_doubt
    state.is_focusing = false
    current = state.current_run()
    if current is some((id, _)) {
      state.edit_run(id, row => {
        if row.is_lit and unsaved is some(exposure) { row.record(exposure) }
        row.status = :interrupted
      })
    }

    current
  }) catch e {
    logging.error("the lamp's state couldn't be saved", [("why", "{e}")])
    return false
  }

  if abandoned is some((id, _)) {
    logging.warn("run ended", [("run", "{id}"), ("status", "interrupted")])
  }

  true
}

fn is_saved(is_in_doubt: Bool) -> Bool {
  saved = database.state()
  saved.current_run() is none and not saved.is_focusing and saved.is_lamp_in_doubt == is_in_doubt
}
