// The one task that drives the enlarger. It carries out each run that the routes have saved, and
// switches the focus light between them.
import error
import logging
import tasks
import server/http
import server/mailbox { Ticket }
import ./crash_mark
import ./focus
import ./focus_switch { FocusSwitch, Wish }
import ./lamp { Ending, Exposure }
import ./plan { Step }
import ./recovery { Startup }
import ./relay { Relay }
import ./run { Run, Status, is_mistimed }
import ./shutdown { Shutdown }
import ./state { State, database, save_progress }
import ./stop_button { StopButton }
import ./upkeep

// The server only cancels background work once its requests have drained, which can take seconds.
// The lamp can't wait for that, so this listens for the signal itself.
pub fn drive(enlarger: Relay) {
  claim never uses lamp.expose except [expose_steps]
  claim never uses Relay.turn_on except [lamp.expose, focus.light]

  // Once no more runs can start, "off" is sent, unless the shutdown has had to insist on it.
  claim after work_until_signal(_) returned _ {
    Relay.turn_off called or Shutdown.has_insisted returned true
  }

  has_ended_its_runs = http.finish_before_shutdown(() => {
    has_ended = work_until_signal(enlarger)
    is_quiet = switch_off_for_exit(enlarger)
    if has_ended and is_quiet and shutdown.has_begun() { crash_mark.remove() }
    has_ended
  })

  if has_ended_its_runs { end_late_run() }
}

fn work_until_signal(enlarger: Relay) -> Bool {
  tasks.cancel_when(
    () => {
      has_ended = tasks.cancel_when(() => carry_out_runs(enlarger), shutdown.wait_for_signal)
      if http.is_stopping() { FocusSwitch.close() }
      has_ended
    },
    () => shutdown.guard_lamp(enlarger),
  )
}

// A request that was under way at the signal may yet save a run, which would look like a crashed
// one if it were left.
fn end_late_run() {
  _ = tasks.sleep(forever)  // The server cancels this once its requests have drained.
  (id, _) = database.state().current_run() else return
  end_run(id, cut_short_status(id)) catch e { log_failed_save(e) }
}

// This is sent even between runs, since someone may have lit the lamp by hand to focus. But
// a shutdown that has had to insist on "off" may have no time for another. Returns false if it
// leaves the lamp in doubt.
fn switch_off_for_exit(enlarger: Relay) -> Bool {
  if not Shutdown.has_insisted() and enlarger.turn_off() is not :unconfirmed { return true }
  _ = recovery.try_to_save_doubt(true)
  false
}

// Goes on until this task is canceled. Returns false if that cuts a recovery short, so that the
// lamp is in doubt, and a run that had begun may still be unended.
fn carry_out_runs(enlarger: Relay) -> Bool {
  // A run that a crash left is never resumed, since its paper may be gone.
  if recovery.is_needed_at_start() {
    Shutdown.note_left_burning(may_be_lit_late: true)
    upkeep.pause()
    if not recovery.make_lamp_safe(enlarger) { return false }
  }

  loop {
    goes_on = take_next_turn(enlarger) catch e {
      var unsaved: Exposure? = none
      match e {
        error.Error(why) => log_failed_save(why)
        UnsavedExposure(failed) => {
          log_failed_save(failed.why)
          unsaved = failed.exposure
        }
      }

      if recovery.make_lamp_safe(enlarger, unsaved) { continue }
      return false
    }

    if not goes_on { return true }
  }
}

fn log_failed_save(why: error.Error) {
  logging.error("a run couldn't be saved", [("why", "{why}")])
}

// Returns false if this task was canceled, and has nothing left to do.
fn take_next_turn(enlarger: Relay) -> Bool {
  // Between turns the focus light is out, so it's only saved as on if a save failed.
  if database.state().is_lamp_in_doubt
      or database.state().is_focusing
      or Startup.may_get_old_command() {
    return recovery.make_lamp_safe(enlarger)
  }

  if database.state().current_run() is not none {
    carry_out_run(enlarger)
    return true
  }

  if tasks.is_canceled() { return false }
  upkeep.resume()
  (ticket, wish) = wait_for_work() else return true
  match wish {
    :on(time, _, light_by) => {
      focus.light(enlarger, ticket, time, light_by)
      true
    }
    :off => focus.switch_off_again(enlarger, ticket) or recovery.make_lamp_safe(enlarger)
  }
}

// Returns a request for the focus light. Returns none if the saved state may have work for the
// timer first, or if this task is canceled.
fn wait_for_work() -> (Ticket, Wish)? {
  watch = database.watch(state => {
    state.current_run() is not none or state.is_lamp_in_doubt or state.is_focusing
  })

  tasks.cancel_when(
    () => mailbox.receive(FocusSwitch),
    () => { _ = watch.key.wait_until(() => watch.is_due()) },
  )
}

fn carry_out_run(enlarger: Relay) {
  claim before expose_steps(_, id, current) {
    any State.current_run(_) returned found { found == (id, current) }
  }

  claim before end_run(_, status) {
    (status is :completed) == (expose_steps returned :completed)
      and (status is :relay_failed) == (expose_steps returned :relay_failed)
  }

  (id, current) = database.state().current_run() else panic("only the timer ends a run")
  ending = tasks.cancel_when(
    () => tasks.cancel_when(
      () => expose_steps(enlarger, id, current),
      () => stop_button.wait_for_press(id),
    ),
    focus_switch.answer_during_run,
  )
  status: Status = match ending {
    :completed => :completed
    :cut_short => cut_short_status(id)
    :relay_failed => :relay_failed
  }

  if status is not :relay_failed { upkeep.resume() }
  end_run(id, status)
}

fn cut_short_status(id: Str) -> Status {
  if StopButton.is_pressed_for(id) { :stopped } else { :terminated }
}

// Exposes the steps in order, until one doesn't complete or this task is canceled.
fn expose_steps(enlarger: Relay, id: Str, current: Run) -> Ending {
  // The nth exposure lasts the nth step's time, and only follows ones that completed.
  claim before lamp.expose(_, time) {
    current.steps().get(lamp.expose.calls.size) is some(next) and time == Duration.from_ms(next.ms)
  }

  claim before lamp.expose(_, _) {
    every lamp.expose(_, _) returned earlier { earlier.ending is :completed }
  }

  // It's saved as begun first, so that a crash can't hide it.
  claim before lamp.expose(_, _) { last save_begun(id, lamp.expose.calls.size) returned _ }

  // The store's upkeep is kept away from it.
  claim before lamp.expose(_, _) { upkeep.pause returned _ and upkeep.resume never called }

  // What's logged and saved is what the lamp reported, for each exposure, and the log comes first.
  claim after lamp.expose(_, _) returned done { save_exposure(id, done) called }
  claim before save_exposure(_, saved) {
    last log_exposure(id, _, _, saved) returned _ and last lamp.expose(_, _) returned saved
  }

  claim before log_exposure(_, index, step, logged) {
    last lamp.expose(_, _) returned logged
      and index + 1 == lamp.expose.calls.size
      and current.steps().get(index) == step
  }

  claim if succeeds {
    (result is :completed)
      == (lamp.expose.calls.size == current.steps().size
        and every lamp.expose(_, _) returned done { done.ending is :completed })
  }

  upkeep.pause()
  for index, step in current.steps() {
    if index > 0 { _ = tasks.sleep(Duration.from_ms(current.pause_ms)) }
    if tasks.is_canceled() { return :cut_short }
    save_begun(id, index)
    if tasks.is_canceled() { return :cut_short }  // The cancel came during that save.
    exposure = lamp.expose(enlarger, Duration.from_ms(step.ms))

    // The log comes first, so that it has the exposure even if the disk fails.
    log_exposure(id, index, step, exposure)
    save_exposure(id, exposure)
    if exposure.ending is not :completed { return exposure.ending }
  }

  :completed
}

fn save_begun(id: Str, index: Int) {
  save_progress(state => state.edit_run(id, row => row.begin_step(index)))
}

// The failure keeps the exposure, so that it can be saved once the disk works again.
type UnsavedExposure { exposure: Exposure, why: error.Error }

fn save_exposure(id: Str, exposure: Exposure) {
  save_progress(state => state.edit_run(id, row => row.record(exposure))) catch why {
    fail UnsavedExposure { exposure, why }
  }
}

fn end_run(id: Str, status: Status) {
  logging.info("run ended", [("run", "{id}"), ("status", "{status}")])
  save_progress(state => {
    state.edit_run(id, row => {
      row.status = status
      row.is_lit = false
    })

    if status is :relay_failed { state.is_lamp_in_doubt = true }
  })
}

fn log_exposure(id: Str, index: Int, step: Step, exposure: Exposure) {
  var numbers: List<(LogLine, Int)> = [("step", index + 1), ("planned_ms", step.ms)]
  match exposure.light {
    :measured(found) => numbers += [("burned_ms", found.burned_ms), ("margin_ms", found.margin_ms)]
    :at_least(ms) => numbers.push(("at_least_ms", ms))
  }

  var fields: List<(LogLine, LogLine)> = [
    ("run", "{id}"),
    ("name", "{step.name}"),
    ("status", "{exposure.ending}"),
  ]
  if step.action is some(action) { fields.push(("action", "{action}")) }
  has_missed = is_mistimed(step, exposure)
  if has_missed { fields.push(("mistimed", "true")) }
  is_good = exposure.ending is :completed and not has_missed
  logging.log(if is_good { :info } else { :warn }, "exposure", fields: fields, numbers: numbers)
}
