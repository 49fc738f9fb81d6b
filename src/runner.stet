// The timer's work for a run: exposing its steps, and logging and saving what happened.
import error
import logging
import tasks
import ./focus_switch
import ./lamp { Ending, Exposure }
import ./plan { Step }
import ./relay { Relay }
import ./run { Run, Status, is_mistimed }
import ./state { State, database, save_progress }
import ./stop_button { StopButton }
import ./upkeep

// Carries out the run that's under way, and saves how it ended. It fails if a save does.
pub fn carry_out_run(enlarger: Relay) {
  claim before expose_steps(_, id, current) {
    any State.current_run(_) returned found { found == (id, current) }
  }

  claim before end_run(_, status) {
    (status is :completed) == (expose_steps returned :completed)
      and (status is :relay_failed) == (expose_steps returned :relay_failed)
  }

  (id, current) = database.state().current_run() else panic("only the timer ends a run")
  ending = tasks.cancel_when(
    () => tasks.cancel_when(
      () => expose_steps(enlarger, id, current),
      () => stop_button.wait_for_press(id),
    ),
    focus_switch.answer_during_run,
  )
  status: Status = match ending {
    :completed => :completed
    :cut_short => cut_short_status(id)
    :relay_failed => :relay_failed
  }

  if status is not :relay_failed { upkeep.resume() }
  end_run(id, status)
}

// Ends any run that was saved too late to be carried out.
pub fn end_unstarted_run() {
  (id, _) = database.state().current_run() else return
  end_run(id, cut_short_status(id)) catch e { log_failed_save(e) }
}

fn cut_short_status(id: Str) -> Status {
  if StopButton.is_pressed_for(id) { :stopped } else { :terminated }
}

// Exposes the steps in order, until one doesn't complete or this task is canceled.
fn expose_steps(enlarger: Relay, id: Str, current: Run) -> Ending {
  // The nth exposure lasts the nth step's time, and only follows ones that completed.
  claim before lamp.expose(_, time) {
    current.steps().get(lamp.expose.calls.size) is some(next) and time == Duration.from_ms(next.ms)
  }

  claim before lamp.expose(_, _) {
    every lamp.expose(_, _) returned earlier { earlier.ending is :completed }
  }

  // It's saved as begun first, so that a crash can't hide it.
  claim before lamp.expose(_, _) { last save_begun(id, lamp.expose.calls.size) returned _ }

  // The store's upkeep is kept away from it.
  claim before lamp.expose(_, _) { upkeep.pause returned _ and upkeep.resume never called }

  // What's logged and saved is what the lamp reported, for each exposure, and the log comes first.
  claim after lamp.expose(_, _) returned done { save_exposure(id, done) called }
  claim before save_exposure(_, saved) {
    last log_exposure(id, _, _, saved) returned _ and last lamp.expose(_, _) returned saved
  }

  claim before log_exposure(_, index, step, logged) {
    last lamp.expose(_, _) returned logged
      and index + 1 == lamp.expose.calls.size
      and current.steps().get(index) == step
  }

  claim if succeeds {
    (result is :completed)
      == (lamp.expose.calls.size == current.steps().size
        and every lamp.expose(_, _) returned done { done.ending is :completed })
  }

  upkeep.pause()
  for index, step in current.steps() {
    if index > 0 { _ = tasks.sleep(Duration.from_ms(current.pause_ms)) }
    if tasks.is_canceled() { return :cut_short }
    save_begun(id, index)
    if tasks.is_canceled() { return :cut_short }  // The cancel came during that save.
    exposure = lamp.expose(enlarger, Duration.from_ms(step.ms))

    // The log comes first, so that it has the exposure even if the disk fails.
    log_exposure(id, index, step, exposure)
    save_exposure(id, exposure)
    if exposure.ending is not :completed { return exposure.ending }
  }

  :completed
}

fn save_begun(id: Str, index: Int) {
  save_progress(state => state.edit_run(id, row => row.begin_step(index)))
}

// The failure keeps the exposure, so that it can be saved once the disk works again.
pub data UnsavedExposure { exposure: Exposure, why: error.Error }

fn save_exposure(id: Str, exposure: Exposure) {
  save_progress(state => state.edit_run(id, row => row.record(exposure))) catch why {
    fail UnsavedExposure { exposure, why }
  }
}

fn end_run(id: Str, status: Status) {
  logging.info("run ended", [("run", "{id}"), ("status", "{status}")])
  save_progress(state => {
    state.edit_run(id, row => {
      row.status = status
      row.is_lit = false
    })

    if status is :relay_failed { state.is_lamp_in_doubt = true }
  })
}

fn log_exposure(id: Str, index: Int, step: Step, exposure: Exposure) {
  var numbers: List<(LogLine, Int)> = [("step", index + 1), ("planned_ms", step.ms)]
  match exposure.light {
    :measured(found) => numbers += [("burned_ms", found.burned_ms), ("margin_ms", found.margin_ms)]
    :at_least(ms) => numbers.push(("at_least_ms", ms))
  }

  var fields: List<(LogLine, LogLine)> = [
    ("run", "{id}"),
    ("name", "{step.name}"),
    ("status", "{exposure.ending}"),
  ]
  if step.action is some(action) { fields.push(("action", "{action}")) }
  has_missed = is_mistimed(step, exposure)
  if has_missed { fields.push(("mistimed", "true")) }
  is_good = exposure.ending is :completed and not has_missed
  logging.log(if is_good { :info } else { :warn }, "exposure", fields: fields, numbers: numbers)
}

pub fn log_failed_save(why: error.Error) {
  logging.error("a run couldn't be saved", [("why", "{why}")])
}
