// The one task that drives the enlarger. It carries out each run that the routes have saved.
import logging
import tasks
import server/http
import server/rules
import ./lamp { Exposure }
import ./plan { Step }
import ./relay { Relay }
import ./run { Run, Status }
import ./state { State, database }

// The server only cancels background work once its requests have drained, which can take seconds.
// The lamp can't wait for that, so this listens for the signal itself.
pub fn drive(enlarger: Relay) {
  http.finish_before_shutdown(() => {
    tasks.cancel_when(() => carry_out_runs(enlarger), () => { _ = Signal.wait_for_term() })
    switch_off_for_exit(enlarger)
  })
}

// This is sent even between runs, since someone may have lit the lamp by hand to focus.
fn switch_off_for_exit(enlarger: Relay) { _ = enlarger.turn_off() }

fn carry_out_runs(enlarger: Relay) {
  while wait_for(state => state.current_run() is not none) {
    (id, current) = database.state().current_run() else panic("only the timer ends a run")
    end_run(id, expose_steps(enlarger, id, current))
  }
}

// Returns true once the saved state passes the test, or false if this task is canceled first.
fn wait_for(test: pure fn(State) -> Bool) -> Bool {
  while not test(database.state()) {
    if tasks.is_canceled() { return false }
    watch = database.watch(test)
    _ = watch.key.wait_until(() => watch.is_due())
  }

  true
}

fn expose_steps(enlarger: Relay, id: Str, current: Run) -> Status {
  for index, step in current.steps {
    if index > 0 { _ = tasks.sleep(Duration.from_ms(current.pause_ms)) }
    if tasks.is_canceled() { return :terminated }
    save(id, row => { row.is_lit = true })
    if tasks.is_canceled() { return :terminated }  // The signal came during that save.
    exposure = lamp.expose(enlarger, Duration.from_ms(step.ms))

    // The log comes first, so that it has the exposure even if the disk fails.
    log_exposure(id, index, step, exposure)
    save(id, row => {
      row.exposures.push(exposure)
      row.is_lit = false
    })

    match exposure.ending {
      :completed => {}
      :cut_short => return :terminated
      :relay_failed => return :relay_failed
    }
  }

  :completed
}

fn end_run(id: Str, status: Status) {
  logging.info("run ended", [("run", "{id}"), ("status", "{status}")])
  save(id, row => {
    row.status = status
    row.is_lit = false
  })
}

// What has happened to the paper has to be saved even during a shutdown, or on a full disk.
inline fn save(id: Str, change: pure fn(edit Run)) {
  tasks.uncanceled(5s, () => database.change(rules.no_caller(), (state, tx) => {
    tx.allow_when_full()
    var row = state.runs.get(id) else panic("a run is never removed")
    if row.status is not :running { panic("only the timer ends a run") }
    change(edit row)
    state.runs.put(id, row)
  }))
}

fn log_exposure(id: Str, index: Int, step: Step, exposure: Exposure) {
  var numbers: List<(LogLine, Int)> = [("step", index + 1), ("planned_ms", step.ms)]
  match exposure.light {
    :measured(found) => numbers += [("burned_ms", found.burned_ms), ("margin_ms", found.margin_ms)]
    :at_least(ms) => numbers.push(("at_least_ms", ms))
  }

  logging.log(
    if exposure.ending is :completed { :info } else { :warn },
    "exposure",
    fields: [("run", "{id}"), ("name", "{step.name}"), ("status", "{exposure.ending}")],
    numbers: numbers,
  )
}
