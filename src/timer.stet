// The one task that drives the enlarger. It carries out each run that the routes have saved.
import logging
import tasks
import server/rules
import ./lamp { Exposure }
import ./plan { Step }
import ./relay { Relay }
import ./run { Run, Status }
import ./state { State, database }

pub fn drive(enlarger: Relay) {
  while wait_for(state => state.current_run() is not none) {
    (id, current) = database.state().current_run() else panic("only the timer ends a run")
    end_run(id, expose_steps(enlarger, id, current))
  }
}

// Returns true once the saved state passes the test, or false if this task is canceled first.
fn wait_for(test: pure fn(State) -> Bool) -> Bool {
  while not tasks.is_canceled() {
    watch = database.watch(test)
    if test(database.state()) { return true }
    _ = watch.key.wait_until(() => watch.is_due())
  }

  false
}

fn expose_steps(enlarger: Relay, id: Str, current: Run) -> Status {
  for index, step in current.steps {
    if index > 0 { _ = tasks.sleep(Duration.from_ms(current.pause_ms)) }
    save(id, row => { row.is_lit = true })
    if tasks.is_canceled() { return :terminated }
    exposure = lamp.expose(enlarger, Duration.from_ms(step.ms))

    // The log comes first, so that it has the exposure even if the disk fails.
    log_exposure(id, index, step, exposure)
    save(id, row => {
      row.exposures.push(exposure)
      row.is_lit = false
    })

    match exposure.ending {
      :completed => {}
      :cut_short => return :terminated
      :relay_failed => return :relay_failed
    }
  }

  :completed
}

fn end_run(id: Str, status: Status) {
  logging.info("run ended", [("run", "{id}"), ("status", "{status}")])
  save(id, row => {
    row.status = status
    row.is_lit = false
  })
}

// What has happened to the paper has to be saved even during a shutdown, or on a full disk.
inline fn save(id: Str, change: pure fn(edit Run)) {
  tasks.uncanceled(5s, () => database.change(rules.no_caller(), (state, tx) => {
    tx.allow_when_full()
    var row = state.runs.get(id) else panic("a run is never removed")
    if row.status is not :running { panic("only the timer ends a run") }
    change(edit row)
    state.runs.put(id, row)
  }))
}

fn log_exposure(id: Str, index: Int, step: Step, exposure: Exposure) {
  var numbers: List<(LogLine, Int)> = [("step", index + 1), ("planned_ms", step.ms)]
  match exposure.light {
    :measured(found) => numbers += [("burned_ms", found.burned_ms), ("margin_ms", found.margin_ms)]
    :at_least(ms) => numbers.push(("at_least_ms", ms))
  }

  logging.log(
    if exposure.ending is :completed { :info } else { :warn },
    "exposure",
    fields: [("run", "{id}"), ("name", "{step.name}"), ("status", "{exposure.ending}")],
    numbers: numbers,
  )
}
