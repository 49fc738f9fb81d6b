import ./lamp { Exposure }
import ./layers { Layer }
import ./stops

fn run_with(least_ms: [Int], status: run.Status = :running) -> Run {
  exposures = least_ms.map(ms => Exposure { ending: :relay_failed, light: :at_least(ms) })
  areas = List.filled(3, plan.Area { name: "sky", stops: stops.Stops { twelfths: 0 }, ms: 9 })
  Run { plan_id: "p", started_at: Moment.epoch(), pause_ms: 0, areas, exposures, status }
}

// Returns the rule that a change to this state breaks.
fn broken_by(before: State, change: fn(edit State)) -> Text? {
  var after = copy before, tx = saved_state.fake_tx("", Moment.epoch())
  change(edit after)
  saved_state.run_rules(before, after, edit tx)
  broken = try tx.broken_rule
  copy Str(broken.text())
}

fn state_with(was: Run) -> State {
  var state = State {}
  state.runs.insert("r", was)
  state
}

// Returns whether the rules let a run be replaced, or with none, removed.
fn may_become(was: Run, now: Run?) -> Bool {
  broken = broken_by(state_with(was), state => {
    if now is some(row) { state.runs.put("r", row) } else { state.runs.remove("r") }
  })

  broken is none
}

test "a recorded exposure is never changed or lost" {
  expect may_become(run_with([1]), run_with([1, 2], :completed))
  expect not may_become(run_with([1]), run_with([2, 1]))
  expect not may_become(run_with([1]), run_with([]))
  expect not may_become(run_with([1]), Run { ..run_with([1]), areas: run_with([]).areas[..1] })
  expect not may_become(run_with([1]), none)
}

test "a run that has ended stays as it is" {
  expect not may_become(run_with([1], :terminated), run_with([1], :running))
  expect not may_become(run_with([1], :terminated), run_with([1, 2], :terminated))
}

const one_layer: List<Layer> = [Layer { action: :expose, ms: 9 }]

test "a run keeps its layers, or stays without any" {
  plain = run_with([1])
  layered = Run { ..plain, layers: one_layer }
  expect may_become(layered, Run { ..layered, status: :completed })
  expect not may_become(plain, layered) and not may_become(layered, plain)
  expect not may_become(layered, Run { ..layered, layers: one_layer + one_layer })
}

test "a layered run has no more exposures than layers, however many areas it has" {
  was = Run { ..run_with([1]), layers: one_layer }
  expect broken_by(state_with(was), state => state.runs.put("r", Run { ..was, is_lit: true }))
    == "a run has no more exposures than steps"
}

test "a run keeps its plan, its start and its pause" {
  was = run_with([1])
  expect not may_become(was, Run { ..was, plan_id: "other" })
  expect not may_become(was, Run { ..was, started_at: was.started_at + 1s })
  expect not may_become(was, Run { ..was, pause_ms: 1 })
}

test "a run has no more exposures than steps, even counting one that's under way" {
  too_many = "a run has no more exposures than steps"
  before = state_with(run_with([1, 2]))
  expect may_become(run_with([1, 2]), Run { ..run_with([1, 2]), is_lit: true })
  expect may_become(run_with([1, 2]), run_with([1, 2, 3]))
  expect broken_by(before, state => state.runs.put("r", run_with([1, 2, 3, 4]))) == too_many
  expect broken_by(before, state => state.runs.put("r", Run {
    ..run_with([1, 2, 3]),
    is_lit: true,
  })) == too_many
}

// Returns a state that has the plan "p" and a run that has ended, and a new run of that plan.
fn ready_to_start() -> (State, Run) {
  var state = state_with(run_with([], :stopped))
  planned = plan.for_print(9, [plan.Offset { region: "sky", stops: stops.Stops { twelfths: 12 } }])
  state.plans.insert("p", planned)
  (state, Run { ..run_with([]), areas: planned.areas })
}

test "a run starts with its plan's steps, and none of them exposed" {
  (before, good) = ready_to_start()
  expect broken_by(before, state => state.runs.insert("new", good)) is none

  bad = [
    Run { ..good, plan_id: "missing" },
    Run { ..good, areas: good.areas[..1] },
    Run { ..good, areas: good.areas.reversed() },
    Run { ..good, layers: one_layer },
    Run { ..good, exposures: run_with([1]).exposures },
  ]

  for started in bad {
    expect broken_by(before, state => state.runs.insert("new", started))
      == "a run starts with its plan's steps, none exposed"
  }
}

test "a run doesn't start during another, or while the lamp is in doubt" {
  (ready, good) = ready_to_start()
  var before = ready
  if each(true, false) { before.runs.insert("other", good) } else { before.is_lamp_in_doubt = true }
  expect broken_by(before, state => state.runs.insert("new", good))
    == "a run only starts on a free, dark enlarger"
}

test "a run doesn't start while the focus light is on, or along with it" {
  (ready, good) = ready_to_start()
  (was_focusing, is_focusing) = each((true, true), (true, false), (false, true))
  var before = ready
  before.is_focusing = was_focusing
  broken = broken_by(before, state => {
    state.runs.insert("new", good)
    state.is_focusing = is_focusing
  })

  expect broken == "a run only starts on a free, dark enlarger"
}

test "focusing doesn't start during a run, or while the lamp is in doubt" {
  (ready, good) = ready_to_start()
  expect broken_by(ready, state => state.is_focusing = true) is none

  var before = ready
  if each(true, false) { before.runs.insert("other", good) } else { before.is_lamp_in_doubt = true }
  expect broken_by(before, state => state.is_focusing = true)
    == "focusing only starts on a free, dark enlarger"
}

test "a run can't end in a relay failure without leaving the lamp in doubt" {
  is_in_doubt = each(true, false)
  broken = broken_by(state_with(run_with([1])), state => {
    state.runs.put("r", run_with([1], :relay_failed))
    state.is_lamp_in_doubt = is_in_doubt
  })

  expect broken == if is_in_doubt { none } else { "a relay failure leaves the lamp in doubt" }
}
