import ./lamp { Exposure }
import ./stops

fn run_with(least_ms: [Int], status: run.Status = :running) -> Run {
  exposures = least_ms.map(ms => Exposure { ending: :relay_failed, light: :at_least(ms) })
  steps = List.filled(3, plan.Step { name: "sky", stops: stops.Stops { twelfths: 0 }, ms: 9 })
  Run { plan_id: "p", started_at: Moment.epoch(), pause_ms: 0, steps, exposures, status }
}

// Returns whether the rules let a run be replaced, or with none, removed.
fn may_become(was: Run, now: Run?) -> Bool {
  var before = State {}
  before.runs.insert("r", was)
  var after = copy before, tx = saved_state.fake_tx("", Moment.epoch())
  if now is some(row) { after.runs.put("r", row) } else { after.runs.remove("r") }
  saved_state.run_rules(before, after, edit tx)
  tx.broken_rule is none
}

test "a recorded exposure is never changed or lost" {
  expect may_become(run_with([1]), run_with([1, 2], :completed))
  expect not may_become(run_with([1]), run_with([2, 1]))
  expect not may_become(run_with([1]), run_with([]))
  expect not may_become(run_with([1]), Run { ..run_with([1]), steps: run_with([]).steps[..1] })
  expect not may_become(run_with([1]), none)
}

test "a run that has ended stays as it is" {
  expect not may_become(run_with([1], :terminated), run_with([1], :running))
  expect not may_become(run_with([1], :terminated), run_with([1, 2], :terminated))
}
