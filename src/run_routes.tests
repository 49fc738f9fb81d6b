import ./lamp { Ending, Exposure }
import ./light { Light, Measurement }
import ./plan
import ./timing { ExposureMs }

// Returns the marks of a saved run that has one step, and of that step.
fn marks(ms: ExposureMs, ending: Ending, light: Light) -> (Bool?, Bool?) {
  areas: List<plan.Area> = [plan.Area { name: "base", stops: Stops { twelfths: 0 }, ms }]
  exposures: List<Exposure> = [Exposure { ending, light }]
  shown = view("r", Run { plan_id: "p", started_at: Moment.epoch(), pause_ms: 0, areas, exposures })
  (shown.mistimed, shown.steps[0].mistimed)
}

fn burned(burned_ms: Int) -> Light {
  :measured(Measurement { burned_ms, margin_ms: each(0, 2000) })
}

test "a step is mistimed if it's out by over 50 ms and over 5%, whatever its margin" {
  expect marks(100, :completed, burned(each(50, 150))) == (none, none)
  expect marks(100, :completed, burned(each(49, 151))) == (true, true)
  expect marks(10_000, :completed, burned(each(9500, 10_500))) == (none, none)
  expect marks(10_000, :completed, burned(each(9499, 10_501))) == (true, true)
}

test "only a completed step is mistimed" {
  expect marks(10_000, each(:cut_short, :relay_failed), burned(3000)) == (none, none)
  expect marks(10_000, :relay_failed, :at_least(3000)) == (none, none)
}
