// What has to be true of every plan that's saved. This doesn't use the code that makes plans, so
// that a slip there isn't repeated here.
import ./plan { Offset, Plan, Step }
import ./timing { has_time }

// Whether the plan has the steps that its base and its offsets call for.
pub fn has_right_steps(saved: Plan) -> Bool {
  Plan { base_ms, kind, steps } = saved
  if steps.is_empty() { return false }
  if not steps.all(step => has_time(base_ms, step.stops.twelfths, step.ms)) { return false }
  match kind {
    :print(offsets) => has_a_step_for_each(offsets, steps) and has_totals_of(offsets, steps)
    :strip => every i in 1..steps.size { steps[i - 1].ms < steps[i].ms }
  }
}

// Whether the steps are the base's, and then one for each region, in the order they were named.
fn has_a_step_for_each(offsets: [Offset], steps: [Step]) -> Bool {
  names = steps.map(step => step.name)
  names.size >= 1
    and names[0] == "base"
    and offsets.all(offset => names.has(offset.region))
    and every i in 1..steps.size {
      position(offsets, steps[i - 1].name) < position(offsets, steps[i].name)
    }
}

fn position(offsets: [Offset], name: Str) -> Int {
  offsets.find_where(offset => offset.region == name) else -1
}

fn has_totals_of(offsets: [Offset], steps: [Step]) -> Bool {
  steps.all(step => {
    step.stops.twelfths
      == offsets.filter(offset => offset.region == step.name).sum(offset => offset.stops.twelfths)
  })
}

// Whether `now` is the plan `was`, with nothing changed but that a print may have gained offsets.
pub fn only_gains_offsets(was: Plan, now: Plan) -> Bool {
  :print(earlier) = was.kind else return now == was
  :print(offsets) = now.kind else return false
  now.base_ms == was.base_ms and offsets.first_items(earlier.size) == earlier[..]
}
