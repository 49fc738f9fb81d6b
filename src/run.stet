// The record of one sheet of paper being exposed.
import server/store
import ./lamp { Exposure }
import ./layers { Layer }
import ./light { Light }
import ./plan { Area, Step }

// A run is `interrupted` if the service crashed during it, or couldn't save its progress. If it's
// still `is_lit`, nobody knows how long that step burned.
pub type Status = running | completed | stopped | terminated | relay_failed | interrupted

// Time in the dark between two steps, for the printer to move the mask.
pub type PauseMs = Int where 0 <= it <= 3_600_000

pub data Run {
  plan_id: Text,
  started_at: Moment,
  pause_ms: PauseMs,
  areas: List<Area>,               // A copy, since the plan may gain offsets later.
  exposures: List<Exposure> = [],  // One for each step that has ended, in order.
  is_lit: Bool = false,            // Whether the lamp may be burning for the next step.
  is_stop_wanted: Bool = false,    // Unused. Without it, older releases couldn't open the data.
  status: Status = :running,
  layers: List<Layer>? = none,  // A copy too, if the plan is layered.
}

// As in a plan, the stored name is from before layers, so that older data still opens.
pub Run is store.Row { areas as "steps" }

pub fn Run.steps(self) -> List<Step> {
  claim result.size == @step_count()
  claim result.map(step => step.ms)
    == if @layers is some(all) { all.map(layer => layer.ms) } else { @areas.map(area => area.ms) }

  plan.steps_of(@areas, @layers)
}

fn Run.step_count(self) -> Int {
  if @layers is some(all) { all.size } else { @areas.size }
}

// Notes that the lamp is about to be lit for the step at `index`, which has to be the next one.
pub fn Run.begin_step(edit self, index: Int) {
  require not @is_lit, index == @exposures.size, index < @step_count()

  @is_lit = true
}

// Records the exposure of the step that has begun.
pub fn Run.record(edit self, exposure: Exposure) {
  require @is_lit
  claim @exposures == old @exposures + [exposure] and not @is_lit

  @exposures.push(exposure)
  @is_lit = false
}

// Returns the light that the step at `index` gave, or none if it hasn't ended.
pub fn Run.light_from(self, index: Int) -> Light? {
  if @exposures.get(index) is some(ended) { return ended.light }
  is_interrupted = index == @exposures.size and @is_lit and @status is not :running
  if is_interrupted { :at_least(0) } else { none }
}

// Returns the light that the area at index `area` has had so far, in a layered run.
pub fn Run.light_on(self, area: Int) -> Light {
  // Whatever each step really gave, if its record is true, this is true of those that lit the area.
  claim @layers is some(all) and every real_us: [Int] {
    if real_us.size == all.size
        and every i in 0..all.size { (@light_from(i) else light.unlit).is_true_of(real_us[i]) } {
      result.is_true_of(range_list(0, all.size)
        .sum(i => if all[i].action.lights(area) { real_us[i] } else { 0 }))
    }
  }

  // Only a step that lit the area can put its light in doubt.
  claim @layers is some(all)
    and (result is :at_least(_)) == any i in 0..all.size {
      all[i].action.lights(area) and @light_from(i) is some(:at_least(_))
    }

  layered = @layers else panic("only a layered run shows its areas")
  light.total(List.filled_by(layered.size, index => {
    if layered[index].action.lights(area) {
      @light_from(index) else light.unlit
    } else {
      light.unlit
    }
  }))
}

// Whether a step completed, but missed its time by over 50 ms and by over 5%. This isn't stored,
// so it also covers runs that older releases saved.
pub fn is_mistimed(step: Step, exposure: Exposure) -> Bool {
  if exposure.ending is not :completed { return false }
  :measured(found) = exposure.light else return false
  allowed_ms = max(50, step.ms / 20)
  found.burned_ms < step.ms - allowed_ms or found.burned_ms > step.ms + allowed_ms
}

// Whether there's a step for each exposure, including one that may be under way.
pub fn Run.fits_its_steps(self) -> Bool {
  @exposures.size + (if @is_lit { 1 } else { 0 }) <= @step_count()
}

// Whether this run could have come from `was`, without rewriting anything that had happened.
pub fn Run.follows(self, was: Run) -> Bool {
  if was.status is not :running { return self == was }
  @plan_id == was.plan_id
    and @started_at == was.started_at
    and @pause_ms == was.pause_ms
    and @areas == was.areas
    and @layers == was.layers
    and @exposures.first_items(was.exposures.size) == was.exposures[..]
}
