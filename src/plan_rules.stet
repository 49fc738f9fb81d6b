// What has to be true of every plan that's saved. This doesn't use the code that makes plans, so
// that a slip there isn't repeated here.
import ./layers { Layer }
import ./plan { Area, Offset, Plan }
import ./timing { has_time }

// Whether the plan has the areas that its base and its offsets call for.
pub fn has_right_areas(saved: Plan) -> Bool {
  Plan { base_ms, kind, areas, .. } = saved
  if areas.is_empty() { return false }
  if not areas.all(area => has_time(base_ms, area.stops.twelfths, area.ms)) { return false }
  match kind {
    :print(offsets) => match_offsets(areas, offsets)
    :strip => every i in 1..areas.size { areas[i - 1].ms < areas[i].ms }
  }
}

pub fn match_offsets(areas: [Area], offsets: [Offset]) -> Bool {
  has_an_area_for_each(offsets, areas) and has_totals_of(offsets, areas)
}

// Whether the areas are the base's, and then one for each region, in the order they were named.
fn has_an_area_for_each(offsets: [Offset], areas: [Area]) -> Bool {
  names = areas.map(area => area.name)
  names.size >= 1
    and names[0] == "base"
    and offsets.all(offset => names.has(offset.region))
    and every i in 1..areas.size {
      position(offsets, areas[i - 1].name) < position(offsets, areas[i].name)
    }
}

fn position(offsets: [Offset], name: Str) -> Int {
  offsets.find_where(offset => offset.region == name) else -1
}

fn has_totals_of(offsets: [Offset], areas: [Area]) -> Bool {
  areas.all(area => {
    area.stops.twelfths
      == offsets.filter(offset => offset.region == area.name).sum(offset => offset.stops.twelfths)
  })
}

// Whether the layers that light each area add up to its total, if the plan has layers.
pub fn has_right_layers(saved: Plan) -> Bool {
  layered = saved.layers else return true
  every at, area in saved.areas { planned_light(layered, at) == area.ms }
}

fn planned_light(layered: [Layer], area: Int) -> Int {
  layered.sum(layer => if layer.action.lights(area) { layer.ms } else { 0 })
}

// Whether `now` is the plan `was`, with nothing changed but that a print may have gained offsets.
pub fn only_gains_offsets(was: Plan, now: Plan) -> Bool {
  :print(earlier) = was.kind else return now == was
  :print(offsets) = now.kind else return false
  now.base_ms == was.base_ms
    and (now.layers is none) == (was.layers is none)
    and offsets.first_items(earlier.size) == earlier[..]
}
