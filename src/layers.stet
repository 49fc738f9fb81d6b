// Building the light up in layers, so that several steps add up to each area's total.
import ./plan { Area }
import ./timing { ExposureMs }

// What the printer does during a step. A number is the index of an area.
pub type Action = expose | cover(Size) | dodge(Size) | burn(Size)

// Whether the step lights the area at this index. Patches that were covered earlier stay covered.
pub fn Action.lights(self, area: Int) -> Bool {
  match self {
    :expose => true
    :cover(patch) => area > patch
    :dodge(region) => area != region
    :burn(region) => area == region
  }
}

pub data Layer { action: Action, ms: ExposureMs }

// How long the layers light the area at this index, all told.
pub spec fn time_on(layers: [Layer], area: Int) -> Int {
  layers.sum(layer => if layer.action.lights(area) { layer.ms } else { 0 })
}

// Exposes the sheet for the first patch's total, and then covers one more patch for each step.
pub fn for_strip(patches: [Area]) -> List<Layer> {
  proved require patches.size >= 1
  proved require every i in 1..patches.size { patches[i - 1].ms < patches[i].ms }

  claim every at, patch in patches { time_on(result, at) == patch.ms }
  claim result.size == patches.size and result[0].action is :expose
  claim every i in 1..result.size { result[i].action is :cover(patch) and patch == i - 1 }

  var layers: List<Layer> = [Layer { action: :expose, ms: patches[0].ms }]
  for next in 1..patches.size {
    invariant every at in 0..patches.size { time_on(layers, at) == patches[min(at, next - 1)].ms }

    layers.push(Layer { action: :cover(next - 1), ms: patches[next].ms - patches[next - 1].ms })
  }

  layers
}

// How long a print's dodges last, all told. Its first area is the base.
pub spec fn time_dodged(base_ms: Int, areas: [Area]) -> Int {
  areas.sum(area => if area.ms < base_ms { base_ms - area.ms } else { 0 })
}

// Whether a print's step may come before another.
spec fn comes_before(earlier: Action, later: Action) -> Bool {
  match (earlier, later) {
    (:expose, :dodge(_) | :burn(_)) | (:dodge(_), :burn(_)) => true
    (:dodge(a), :dodge(b)) | (:burn(a), :burn(b)) => a < b
    else => false
  }
}

// Whether a print's step makes up just the difference between its region and the base.
spec fn is_called_for(layer: Layer, areas: [Area]) -> Bool {
  match layer.action {
    :expose => true
    :cover(_) => false
    :dodge(at) => at < areas.size and layer.ms == areas[0].ms - areas[at].ms
    :burn(at) => at < areas.size and layer.ms == areas[at].ms - areas[0].ms
  }
}

// Exposes the sheet, then dodges each region that's under the base, and then burns each that's over
// it. The first area is the base. Returns none if the dodges don't fit in it.
pub fn for_print(areas: [Area]) -> List<Layer>? {
  proved require areas.size >= 1

  claim (result is none) == (time_dodged(areas[0].ms, areas) > areas[0].ms)
  claim if result is some(made) {
    every at, area in areas { time_on(made, at) == area.ms }
  }

  claim if result is some(made) {
    every layer in made { is_called_for(layer, areas) }
  }

  claim if result is some(made) {
    every i in 1..made.size { comes_before(made[i - 1].action, made[i].action) }
  }

  base_ms = areas[0].ms
  dodged_ms = areas.sum(area => max(base_ms - area.ms, 0))
  if dodged_ms > base_ms { return none }

  var layers = List<Layer>()
  if dodged_ms < base_ms {
    layers.push(Layer { action: :expose, ms: base_ms - dodged_ms })
  }

  for at, area in areas {
    invariant every i, each_area in areas {
      time_on(layers, i)
        == base_ms
          - dodged_ms
          + time_dodged(base_ms, areas[..at])
          - if i < at { max(base_ms - each_area.ms, 0) } else { 0 }
    }

    invariant every layer in layers { comes_before(layer.action, :dodge(at)) }

    if area.ms < base_ms {
      layers.push(Layer { action: :dodge(at), ms: base_ms - area.ms })
    }
  }

  for at, area in areas {
    invariant every i, each_area in areas {
      time_on(layers, i) == if i < at { each_area.ms } else { min(each_area.ms, base_ms) }
    }

    invariant every layer in layers { comes_before(layer.action, :burn(at)) }

    if area.ms > base_ms {
      layers.push(Layer { action: :burn(at), ms: area.ms - base_ms })
    }
  }

  layers
}
