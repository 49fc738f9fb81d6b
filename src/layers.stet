// Building the light up in layers, so that several steps add up to each area's total.
import ./plan { Area }
import ./timing { ExposureMs }

// What the printer does during a step. A number is the index of an area.
pub type Action = expose | cover(Size) | dodge(Size) | burn(Size)

// Whether the step lights the area at this index. Patches that were covered earlier stay covered.
pub fn Action.lights(self, area: Int) -> Bool {
  match self {
    :expose => true
    :cover(patch) => area > patch
    :dodge(region) => area != region
    :burn(region) => area == region
  }
}

pub data Layer { action: Action, ms: ExposureMs }

// Exposes the sheet for the first patch's total, and then covers one more patch for each step.
pub fn for_strip(patches: [Area]) -> List<Layer> {
  List.filled_by(patches.size, at => {
    if at == 0 { return Layer { action: :expose, ms: patches[0].ms } }
    Layer { action: :cover(at - 1), ms: patches[at].ms - patches[at - 1].ms }
  })
}

// Exposes the sheet, then dodges each region that's under the base, and then burns each that's over
// it. The first area is the base. Returns none if the dodges don't fit in it.
pub fn for_print(areas: [Area]) -> List<Layer>? {
  base_ms = areas[0].ms
  dodged_ms = areas.sum(area => max(base_ms - area.ms, 0))
  if dodged_ms > base_ms { return none }

  var layers = List<Layer>()
  if dodged_ms < base_ms {
    layers.push(Layer { action: :expose, ms: base_ms - dodged_ms })
  }

  for at, area in areas {
    if area.ms < base_ms {
      layers.push(Layer { action: :dodge(at), ms: base_ms - area.ms })
    }
  }

  for at, area in areas {
    if area.ms > base_ms {
      layers.push(Layer { action: :burn(at), ms: area.ms - base_ms })
    }
  }

  layers
}
