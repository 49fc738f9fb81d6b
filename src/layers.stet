// Building the light up in layers, so that several steps add up to each area's total.
import ./plan { Area }
import ./timing { ExposureMs }

// What the printer does during a step. A number is the index of an area.
pub type Action = expose | cover(Size)

pub data Layer { action: Action, ms: ExposureMs }

// Exposes the sheet for the first patch's total, and then covers one more patch for each step.
pub fn for_strip(patches: [Area]) -> List<Layer> {
  List.filled_by(patches.size, at => {
    if at == 0 { return Layer { action: :expose, ms: patches[0].ms } }
    Layer { action: :cover(at - 1), ms: patches[at].ms - patches[at - 1].ms }
  })
}
