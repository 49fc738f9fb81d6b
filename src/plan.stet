// A plan is what a printer wants exposed on one sheet of paper, as steps in order.
part proofs/plan

import json { Json }
import server/store
import ./layers { Layer, time_dodged, time_on }
import ./plan_rules
import ./stops { Stops }
import ./timing {
  ExposureMs, Twelfths, is_in_range, is_area_time, max_ms, rounds_to_at_least, area_time,
}

pub const max_offsets = 200

const base_name = "base"

pub type Region = Text
  where 1 <= it.char_count() <= 100 and it != base_name,
    "must have 1 to 100 characters, and can't be \"base\""

// A burn if it's positive, and a dodge if it's negative. One region may have several.
pub data Offset is Json { region: Region, stops: Stops }

// A patch of a strip, or a print's base or region. `ms` is its total light.
pub data Area { name: Text, stops: Stops, ms: ExposureMs }

// One burn of the lamp, as it's shown. It has an `action` if it's a layer, and otherwise `stops`.
pub data Step { action: Text? = none, name: Text, stops: Stops? = none, ms: ExposureMs }

pub type PatchCount = Int where 1 <= it <= 100

// A test strip, whose first patch is `first` from the base. Each one after that adds `interval`.
pub data Strip is Json {
  base_ms: ExposureMs,
  first: Stops = Stops { twelfths: 0 },
  interval: Stops,
  patches: PatchCount,
  layered: Bool = false,
}

// A print keeps its offsets, so that its areas can be worked out afresh when one is added.
pub type Kind = print(List<Offset>) | strip

pub data Plan { base_ms: ExposureMs, kind: Kind, areas: List<Area>, layers: List<Layer>? = none }

// Areas were called steps until there were layers, and the data is still stored under that name.
pub Plan is store.Row { areas as "steps" }

// Without layers, each area has a step of its own, with the rest of the sheet masked.
pub fn steps_of(areas: [Area], layered: List<Layer>?) -> List<Step> {
  claim if layered is some(all) {
    result.size == all.size and every i, step in result { step.ms == all[i].ms }
  } else {
    result.size == areas.size and every i, step in result {
      step.name == areas[i].name and step.stops == areas[i].stops and step.ms == areas[i].ms
    }
  }

  if layered is some(all) { return all.map(layer => layer_step(areas, layer)) }
  areas.map(area => Step { name: area.name, stops: area.stops, ms: area.ms })
}

fn layer_step(areas: [Area], layer: Layer) -> Step {
  match layer.action {
    :expose => Step { action: "expose", name: "sheet", ms: layer.ms }
    :cover(at) => Step { action: "cover", name: areas[at].name, ms: layer.ms }
    :dodge(at) => Step { action: "dodge", name: areas[at].name, ms: layer.ms }
    :burn(at) => Step { action: "burn", name: areas[at].name, ms: layer.ms }
  }
}

pub type Refusal =
  | time_out_of_range
  | too_many_offsets
  | not_increasing
  | not_a_print
  | dodges_too_long

// All that was added to one region, in twelfths of a stop.
spec fn added_to(offsets: [Offset], name: Str) -> Int {
  offsets.filter(offset => offset.region == name).sum(offset => offset.stops.twelfths)
}

// The index of a region's first offset, or -1 for a name that has none, such as the base's.
spec fn first_named(offsets: [Offset], name: Str) -> Int {
  offsets.find_where(offset => offset.region == name) else -1
}

// Plans an area for the base, and then one for each region, in the order they were first named.
pub fn for_print(base_ms: ExposureMs, offsets: [Offset]) -> Plan {
  // It's accepted unless it has too many offsets, or a region's time is out of range.
  claim succeeds
    == (offsets.size <= 200
      and every offset in offsets { is_in_range(base_ms, added_to(offsets, offset.region)) })

  claim if succeeds {
    result.base_ms == base_ms and result.kind is :print(kept) and kept[..] == offsets
  }

  claim if succeeds { result.layers is none }

  // The base comes first, and every region has an area.
  claim if succeeds {
    result.areas.size >= 1 and result.areas[0].name == "base" and result.areas[0].ms == base_ms
  }

  claim if succeeds {
    every offset in offsets { result.areas.map(area => area.name).has(offset.region) }
  }

  // They're in order, so no region has two areas, and there's none that wasn't asked for.
  claim if succeeds {
    every i in 1..result.areas.size {
      first_named(offsets, result.areas[i - 1].name) < first_named(offsets, result.areas[i].name)
    }
  }

  claim if succeeds {
    every area in result.areas {
      area.stops.twelfths == added_to(offsets, area.name)
        and is_area_time(base_ms, area.stops.twelfths, area.ms)
    }
  }

  // This follows from the rest, but the proof of the store's rule doesn't find it by itself.
  claim if succeeds { plan_rules.match_offsets(result.areas, offsets) }

  if offsets.size > max_offsets { fail Refusal.too_many_offsets }
  names = area_names(offsets)
  prove added_to(offsets, "base") == 0
  proof timing.no_offset_gives_the_base(base_ms)
  areas = names.map(name => timed_area(name, base_ms, total_offset(offsets, name)))
  prove every i in 0..names.size { areas[i].name == names[i] }
  prove areas.map(area => area.name) == names
  Plan { base_ms, kind: :print(offsets), areas }
}

// Plans the same areas, and then the layers that build them up.
pub fn for_layered_print(base_ms: ExposureMs, offsets: [Offset]) -> Plan {
  // A print that's within the limits is refused exactly when its dodges don't fit in its base.
  claim succeeds
    == (for_print(base_ms, offsets) succeeds
      and time_dodged(base_ms, for_print(base_ms, offsets).areas) <= base_ms)

  claim if succeeds {
    Plan { ..result, layers: none } == for_print(base_ms, offsets)
  }

  // The steps that light an area add up to base × 2^offset.
  claim if succeeds {
    result.layers is some(layered) and every at, area in result.areas {
      is_area_time(base_ms, added_to(offsets, area.name), time_on(layered, at))
    }
  }

  plain = for_print(base_ms, offsets)
  Plan { ..plain, layers: layers.for_print(plain.areas) else fail Refusal.dodges_too_long }
}

pub fn Plan.with_offset(self, offset: Offset) -> Plan {
  // It's the print that all its offsets would have made at once, layered if it was before.
  claim if @kind is :print(offsets) {
    all = offsets + [offset]
    if @layers is none {
      succeeds == for_print(@base_ms, all) succeeds
        and if succeeds { result == for_print(@base_ms, all) }
    } else {
      succeeds == for_layered_print(@base_ms, all) succeeds
        and if succeeds { result == for_layered_print(@base_ms, all) }
    }
  } else {
    fails
  }

  :print(offsets) = @kind else fail Refusal.not_a_print
  all = offsets + [offset]
  if @layers is none { for_print(@base_ms, all) } else { for_layered_print(@base_ms, all) }
}

// Whether a strip goes up, from a first patch of 18 ms or more to a last one of a day or less.
spec fn Strip.is_ordinary(self) -> Bool {
  last = @first.twelfths + (@patches - 1) * @interval.twelfths
  @interval.twelfths > 0
    and rounds_to_at_least(@base_ms, @first.twelfths, 18)
    and not rounds_to_at_least(@base_ms, last, max_ms + 1)
}

// Plans an area for each patch. Very short times can round to the same millisecond, and such a
// strip is refused, since nudging a time would put it off its stop.
pub fn for_strip(strip: Strip) -> Plan {
  claim if strip.is_ordinary() { succeeds }
  claim if succeeds { result.base_ms == strip.base_ms and result.kind is :strip }
  claim if succeeds { result.areas.size == strip.patches }
  claim if succeeds {
    every i, area in result.areas {
      area.stops.twelfths == strip.first.twelfths + i * strip.interval.twelfths
        and is_area_time(strip.base_ms, area.stops.twelfths, area.ms)
    }
  }

  claim if succeeds {
    every i in 1..result.areas.size { result.areas[i - 1].ms < result.areas[i].ms }
  }

  // If it's layered, the steps that light a patch add up to that patch's time.
  claim if succeeds { (result.layers is not none) == strip.layered }
  claim if succeeds and result.layers is some(layered) {
    every at, area in result.areas { time_on(layered, at) == area.ms }
  }

  var areas = List<Area>()
  for i in 0..strip.patches {
    invariant areas.size == i
    invariant every j, done in areas {
      done.stops.twelfths == strip.first.twelfths + j * strip.interval.twelfths
        and is_area_time(strip.base_ms, done.stops.twelfths, done.ms)
    }

    // The test below keeps this true of any strip. The steps around it show that an ordinary strip
    // always passes that test.
    invariant every j in 1..areas.size { areas[j - 1].ms < areas[j].ms }

    total = strip.first.twelfths + i * strip.interval.twelfths
    proof ordinary_patch_is_in_range(strip, i)
    area = timed_area("patch {i + 1}", strip.base_ms, total)
    prove if strip.is_ordinary() and i > 0 { areas[i - 1].ms < area.ms } by {
      ordinary_patch_is_longer(strip, i, areas[i - 1].ms, area.ms)
    }

    if areas.last() is some(previous) and area.ms <= previous.ms { fail Refusal.not_increasing }
    areas.push(area)
  }

  layered = if strip.layered { layers.for_strip(areas) } else { none }
  Plan { base_ms: strip.base_ms, kind: :strip, areas, layers: layered }
}

fn area_names(offsets: [Offset]) -> List<Text> {
  claim result.size >= 1 and result[0] == "base"
  claim every offset in offsets { result.has(offset.region) }
  claim every i in 1..result.size {
    first_named(offsets, result[i - 1]) < first_named(offsets, result[i])
  }

  claim every i in 1..result.size {
    any offset in offsets { offset.region == result[i] }
  }

  var names: List<Text> = [base_name]
  for at, offset in offsets {
    invariant every name in names { first_named(offsets, name) < at }

    names.push_unique(offset.region)
  }

  names
}

// Nothing is rounded until all of a region's offsets have been added up.
fn total_offset(offsets: [Offset], name: Str) -> Int {
  claim result == added_to(offsets, name)

  offsets.sum(offset => if offset.region == name { offset.stops.twelfths } else { 0 })
}

fn timed_area(name: Str, base_ms: ExposureMs, total: Int) -> Area {
  claim succeeds == is_in_range(base_ms, total)
  claim if succeeds {
    result.name == name
      and result.stops.twelfths == total
      and is_area_time(base_ms, total, result.ms)
  }

  proof timing.thirty_stops_is_enough(base_ms, total)
  twelfths = Twelfths.of(total) else fail Refusal.time_out_of_range
  ms = area_time(base_ms, twelfths) else fail Refusal.time_out_of_range
  Area { name, stops: Stops { twelfths }, ms }
}

// However the same offsets are ordered, a region has the same total.
pub proof fn order_is_ignored(base_ms: ExposureMs, a: [Offset], b: [Offset]) {
  require is_permutation(a, b)
  require for_print(base_ms, a) succeeds, for_print(base_ms, b) succeeds

  claim every x in for_print(base_ms, a).areas {
    every y in for_print(base_ms, b).areas {
      if x.name == y.name { x.ms == y.ms }
    }
  }
}

// Nor does their order change how long a layered print's steps light a region.
pub proof fn order_is_ignored_in_layers(base_ms: ExposureMs, a: [Offset], b: [Offset]) {
  require is_permutation(a, b)
  require for_layered_print(base_ms, a) succeeds, for_layered_print(base_ms, b) succeeds

  spec x = for_layered_print(base_ms, a)
  spec y = for_layered_print(base_ms, b)
  claim x.layers is some(x_layers) and y.layers is some(y_layers) and every i in 0..x.areas.size {
    every j in 0..y.areas.size {
      if x.areas[i].name == y.areas[j].name { time_on(x_layers, i) == time_on(y_layers, j) }
    }
  }

  order_is_ignored(base_ms, a, b)
}
