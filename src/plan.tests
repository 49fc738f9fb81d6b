import random

fn offset(region: Region, twelfths: Twelfths) -> Offset {
  Offset { region, stops: Stops { twelfths } }
}

fn times(plan: Plan) -> List<(Text, Int)> { plan.areas.map(area => (area.name, Int(area.ms))) }

test "a print is the base, and then one area for each region" {
  plan = for_print(10_000, [offset("sky", 4), offset("face", -4), offset("sky", 8)])
  expect times(plan) == [("base", 10_000), ("sky", 20_000), ("face", 7937)]
}

test "offsets are added up before anything is rounded" {
  // Rounding after each sixth would leave this at 3 ms.
  expect times(for_print(3, List.filled(6, offset("sky", 2)))) == [("base", 3), ("sky", 6)]
}

test "only a region's total has to be in range" {
  expect for_print(1000, [
    offset("sky", 360),
    offset("sky", 360),
    offset("sky", -360),
    offset("sky", -360),
  ]).areas[1].ms == 1000
  expect for_print(1000, [offset("sky", 360), offset("sky", 360)]) fails :time_out_of_range
  expect for_print(1000, [offset("sky", each(240, -240))]) fails :time_out_of_range
}

test "a print has at most 200 offsets" {
  expect for_print(1000, List.filled(200, offset("sky", 0))).areas.size == 2
  expect for_print(1000, List.filled(201, offset("sky", 0))) fails :too_many_offsets
}

type SmallOffset = Int where -6 <= it <= 6

test "shuffling the offsets changes no time" (drawn: [(Bool, SmallOffset); 12], seed: u64) {
  var offsets =
    drawn.map(((is_sky, twelfths)) => offset(if is_sky { "sky" } else { "sea" }, twelfths))
  before = times(for_print(9973, offsets))
  var rng = random.new(seed)
  rng.shuffle(edit offsets)
  expect times(for_print(9973, offsets)).sorted() == before.sorted()
}

fn strip(base_ms: ExposureMs, first: Twelfths, interval: Twelfths, patches: PatchCount) -> Plan {
  for_strip(Strip {
    base_ms,
    first: Stops { twelfths: first },
    interval: Stops { twelfths: interval },
    patches,
  })
}

test "a strip goes up in thirds or sixths" {
  expect strip(10_000, -4, 4, 5).areas.map(area => Int(area.ms))
    == [7937, 10_000, 12_599, 15_874, 20_000]
  expect times(strip(10_000, 0, 2, 2)) == [("patch 1", 10_000), ("patch 2", 11_225)]
}

test "a strip whose times wouldn't increase is refused" {
  expect strip(10_000, 0, each(0, -4), 2) fails :not_increasing
  expect strip(5, 0, 2, 3) fails :not_increasing  // 5.61 ms and 6.30 ms both round to 6.
}

test "17 ms is the longest time that two patches can share" {
  expect strip(33, -12, 1, 2) fails :not_increasing                         // 16.5 ms and 17.48 ms
  expect times(strip(35, -12, 1, 2)) == [("patch 1", 18), ("patch 2", 19)]  // 17.5 ms and 18.54 ms
}

// The proof that a strip is accepted starts at 18 ms, so this tries the short ones.
test "a short strip is only refused if two of its times would be the same" {
  for base_ms in 1..=18 {
    for interval in 1..=12 {
      exact = [0, 1, 2, 3].map(i => F64(base_ms) * F64(2).pow(F64(i * interval) / 12.0))
      rounded = exact.map(ms => ms.round())
      if [1, 2, 3].any(i => rounded[i - 1] == rounded[i]) {
        expect strip(base_ms, 0, interval, 4) fails :not_increasing
      } else {
        expect strip(base_ms, 0, interval, 4).areas.map(area => F64(area.ms)) == rounded
      }
    }
  }
}

// From 9 ms up, a sixth of a stop is more than a millisecond.
test "a strip in sixths is accepted from a base of 9 ms or more" {
  for base_ms in 9..=300 { expect strip(base_ms, 0, 2, 13).areas[12].ms == 4 * base_ms }
}

test "a strip can't run past a day" { expect strip(max_ms / 2, 0, 12, 3) fails :time_out_of_range }
