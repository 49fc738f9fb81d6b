import random

fn offset(region: Region, twelfths: Twelfths) -> Offset {
  Offset { region, stops: Stops { twelfths } }
}

fn times(plan: Plan) -> List<(Text, Int)> { plan.steps.map(step => (step.name, Int(step.ms))) }

test "a print is the base, and then one step for each region" {
  plan = for_print(10_000, [offset("sky", 4), offset("face", -4), offset("sky", 8)])
  expect times(plan) == [("base", 10_000), ("sky", 20_000), ("face", 7937)]
}

test "offsets are added up before anything is rounded" {
  // Rounding after each sixth would leave this at 3 ms.
  expect times(for_print(3, List.filled(6, offset("sky", 2)))) == [("base", 3), ("sky", 6)]
}

test "only a region's total has to be in range" {
  expect for_print(1000, [
    offset("sky", 360),
    offset("sky", 360),
    offset("sky", -360),
    offset("sky", -360),
  ]).steps[1].ms == 1000
  expect for_print(1000, [offset("sky", 360), offset("sky", 360)]) fails :time_out_of_range
  expect for_print(1000, [offset("sky", each(240, -240))]) fails :time_out_of_range
}

test "a print has at most 200 offsets" {
  expect for_print(1000, List.filled(200, offset("sky", 0))).steps.size == 2
  expect for_print(1000, List.filled(201, offset("sky", 0))) fails :too_many_offsets
}

type SmallOffset = Int where -6 <= it <= 6

test "shuffling the offsets changes no time" (drawn: [(Bool, SmallOffset); 12], seed: u64) {
  var offsets =
    drawn.map(((is_sky, twelfths)) => offset(if is_sky { "sky" } else { "sea" }, twelfths))
  before = times(for_print(9973, offsets))
  var rng = random.new(seed)
  rng.shuffle(edit offsets)
  expect times(for_print(9973, offsets)).sorted() == before.sorted()
}
