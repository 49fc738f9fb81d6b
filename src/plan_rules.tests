// Each rule has to refuse a bad change to the stored plans, since one that allowed everything would
// be proved too.
import server/saved_state
import ./layers { Action }
import ./plan { Strip }
import ./state { State }
import ./stops { Stops }
import ./timing { ExposureMs, Twelfths }

const wrong_areas = "a plan's areas match its base and offsets"
const wrong_layers = "a plan's layers add up to each area's total"
const rewritten = "a plan only ever gains offsets"

// Returns the rule that's broken if a plan is added, replaced or removed.
fn broken_by(was: Plan?, now: Plan?) -> Text? {
  var before = State {}
  if was is some(row) { before.plans.insert("p", row) }
  var after = copy before, tx = saved_state.fake_tx("", Moment.epoch())
  if now is some(row) { after.plans.put("p", row) } else { after.plans.remove("p") }
  saved_state.run_rules(before, after, edit tx)
  broken = try tx.broken_rule
  copy Str(broken.text())
}

fn area(name: Str, twelfths: Twelfths, ms: ExposureMs) -> Area {
  Area { name, stops: Stops { twelfths }, ms }
}

const burn = Offset { region: "sky", stops: Stops { twelfths: 6 } }
const dodge = Offset { region: "face", stops: Stops { twelfths: -12 } }

fn print_with(areas: [Area]) -> Plan {
  Plan { base_ms: 1000, kind: :print([burn, dodge, burn]), areas }
}

fn strip_with(areas: [Area]) -> Plan { Plan { base_ms: 1000, kind: :strip, areas } }

test "a saved print has just the areas that its offsets call for" {
  base = area("base", 0, 1000)
  sky = area("sky", 12, 2000)
  face = area("face", -12, 500)
  expect broken_by(none, print_with([base, sky, face])) is none

  bad: List<List<Area>> = [
    [],
    [sky, face],
    [base, sky],
    [base, face, sky],
    [base, sky, sky, face],
    [base, sky, face, area("sea", 0, 1000)],
    [area("base", 12, 2000), sky, face],
    [base, area("sky", 6, 1414), face],
    [base, area("sky", 12, 1999), face],
    [base, area("sky", 12, 2001), face],
  ]

  for areas in bad { expect broken_by(none, print_with(areas)) == wrong_areas }
}

test "a saved strip's times are right, and increase" {
  first = area("patch 1", 0, 1000)
  second = area("patch 2", 4, 1260)
  expect broken_by(none, strip_with([first, second])) is none

  bad: List<List<Area>> = [[], [second, first], [first, first], [first, area("patch 2", 4, 1259)]]
  for areas in bad { expect broken_by(none, strip_with(areas)) == wrong_areas }
}

test "a print's areas have to follow a new offset" {
  was = plan.for_print(1000, [burn])
  expect broken_by(was, was.with_offset(each(burn, dodge))) is none
  expect broken_by(was, Plan { ..was, kind: :print([burn, each(burn, dodge)]) }) == wrong_areas
}

test "a plan is never removed, and keeps its base and its offsets" {
  print = plan.for_print(1000, [burn])
  strip = strip_with([area("patch 1", 0, 1000)])
  expect broken_by(each(print, strip), none) == rewritten
  expect broken_by(print, plan.for_print(2000, [burn])) == rewritten
  expect broken_by(print, plan.for_print(1000, [])) == rewritten
  expect broken_by(print, plan.for_print(1000, [dodge, burn])) == rewritten
  expect broken_by(print, strip) == rewritten and broken_by(strip, print) == rewritten
  expect broken_by(strip, strip_with([area("patch 1", 12, 2000)])) == rewritten
}

fn with_layers(plain: Plan, steps: [(Action, ExposureMs)]) -> Plan {
  Plan { ..plain, layers: steps.map(((action, ms)) => Layer { action, ms }) }
}

test "a saved print's layers add up to each area's total" {
  print = plan.for_print(1000, [burn, dodge])  // The sky gets 1414 ms, and the face 500.
  good = with_layers(print, [(:expose, 500), (:dodge(2), 500), (:burn(1), 414)])
  expect broken_by(none, good) is none

  bad: List<List<(Action, ExposureMs)>> = [
    [],
    [(:expose, 500), (:dodge(2), 500)],
    [(:expose, 1000), (:dodge(2), 500), (:burn(1), 414)],
    [(:expose, 500), (:dodge(2), 500), (:burn(1), 1414)],
    [(:expose, 500), (:dodge(1), 500), (:burn(2), 414)],
  ]

  for steps in bad {
    expect broken_by(none, with_layers(print, steps)) == wrong_layers
  }

  expect broken_by(good, good.with_offset(burn)) is none
  expect broken_by(good, Plan { ..good.with_offset(burn), layers: good.layers }) == wrong_layers
}

test "a saved strip's layers add up to each patch's total" {
  strip = strip_with([area("patch 1", 0, 1000), area("patch 2", 4, 1260)])
  expect broken_by(none, with_layers(strip, [(:expose, 1000), (:cover(0), 260)])) is none
  expect broken_by(none, with_layers(strip, [(:expose, 1000), (:cover(1), 260)])) == wrong_layers
  expect broken_by(none, with_layers(strip, [(:expose, 1000), (:cover(0), 1260)])) == wrong_layers
}

test "a plan is layered, or not, for life" {
  plain = each(plan.for_print(1000, []), strip_with([area("patch 1", 0, 1000)]))
  layered = with_layers(plain, [(:expose, 1000)])
  expect broken_by(plain, layered) == rewritten and broken_by(layered, plain) == rewritten
}
