// These times were worked out separately, to 60 digits.
expect area_time(10_000, 4) == 12_599
expect area_time(10_000, 2) == 11_225
expect area_time(10_000, -2) == 8909
expect area_time(10_000, -4) == 7937
expect area_time(12_000, 6) == 16_971

test "a half rounds up" {
  expect area_time(1001, -12) == 501
  expect area_time(1, -12) == 1
}

test "a time has to be from a millisecond to a day" {
  expect area_time(1, -13) is none
  expect area_time(max_ms, -328) == 1 and area_time(max_ms, -329) is none
  expect area_time(max_ms / 2, 12) == max_ms and area_time(max_ms / 2 + 1, 12) is none
  expect area_time(1, 360) is none and area_time(max_ms, -360) is none
}

test "no offset gives the base, and a stop doubles it" (base: ExposureMs) {
  expect area_time(base, 0) == base
  expect area_time(base, 12) == ExposureMs.of(2 * base)
}

test "agrees with floating point" (base: ExposureMs, twelfths: Twelfths) {
  exact = F64(base) * F64(2).pow(F64(twelfths) / 12.0)
  if area_time(base, twelfths) is some(ms) {
    expect (F64(ms) - exact).abs() <= 0.500001
  } else {
    expect exact < 0.5 or exact >= F64(max_ms) + 0.5
  }
}
