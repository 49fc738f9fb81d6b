// Lemmas for the proof that an ordinary strip is never refused.
part of plan

proof fn ordinary_patch_is_in_range(strip: Strip, index: Int) {
  require 0 <= index < strip.patches
  claim if strip.is_ordinary() {
    total = strip.first.twelfths + index * strip.interval.twelfths
    is_in_range(strip.base_ms, total) and rounds_to_at_least(strip.base_ms, total, 18)
  }

  if strip.is_ordinary() {
    total = strip.first.twelfths + index * strip.interval.twelfths
    timing.reaches_as_far(strip.base_ms, strip.first.twelfths, total, 18)
  }
}

proof fn ordinary_patch_is_longer(
  strip: Strip,
  index: Int,
  previous_ms: ExposureMs,
  ms: ExposureMs,
) {
  require strip.is_ordinary(), 1 <= index < strip.patches
  require is_area_time(
    strip.base_ms,
    strip.first.twelfths + (index - 1) * strip.interval.twelfths,
    previous_ms,
  )
  require is_area_time(strip.base_ms, strip.first.twelfths + index * strip.interval.twelfths, ms)
  claim previous_ms < ms

  previous = strip.first.twelfths + (index - 1) * strip.interval.twelfths
  if previous_ms < 18 {
    timing.reaches_shorter_times(strip.base_ms, previous, previous_ms + 1, 18)
  }

  timing.larger_offset_lasts_longer(
    strip.base_ms,
    previous,
    previous + strip.interval.twelfths,
    previous_ms,
    ms,
  )
}
