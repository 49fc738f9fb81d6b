// How long a step lasts.

pub const max_ms = 86_400_000  // A day is far longer than any exposure.

pub type ExposureMs = Int where 1 <= it <= max_ms
