// The time of day. A whole day takes four minutes, and the night is the last fifth of it.
import shading { fract, smoothstep }

const day_seconds: F32 = 240
pub const sunset: F32 = 0.8

// `phase` runs from 0 at one sunrise to 1 at the next.
pub data Day { phase: F32 }

pub const mid_morning = Day { phase: 0.2 }

pub fn Day.step(edit self, seconds: F32) { @phase = fract(@phase + seconds / day_seconds) }

// From 0 by day to 1 by night.
pub fn Day.darkness(self) -> F32 {
  smoothstep(sunset - 0.04, sunset + 0.03, @phase) * smoothstep(1, 0.94, @phase)
}

// Dew falls through the night, and burns off during the morning. It runs from 0 to 1.
pub fn Day.dew(self) -> F32 {
  max(smoothstep(0.28, 0.04, @phase), smoothstep(sunset, 0.93, @phase))
}
