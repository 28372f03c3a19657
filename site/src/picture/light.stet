// The light that everything in the picture is colored by, from dawn to moonlight.
import math { pi }
import shading { Rgb, Vec2, direction, mix, noise, rgb, smoothstep, vec2 }
import ../rules/day { Day, sunset }
import ./lanterns

// At night, `sun` is the moon. `shadow` is how far a shadow falls from its cause, for each cell of
// height. `lamp` is where the gardener's light is. `pixel` is the width of one pixel, in cells.
pub data Light {
  sun: Rgb,
  sky: Rgb,
  shadow: Vec2,
  darkness: F32,
  dew: F32,
  lamp: Vec2,
  time: F32,
  pixel: F32,
}

pub fn Light.new(today: Day, lamp: Vec2, time: F32, pixel: F32) -> Light {
  // The moon swings the shadows back to where the sun will pick them up again.
  (progress, darkness) = (today.phase / sunset, today.darkness())
  swing = if progress < 1 { progress } else { (1 - today.phase) / (1 - sunset) }
  height = (swing * pi).sin()

  evening = smoothstep(0.3, 0.7, swing)
  low_sun = rgb(0.95, 0.68, 0.56).mix(rgb(1.35, 0.66, 0.26), evening)
  low_sky = rgb(0.34, 0.38, 0.56).mix(rgb(0.3, 0.27, 0.44), evening)
  daytime = smoothstep(0.1, 0.7, height)
  Light {
    sun: low_sun.mix(rgb(1.15, 0.95, 0.66), daytime).mix(rgb(0.1, 0.19, 0.42), darkness),
    sky: low_sky.mix(rgb(0.36, 0.42, 0.52), daytime).mix(rgb(0.045, 0.08, 0.22), darkness),
    shadow: direction(mix(2.7, 0.4, swing)) * mix(1.35, 0.62, height),
    darkness,
    dew: today.dew(),
    lamp,
    time,
    pixel,
  }
}

// The light at a point that gets this share of the sun.
pub fn Light.falling(self, point: Vec2, sunshine: F32) -> Rgb {
  daylight = @sky + @sun * sunshine
  if @darkness == 0 { return daylight }
  lamplight = rgb(1.25, 1.0, 0.62) / (1 + (point - @lamp).length_squared() / 420).powi(2)
  daylight + (lamplight + lanterns.glow(point, @time)) * @darkness
}

pub fn Light.toward_sun(self) -> Vec2 { @shadow.normalize_or_zero() * -1.0 }

// Mist lies over the yard in slow banks for as long as the dew does.
pub fn Light.through_mist(self, color: Rgb, point: Vec2) -> Rgb {
  drifted = point * vec2(0.022, 0.04) - vec2(@time * 0.04, 0)
  banks =
    smoothstep(0.3, 0.9, noise(drifted) * 0.7 + noise(drifted * 2.7 + vec2(0, @time * 0.05)) * 0.3)
  color.mix(@sky + @sun * 0.45, banks * @dew.powi(2) * 0.085)
}

test "night is far darker than noon, except by a lantern or the gardener's lamp" {
  (noon, night) =
    (Light(Day { phase: 0.4 }, vec2(30, 20), 0, 1), Light(Day { phase: 0.9 }, vec2(30, 20), 0, 1))
  expect 0.1 < night.falling(vec2(90, 80), 1).g < noon.falling(vec2(90, 80), 1).g / 4
  expect night.falling(vec2(32, 20), 1).r > 1 and night.falling(lanterns.places[0], 1).r > 1
}

test "the light never jumps, even from one day to the next" {
  for k in 0..1000 {
    now = Light(Day { phase: F32(k) / 1000 }, Vec2.zero(), 0, 1)
    next = Light(Day { phase: F32((k + 1) % 1000) / 1000 }, Vec2.zero(), 0, 1)
    expect (now.sun.r - next.sun.r).abs() < 0.05 and (now.shadow - next.shadow).length() < 0.05
  }
}
