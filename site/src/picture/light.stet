// The light that everything in the picture is colored by.
import shading { Rgb, Vec2, rgb, vec2 }

// `shadow` is how far a shadow falls from its cause, for each cell of height. `pixel` is the width
// of one pixel, in cells.
pub data Light { sun: Rgb, sky: Rgb, shadow: Vec2, time: F32, pixel: F32 }

pub fn Light.new(time: F32, pixel: F32) -> Light {
  Light {
    sun: rgb(1.15, 0.95, 0.66),
    sky: rgb(0.36, 0.42, 0.52),
    shadow: vec2(0.6, 0.5),
    time,
    pixel,
  }
}

// The light on something that gets this share of the sun.
pub fn Light.falling(self, sunshine: F32) -> Rgb { @sky + @sun * sunshine }

pub fn Light.toward_sun(self) -> Vec2 { @shadow.normalize_or_zero() * -1.0 }
