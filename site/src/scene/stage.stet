// What every shader is told about this frame: the lie of the land, the time and the light.
import shading { Rgb, Rgba, Vec2, mix, rgb, smoothstep, vec2 }
import ./land { Land }

// `time` is the time of day in seconds, and `beat` is the viewer's own seconds, which go on while
// the morning is paused. `pixel` is a pixel's width on the map. `darkness` falls from 1.0 to 0.0 as
// the day comes, and `shadow` is the shadow that's cast by something a block high.
pub data Stage {
  land: Land,
  time: F32,
  beat: F32,
  pixel: F32,
  daylight: Rgb,
  darkness: F32,
  shadow: Vec2,
}

const night = rgb(0.13, 0.17, 0.36)
const first_light = rgb(0.36, 0.31, 0.52)
const sunrise = rgb(0.95, 0.66, 0.5)
const morning = rgb(1.05, 1.0, 0.88)

pub fn Stage.new(land: Land, time: F32, beat: F32, pixel: F32) -> Stage {
  hours = time / 3600
  daylight = night
    .mix(first_light, smoothstep(6.1, 7.2, hours))
    .mix(sunrise, smoothstep(7.1, 8.0, hours))
    .mix(morning, smoothstep(7.8, 9.0, hours))
  shadow = vec2(-1, -0.3) * mix(2.2, 0.8, smoothstep(7.2, 9.3, hours))
  Stage { land, time, beat, pixel, daylight, darkness: smoothstep(8.1, 6.7, hours), shadow }
}

// How much of a pixel a shape covers, given the distance to its edge, which is negative inside.
pub fn Stage.cover(self, distance: F32) -> F32 { smoothstep(@pixel * 0.7, @pixel * -0.7, distance) }

// Paints a shape over what's there. The color that's `under` it is premultiplied.
pub fn Stage.paint(self, under: Rgba, color: Rgb, distance: F32) -> Rgba {
  under.mix(color.opaque(), @cover(distance))
}

// The light on things that have to stay easy to see before sunrise.
pub fn Stage.floodlight(self) -> Rgb { @daylight.mix(rgb(1, 0.95, 0.9), 0.55) }
