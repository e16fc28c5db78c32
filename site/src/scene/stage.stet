// What every shader is told about this frame: the lie of the land, the time and the light.
import gpu { Buffer }
import graphics { Blend, Fragment, RenderPass }
import shading { Quad, Rgb, Rgba, Vec2, mix, rgb, smoothstep, vec2 }
import ../rules/hours { day_ends }
import ./land { Land }

// `time` is the time of day in seconds, and `beat` is the viewer's own seconds, which go on while
// the morning is paused. `pixel` is a pixel's width on the map. `darkness` falls from 1.0 to 0.0 as
// the day comes, and `shadow` is the shadow that's cast by something a block high.
pub data Stage {
  land: Land,
  time: F32,
  beat: F32,
  pixel: F32,
  daylight: Rgb,
  darkness: F32,
  shadow: Vec2,
  spotlit_bus: u32? = none,
  school_opacity: F32 = 1,
}

const night = rgb(0.05, 0.085, 0.3)
const first_light = rgb(0.13, 0.19, 0.56)
const sunrise = rgb(0.8, 0.68, 0.62)
const morning = rgb(0.95, 1.0, 0.9)

pub fn Stage.new(land: Land, time: F32, beat: F32, pixel: F32) -> Stage {
  // In the last minutes the light fades back to night, ready for the next morning.
  hours = mix(time / 3600, 6, ending_at(time))
  daylight = night
    .mix(first_light, smoothstep(6.1, 7.2, hours))
    .mix(sunrise, smoothstep(7.15, 8.0, hours))
    .mix(morning, smoothstep(7.8, 9.0, hours))
  shadow = vec2(-1, -0.3) * mix(2.2, 0.8, smoothstep(7.2, 9.3, hours))
  Stage { land, time, beat, pixel, daylight, darkness: smoothstep(8.1, 6.7, hours), shadow }
}

// This rises from 0.0 to 1.0 as the morning ends.
pub fn Stage.ending(self) -> F32 { ending_at(@time) }

fn ending_at(time: F32) -> F32 { smoothstep(F32(day_ends) - 900, F32(day_ends), time) }

// How much of a pixel a shape covers, given the distance to its edge, which is negative inside.
pub fn Stage.cover(self, distance: F32) -> F32 { smoothstep(@pixel * 0.7, @pixel * -0.7, distance) }

// Paints a shape over what's there. The color that's `under` it is premultiplied.
pub fn Stage.paint(self, under: Rgba, color: Rgb, distance: F32) -> Rgba {
  under.mix(color.opaque(), @cover(distance))
}

// The light on things that have to stay easy to see before sunrise.
pub fn Stage.floodlight(self) -> Rgb { @daylight.mix(rgb(1, 0.95, 0.9), 0.55) }

// Something that's cut out of a quad by a shader.
pub trait Figure {
  quad(self, stage: Stage) -> Quad
  color_at(self, pixel: Fragment, stage: Stage) -> Rgba
}

// Something that lights up the ground around it.
pub trait Light {
  reach(self) -> Quad
  light_at(self, uv: Vec2, stage: Stage) -> Rgba
}

pub fn Stage.draw<T: Figure + Plain>(
  self,
  edit pass: RenderPass,
  figures: Buffer<T>,
  blend: Blend = :premultiplied,
) {
  pass.draw_quads(figures, blend, it => it.quad(self), (pixel, it) => it.color_at(pixel, self))
}

pub fn Stage.shine<T: Light + Plain>(self, edit pass: RenderPass, lights: Buffer<T>) {
  pass.draw_quads(lights, :add, it => it.reach(), (pixel, it) => it.light_at(pixel.uv, self))
}
