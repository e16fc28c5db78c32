// Street lamps, which go out as the day comes, and the long shadows that take their place.
import graphics { Fragment }
import shading { Quad, Rgba, Vec2, random, rgb, smoothstep, white }
import ../rules/grid { place_of }
import ../rules/roads { Roads }
import ./colors
import ./land { Land }
import ./shapes
import ./stage { Figure, Light, Stage }

// A lamp is lit while the darkness is above its `threshold`.
pub data Lamp { at: Vec2, threshold: F32 }

pub fn lamps(roads: Roads, land: Land) -> List<Lamp> {
  grid.all_junctions().filter(junction => roads.reaches(junction)).map(junction => Lamp {
    at: land.to_map(place_of(junction)),
    threshold: 0.2 + random(junction) * 0.4,
  })
}

pub Lamp is Light {
  fn reach(self) -> Quad { Quad.square(@at, 0.55) }

  fn light_at(self, uv: Vec2, stage: Stage) -> Rgba {
    is_on = smoothstep(@threshold, @threshold + 0.03, stage.darkness)
    colors.lamplight.mix(white, 0.4).with_alpha(shapes.glow(uv) * is_on * 0.13)
  }
}

// The shadow of something round. Its color is for multiplying by.
pub data Shadow { at: Vec2, radius: F32 }

fn Shadow.tip(self, stage: Stage) -> Vec2 { @at + stage.shadow * @radius * 1.7 }

pub Shadow is Figure {
  fn quad(self, stage: Stage) -> Quad { Quad.stroke(@at, @tip(stage), @radius * 1.2) }

  fn color_at(self, pixel: Fragment, stage: Stage) -> Rgba {
    distance = shapes.line(pixel.position_2d(), @at, @tip(stage))
    inside = smoothstep(@radius * 1.15, @radius * 0.5, distance)
    white.mix(rgb(0.5, 0.55, 0.72), inside * (1 - stage.darkness * 0.75)).opaque()
  }
}
