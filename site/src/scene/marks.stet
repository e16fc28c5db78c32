// Rings and dots that are drawn over the town, to show what the pointer is about to do.
import graphics { Fragment }
import shading { Quad, Rgb, Rgba, Vec2, transparent, white }
import ./stage { Figure, Stage }

// A ring whose `radius` is 0.0 is a dot.
pub data Mark { at: Vec2, radius: F32, color: Rgb = white, opacity: F32 = 1 }

pub Mark is Figure {
  fn quad(self, stage: Stage) -> Quad { Quad.square(@at, @radius + 0.1) }

  fn color_at(self, pixel: Fragment, stage: Stage) -> Rgba {
    distance = ((pixel.position_2d() - @at).length() - @radius).abs() - 0.03
    stage.paint(transparent, @color, distance) * @opacity
  }
}
