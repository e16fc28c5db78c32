// The yellow loops that the buses leave behind them. A trail is solid where a bus had children
// aboard, and dotted where it drove empty.
//
// Trails are drawn in a texture, where overlapping ones keep the brightest. Red is the solid line,
// green is its halo, and blue is the dots.
import graphics { Fragment }
import shading { Quad, Rgb, Rgba, Vec2, exp, mix, rgba, saturate, white }
import ./colors { bus_yellow }
import ./journeys { Journey }
import ./land { Land }
import ./shapes
import ./stage { Figure, Stage }

const pieces_per_block = 7
const halo_radius: F32 = 0.2

// The depot is west of this, and trails would only clutter it.
const depot_edge: F32 = -0.5

// A trail loses most of its glow in this many seconds.
const fading_seconds: F32 = 1700

// A short, straight piece of trail. The bus is at its two ends at the times `begins` and `ends`.
pub data Piece { from: Vec2, to: Vec2, begins: F32, ends: F32, is_loaded: Bool, bus: u32 }

pub fn pieces_of(journey: Journey, bus: Size, land: Land) -> List<Piece> {
  var pieces = List<Piece>()
  for leg in journey.legs {
    count = (leg.to - leg.from).round().to_int_clamped() * pieces_per_block
    for number in 0..count {
      (start, finish) = (F32(number) / F32(count), F32(number + 1) / F32(count))
      from = journey.path.place_at(mix(leg.from, leg.to, start))
      if from.x < depot_edge { continue }
      pieces.push(Piece {
        from: land.to_map(from),
        to: land.to_map(journey.path.place_at(mix(leg.from, leg.to, finish))),
        begins: mix(F32(leg.leaves), F32(leg.arrives), start),
        ends: mix(F32(leg.leaves), F32(leg.arrives), finish),
        is_loaded: leg.run is not none,
        bus: u32(bus),
      })
    }
  }

  pieces
}

// The spotlit bus's trail is there all morning, ahead of it as well as behind.
fn Piece.share_drawn(self, stage: Stage) -> F32 {
  if stage.spotlit_bus == @bus { 1 } else { saturate((stage.time - @begins) / (@ends - @begins)) }
}

fn Piece.strength(self, stage: Stage) -> F32 {
  if stage.spotlit_bus == @bus { return 1 }
  if stage.spotlit_bus is not none { return 0.02 }
  (0.12 + 0.88 * exp(-max(stage.time - @ends, 0) / fading_seconds)) * (1 - stage.ending())
}

pub Piece is Figure {
  fn quad(self, stage: Stage) -> Quad {
    if @share_drawn(stage) > 0 {
      Quad.stroke(@from, @to, halo_radius)
    } else {
      Quad.square(@from, 0)
    }
  }

  fn color_at(self, pixel: Fragment, stage: Stage) -> Rgba {
    (at, strength) = (pixel.position_2d(), @strength(stage))
    if not @is_loaded {
      return rgba(0, 0, stage.cover((at - @from).length() - 0.021) * strength, 0)
    }

    distance = shapes.line(at, @from, @from.mix(@to, @share_drawn(stage)))
    halo = saturate(1 - distance / halo_radius).powi(2)
    line = stage.cover(distance - mix(0.01, 0.036, strength)) * strength.sqrt()
    rgba(line, halo * strength * strength, 0, 0)
  }
}

// `trails` is from the texture.
pub fn add_to(under: Rgb, trails: Rgba, stage: Stage) -> Rgb {
  glowing = under + bus_yellow * (trails.g * (0.12 + stage.darkness * 0.25))
  glowing.mix(bus_yellow.mix(white, 0.5), trails.b * 0.8).mix(bus_yellow, trails.r)
}
