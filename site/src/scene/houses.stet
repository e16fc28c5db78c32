// The children's houses. A window lights up when its child wakes, and goes dark when they leave.
import graphics { Fragment }
import shading {
  Quad, Rgb, Rgba, Vec2, exp, random, rgb, rgba, sin, smoothstep, transparent, vec2, white,
}
import ../rules/commutes { Commute }
import ../rules/grid { place_of }
import ../rules/town { Child, Lot }
import ./colors
import ./land { Land }
import ./shapes
import ./stage { Figure, Light, Stage }

const window_light = rgb(2.2, 1.5, 0.55)
pub const alarm_red = rgb(1, 0.06, 0.05)

// A child leaves home this many seconds before the bus is due.
pub const walk_seconds: F32 = 300

// Each house shades the ground for this far around it.
const shade_radius: F32 = 1.25

// `wakes` and `leaves` are times of day. They mean nothing if the child `is_stranded`, with no road
// to school. One who `is_too_far` rides for longer than the limit.
pub data House {
  at: Vec2,
  roof: Rgb,
  build: F32,
  wakes: F32,
  leaves: F32,
  is_stranded: Bool,
  is_too_far: Bool,
}

// From a junction to the middle of one of its lots.
pub fn lot_offset(lot: Lot) -> Vec2 { vec2(F32(lot % 2) * 0.6 - 0.3, F32(lot / 2) * 0.6 - 0.3) }

pub fn place_of_home(child: Child, land: Land) -> Vec2 {
  land.to_map(place_of(child.home) + lot_offset(child.lot))
}

// They're sorted from north to south, so that nearer houses cover farther ones.
pub fn all(children: [Child], commutes: [Commute?], land: Land) -> List<House> {
  var houses = List<House>()
  for number, child in children {
    (commute, build) = (commutes[number], random(child.home * 4 + child.lot))
    houses.push(House {
      at: place_of_home(child, land),
      roof: colors.of_level(child.level) * (0.5 + build * 0.3),
      build,
      wakes: F32(commute?.wakes() else 0),
      leaves: F32(commute?.boards else 0) - walk_seconds,
      is_stranded: commute is none,
      is_too_far: commute?.long_drive is not none,
    })
  }

  houses.sorted_by(house => house.at.y)
}

// How bright the window is, from 0.0 to 1.0.
fn House.lit(self, stage: Stage) -> F32 {
  if @is_stranded { return 0 }
  smoothstep(@wakes, @wakes + 20, stage.time) * smoothstep(@leaves + 20, @leaves, stage.time)
}

pub House is Figure {
  fn quad(self, stage: Stage) -> Quad {
    Quad.square(@at, if @is_too_far { 0.36 } else { 0.25 })
  }

  fn color_at(self, pixel: Fragment, stage: Stage) -> Rgba {
    point = pixel.position_2d() - @at
    building = @building_at(point, stage)
    if @is_too_far { return add_diamond(building, point, stage) }
    if not @is_stranded { return building }

    ring = (point.length() - 0.195 - sin(stage.beat * 4) * 0.012).abs() - 0.017
    stage.paint(building, alarm_red, ring)
  }
}

// It has a dark edge, so that it shows on the palest land too.
fn add_diamond(under: Rgba, point: Vec2, stage: Stage) -> Rgba {
  line = (point.x.abs() + point.y.abs() - 0.27).abs() * 0.7 - 0.022
  stage.paint(stage.paint(under, rgb(0.01, 0.01, 0.03), line - 0.016), white, line)
}

fn House.building_at(self, point: Vec2, stage: Stage) -> Rgba {
  width = 0.095 + @build * 0.03
  walls = shapes.box(point - vec2(0, 0.05), vec2(width, 0.07), 0.005)
  window = shapes.box(point - vec2(-0.035, 0.055), vec2(0.036, 0.03), 0.004)
  door = shapes.box(point - vec2(0.055, 0.08), vec2(0.02, 0.04), 0.004)

  // Some houses turn a gable to the viewer, and the rest a hipped roof.
  (pitch, ridge) = if @build < 0.5 { (F32(0.72), F32(-0.2)) } else { (F32(0.9), F32(-0.125)) }
  slope = (point.x.abs() - width - 0.035) * pitch - point.y * (1 - pitch * pitch).sqrt()
  roof = max(slope, max(point.y, ridge - point.y))

  light = stage.daylight.mix(stage.floodlight(), 0.5)
  var color = stage.paint(transparent, light * 0.02, min(walls, roof) - 0.012)
  color = stage.paint(color, rgb(0.8, 0.75, 0.66) * light * (1 - stage.darkness * 0.55), walls)
  color = stage.paint(color, @roof * light * 0.4, door)
  color = stage.paint(color, (rgb(0.05, 0.08, 0.14) * light).mix(window_light, @lit(stage)), window)
  stage.paint(color, @roof * light * (if point.x > 0 { 1.15 } else { 0.7 }), roof)
}

// The window's light flares as the alarm goes off.
pub House is Light {
  fn reach(self) -> Quad { Quad.square(@at + vec2(0, 0.08), 0.5) }

  fn light_at(self, uv: Vec2, stage: Stage) -> Rgba {
    flare = 1 + 4 * exp(-max(stage.time - @wakes, 0) / 90)
    colors.lamplight.with_alpha(shapes.glow(uv) * @lit(stage) * flare * stage.darkness * 0.3)
  }
}

// ## Shading the neighborhood
// The houses are summed in a texture. Red over green is then the mean hour at which the children
// near a pixel wake, counted from `colors.earliest_waking`, and blue is how built up it is.

pub fn House.shade_quad(self) -> Quad { Quad.square(@at, shade_radius) }

pub fn House.shade_at(self, uv: Vec2) -> Rgba {
  nearness = smoothstep(0.5, 0, (uv - 0.5).length()).powi(2)
  weight = if @is_stranded { 0 } else { nearness }
  rgba((@wakes / 3600 - colors.earliest_waking) * weight, weight, nearness, 0)
}
