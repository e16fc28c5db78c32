// The schools. Each stands just north of its junction, under a clock that shows when it starts.
import graphics { Fragment }
import math { tau }
import shading {
  Quad, Rgb, Rgba, Vec2, direction, exp, fract, modulo, rgb, sin, smoothstep, step, transparent,
  vec2, white,
}
import ../rules/grid { place_of }
import ../rules/town { School, earliest_bell, latest_bell }
import ./colors
import ./land { Land }
import ./shapes
import ./stage { Figure, Light, Stage }

// From a school's junction to the middle of its clock, and to its door.
pub const clock_offset = vec2(0, -1.0)
pub const door_offset = vec2(0, -0.16)
pub const clock_radius: F32 = 0.47

// From the middle of the clock to where its bell hangs.
const bell_offset = vec2(0, -clock_radius - 0.25)

const ink = rgb(0.012, 0.014, 0.035)
const slate = rgb(0.08, 0.09, 0.14)
const brick = rgb(0.78, 0.66, 0.5)
const brass = rgb(1, 0.62, 0.1)

// How many of the town's seconds a bell goes on ringing for.
const ringing_seconds: F32 = 170

// `at` is the junction. The `bell` and the ends of its window are times of day.
pub data Schoolhouse { at: Vec2, color: Rgb, bell: F32, earliest: F32, latest: F32 }

pub fn Schoolhouse.of(school: School, land: Land) -> Schoolhouse {
  at = land.to_map(place_of(school.site))
  (earliest, latest) = (F32(school.window.earliest), F32(school.window.latest))
  Schoolhouse { at, color: colors.of_level(school.level), bell: F32(school.bell), earliest, latest }
}

// This goes from 0.0 to 1.0 while the bell rings.
fn Schoolhouse.ringing(self, stage: Stage) -> F32 { (stage.time - @bell) / ringing_seconds }

pub Schoolhouse is Figure {
  fn quad(self, stage: Stage) -> Quad { Quad.rectangle(@at - vec2(0, 0.9), vec2(1.4, 1.9), 0) }

  fn color_at(self, pixel: Fragment, stage: Stage) -> Rgba {
    point = pixel.position_2d() - @at
    under_clock = @add_bell(@building_at(point, stage), point - clock_offset, stage)
    @add_clock(under_clock, point - clock_offset, stage) * stage.school_opacity
  }
}

// The distances from a place on the map to the outlines of a school's two parts, which the pointer
// goes by.
pub fn Schoolhouse.to_building(self, on_map: Vec2) -> F32 {
  min(to_walls(on_map - @at), to_roof(on_map - @at)) - 0.02
}

pub fn Schoolhouse.to_clock(self, on_map: Vec2) -> F32 {
  point = on_map - @at - clock_offset
  face = min(point.length() - clock_radius - 0.025, @to_knob(point) - 0.022)
  min(face, to_bell(point - bell_offset) - 0.018)
}

fn to_walls(point: Vec2) -> F32 { shapes.box(point + vec2(0, 0.29), vec2(0.5, 0.14), 0.01) }

fn to_roof(point: Vec2) -> F32 {
  shapes.box(point + vec2(0, 0.5), vec2(0.63 + (point.y + 0.3) * 0.5, 0.095), 0.02)
}

fn Schoolhouse.building_at(self, point: Vec2, stage: Stage) -> Rgba {
  (walls, roof) = (to_walls(point), to_roof(point))
  pane = vec2(modulo(point.x.abs(), 0.125) - 0.0625, point.y + 0.29)
  windows = max(shapes.box(pane, vec2(0.035, 0.055), 0.005), (point.x.abs() - 0.31).abs() - 0.18)
  door = shapes.box(point + vec2(0, 0.24), vec2(0.065, 0.09), 0.03)
  is_open = smoothstep(@bell - 2400, @bell - 2340, stage.time) * (1 - stage.ending())

  light = stage.floodlight()
  var color = stage.paint(transparent, ink, min(walls, roof) - 0.02)
  color = stage.paint(color, brick * light, walls)
  color = stage.paint(color, rgb(0.03, 0.05, 0.1).mix(rgb(1.6, 1, 0.3), is_open), windows)
  color = stage.paint(color, @color * light * 0.3, door)
  stage.paint(color, @color * light * 0.7, roof)
}

// Here and below, `point` is measured from the middle of the clock.
fn Schoolhouse.add_bell(self, under: Rgba, point: Vec2, stage: Stage) -> Rgba {
  swing = if 0 < @ringing(stage) < 1 { sin(stage.beat * 16) * 0.6 } else { 0 }
  hung = (point - bell_offset).rotate(direction(swing))
  body = to_bell(hung)
  stage.paint(stage.paint(under, ink, body - 0.018), brass * (0.85 + hung.x * 3), body)
}

// `hung` is measured from where the bell hangs.
fn to_bell(hung: Vec2) -> F32 {
  max(
    shapes.line(hung, vec2(0, 0.06), vec2(0, 0.3)) - 0.065 - exp(hung.y * 17 - 6.3),
    hung.y - 0.19,
  )
}

fn Schoolhouse.to_knob(self, point: Vec2) -> F32 {
  (point - hand(@bell / 3600) * (clock_radius - 0.03)).length() - 0.085
}

fn Schoolhouse.add_clock(self, under: Rgba, point: Vec2, stage: Stage) -> Rgba {
  rim = point.length() - clock_radius
  hours = point.x.atan2(-point.y) / tau * 12
  ticks = max((fract(hours + 0.5) - 0.5).abs() * 0.17 - 0.011, (rim + 0.15).abs() - 0.03)
  (minute_hand, hour_hand) = (hand(@bell / 3600), hand(@bell / 43_200))
  hands = min(
    shapes.line(point, Vec2.zero(), minute_hand * 0.42) - 0.02,
    shapes.line(point, Vec2.zero(), hour_hand * 0.2) - 0.032,
  )
  knob = @to_knob(point)

  var color = stage.paint(under, ink, rim - 0.025)
  color = stage.paint(color, @color, rim)
  color = stage.paint(color, rgb(0.95, 0.92, 0.82), rim + 0.085)
  color = @add_window(color, point, stage)
  color = stage.paint(color, ink + 0.2, ticks)
  color = stage.paint(color, ink, min(hands, knob - 0.022))
  stage.paint(color, white, knob)
}

// Unless the window is fully open, the hours that it bars are dark, and the hour hand keeps to a
// wedge of the school's color.
fn Schoolhouse.add_window(self, under: Rgba, point: Vec2, stage: Stage) -> Rgba {
  (first, last) = (F32(earliest_bell), F32(latest_bell))
  if @earliest == first and @latest == last { return under }
  barred = stage.paint(under, slate, to_wedge(point, first, last) - 0.025)
  stage.paint(barred, @color, to_wedge(point, @earliest, @latest) - 0.025)
}

// The part of the face that the hour hand sweeps between two times of day.
fn to_wedge(point: Vec2, from: F32, to: F32) -> F32 {
  sides = max(point.cross(hand(from / 43_200)), hand(to / 43_200).cross(point))
  behind = -point.dot(hand((from + to) / 2 / 43_200))
  max(max(sides, behind), point.length() - clock_radius + 0.025)
}

// The way that a hand points after this many turns from twelve.
fn hand(turns: F32) -> Vec2 { direction((fract(turns) - 0.25) * tau) }

pub Schoolhouse is Light {
  fn reach(self) -> Quad { Quad.square(@at - vec2(0, 0.3), 1.5) }

  fn light_at(self, uv: Vec2, stage: Stage) -> Rgba {
    colors.lamplight.mix(@color, 0.3).with_alpha(shapes.glow(uv) * stage.darkness * 0.5)
  }
}

// The rings of sound that spread from a bell.
pub data Peal { school: Schoolhouse }

const peal_radius: F32 = 4.5

pub Peal is Figure {
  fn quad(self, stage: Stage) -> Quad {
    is_ringing = 0 < @school.ringing(stage) < 1
    Quad.square(@school.at + clock_offset, if is_ringing { peal_radius } else { 0 })
  }

  fn color_at(self, pixel: Fragment, stage: Stage) -> Rgba {
    spread = (pixel.uv - 0.5).length() * 2
    behind_front = (@school.ringing(stage) * 1.5 - spread) * 6
    ring = (1 - fract(behind_front)).powi(4) * step(0, behind_front) * step(behind_front, 3)
    @school.color.mix(white, 0.3).opaque() * (ring * smoothstep(1, 0.2, spread) * 0.85)
  }
}
