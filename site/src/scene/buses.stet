// The buses, seen from above. A stripe on the roof fills up with the color of the children aboard.
import graphics { Fragment }
import shading { Quad, Rgb, Rgba, Vec2, black, rgb, rgba, smoothstep, vec2, white }
import ../rules/plan { Plan }
import ../rules/routes { seats }
import ./colors { bus_yellow }
import ./houses { alarm_red }
import ./journeys { Journey }
import ./land { Land }
import ./paths { Path }
import ./shapes
import ./stage { Figure, Light, Stage }

const half_size = vec2(0.235, 0.095)
const glass = rgb(0.015, 0.025, 0.05)

// `load` is the share of the seats that are taken.
pub data Bus {
  at: Vec2,
  heading: Vec2,
  is_out: Bool,
  is_boarding: Bool = false,
  load: F32 = 0,
  stripe: Rgb = black,
}

pub fn Bus.on_path(path: Path, progress: F32, land: Land) -> Bus {
  behind = land.to_map(path.place_at(max(progress - 0.14, 0)))
  ahead = land.to_map(path.place_at(min(progress + 0.14, path.end())))
  Bus {
    at: land.to_map(path.place_at(progress)),
    heading: (ahead - behind).normalize() else vec2(1, 0),
    is_out: 0 < progress < path.end(),
  }
}

pub fn Bus.on_journey(journey: Journey, time: F32, plan: Plan, land: Land) -> Bus {
  var bus = Bus.on_path(journey.path, journey.progress_at(time), land)
  if journey.leg_at(time) is some(leg) and leg.run is some(run) {
    bus.load = F32(leg.riders) / F32(seats)
    bus.stripe = colors.of_level(plan.town.schools[plan.runs[run].school].level)
    bus.is_boarding = time >= F32(leg.arrives)
  }

  bus
}

// A bus on the road is drawn larger than life, so that it stands out from its own trail.
fn Bus.scale(self) -> F32 {
  if @is_out { 1.25 } else { 1 }
}

pub Bus is Figure {
  fn quad(self, stage: Stage) -> Quad {
    forward = @heading * @scale()
    Quad { center: @at, across: forward * 0.32, down: forward.perpendicular() * 0.18 }
  }

  fn color_at(self, pixel: Fragment, stage: Stage) -> Rgba {
    offset = (pixel.position_2d() - @at) / @scale()
    point = vec2(offset.dot(@heading), offset.cross(@heading).abs())
    body = shapes.box(point + vec2(0.035, 0), half_size - vec2(0.035, 0), 0.03)
    hood = shapes.box(point - vec2(0.17, 0), vec2(0.065, 0.07), 0.035)
    outline = min(body, hood)
    light = if @is_out { white } else { white.mix(stage.floodlight(), 0.6) }

    var color = rgba(0, 0, 0, smoothstep(0.065, 0.01, outline) * 0.85)
    color = stage.paint(color, bus_yellow * light, outline)
    color = stage.paint(color, glass, shapes.box(point - vec2(0.135, 0), vec2(0.02, 0.078), 0.01))
    color = stage.paint(color, rgb(1, 0.85, 0.45) * light, roof_distance(point, 1))
    if @load > 0 {
      color = stage.paint(color, @stripe * 0.8, roof_distance(point, @load))
    }

    if not @is_boarding { return color }

    flashers = (vec2((point.x + 0.06).abs(), point.y) - vec2(0.16, 0.068)).length() - 0.024
    stage.paint(color, alarm_red, flashers)
  }
}

// The panel on the roof, or this share of it from the back.
fn roof_distance(point: Vec2, share: F32) -> F32 {
  shapes.box(point + vec2(0.19 - 0.135 * share, 0), vec2(0.135 * share, 0.045), 0.005)
}

// The headlights throw a cone along the road.
pub Bus is Light {
  fn reach(self) -> Quad {
    Quad {
      center: @at + @heading * 0.8,
      across: @heading * 0.65,
      down: @heading.perpendicular() * 0.4,
    }
  }

  fn light_at(self, uv: Vec2, stage: Stage) -> Rgba {
    cone = smoothstep(0.1 + uv.x * 0.4, uv.x * 0.1, (uv.y - 0.5).abs()) * (1 - uv.x).powi(2)
    rgb(1, 0.9, 0.65).with_alpha(if @is_out { cone * stage.darkness * 2.2 } else { 0 })
  }
}
