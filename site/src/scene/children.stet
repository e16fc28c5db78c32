// The children, who walk to the corner, wait for the bus, and play in the yard until the bell.
import graphics { Fragment }
import shading { Quad, Rgb, Rgba, Vec2, fract, random, rgb, sin, smoothstep, transparent, vec2 }
import ../rules/commutes { Commute }
import ../rules/grid { place_of }
import ../rules/town { Town }
import ./colors
import ./houses { lot_offset, place_of_home, walk_seconds }
import ./land { Land }
import ./schools { door_offset }
import ./stage { Figure, Stage }

// `boards`, `arrives` and `bell` are times of day. `quirk` is from 0.0 to 1.0, and keeps the
// children from all moving in step.
pub data Walker {
  home: Vec2,
  stop: Vec2,
  school: Vec2,
  playground: Vec2,
  boards: F32,
  arrives: F32,
  bell: F32,
  coat: Rgb,
  quirk: F32,
}

pub fn all(town: Town, commutes: [Commute?], land: Land) -> List<Walker> {
  var walkers = List<Walker>()
  for number, child in town.children {
    commute = commutes[number] else continue
    school = town.schools[commute.school]
    side: F32 = if number % 2 == 0 { 1 } else { -1 }
    in_yard = vec2((0.17 + random(number * 3) * 0.36) * side, 0.17 + random(number * 3 + 1) * 0.3)
    walkers.push(Walker {
      home: place_of_home(child, land) + vec2(0.05, 0.1),
      stop: land.to_map(place_of(child.home) + lot_offset(child.lot) * 0.5),
      school: land.to_map(place_of(school.site)),
      playground: land.to_map(place_of(school.site) + in_yard),
      boards: F32(commute.boards),
      arrives: F32(commute.arrives),
      bell: F32(school.bell),
      coat: colors.of_level(child.level),
      quirk: random(number * 3 + 2),
    })
  }

  walkers
}

// Where the child is, or none if they're indoors or on the bus.
pub fn Walker.place(self, stage: Stage) -> Vec2? {
  sets_out = @boards - walk_seconds
  if sets_out < stage.time < @boards {
    return @home.mix(@stop, smoothstep(sets_out, sets_out + 60, stage.time))
  }

  (gets_off, is_inside) = (@arrives + @quirk * 90, @bell - @quirk * 45)
  if not gets_off < stage.time < is_inside { return none }
  playing = @playground
    + vec2(sin(stage.beat * 2 + @quirk * 50), sin(stage.beat * 1.3 + @quirk * 90)) * 0.03
  @school
    .mix(playing, smoothstep(gets_off, gets_off + 30, stage.time))
    .mix(@school + door_offset, smoothstep(is_inside - 40, is_inside, stage.time))
}

pub Walker is Figure {
  fn quad(self, stage: Stage) -> Quad {
    hop = vec2(0, sin(stage.beat * 7 + @quirk * 70).abs() * -0.012)
    if @place(stage) is some(at) { Quad.square(at + hop, 0.13) } else { Quad.square(@home, 0) }
  }

  fn color_at(self, pixel: Fragment, stage: Stage) -> Rgba {
    point = (pixel.uv - 0.5) * 0.26
    (body, head) = (point.length() - 0.054, (point + vec2(0, 0.066)).length() - 0.034)
    skin = rgb(0.9, 0.62, 0.45).mix(rgb(0.25, 0.12, 0.06), fract(@quirk * 17))
    outlined = stage.paint(transparent, rgb(0.01, 0.01, 0.02), min(body, head) - 0.012)
    stage.paint(stage.paint(outlined, @coat * 1.2, body), skin, head)
  }
}
