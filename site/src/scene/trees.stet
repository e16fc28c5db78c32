// Trees, which grow in woods outside town and here and there on empty lots.
import graphics { Fragment }
import shading { Quad, Rgb, Rgba, Vec2, noise, random, rgb, sin, smoothstep, transparent, vec2 }
import ../rules/grid { columns, place_of, rows }
import ../rules/town { Town, lots_per_junction }
import ./depot { Depot }
import ./houses { lot_offset }
import ./land { Land }
import ./stage { Figure, Stage }

// The woods go on for this many blocks beyond the grid.
const margin = 8

const evergreen = rgb(0.04, 0.16, 0.08)
const summer_leaf = rgb(0.13, 0.28, 0.06)
const autumn_leaf = rgb(0.55, 0.24, 0.04)

pub data Tree { at: Vec2, radius: F32, color: Rgb }

// A tree only ever stands on a lot, so no road can run through one.
pub fn all(town: Town, depot: Depot, land: Land) -> List<Tree> {
  homes = Set.of(town.children.map(child => (child.home, child.lot)))
  var trees = List<Tree>()
  for row in -margin..rows + margin {
    for column in -margin..columns + margin {
      for lot in 0..lots_per_junction {
        on_grid = vec2(F32(column), F32(row)) + lot_offset(lot) * 1.1
        tree = grow(on_grid, (row * 100 + column) * 40 + lot * 10, land) else continue
        is_home = grid.junction_at(column, row) is some(home) and homes.has((home, lot))
        if not is_home and not is_cleared(on_grid, town, depot) { trees.push(tree) }
      }
    }
  }

  trees.sorted_by(tree => tree.at.y)
}

fn grow(on_grid: Vec2, seed: Int, land: Land) -> Tree? {
  woodland = smoothstep(0.52, 0.72, noise(on_grid * 0.33 + land.river.phase * 9))
  shore = land.river.distance(on_grid)
  if shore < 0.2 or random(seed) > max(woodland * 0.9, if shore < 0.7 { 0.4 } else { 0.07 }) {
    return none
  }

  leaf = evergreen.mix(summer_leaf, random(seed + 1)).mix(autumn_leaf, random(seed + 2).powi(9))
  wander = vec2(random(seed + 3), random(seed + 4)) * 0.14 - 0.07
  Tree { at: land.to_map(on_grid + wander), radius: 0.12 + random(seed + 5) * 0.09, color: leaf }
}

fn is_cleared(on_grid: Vec2, town: Town, depot: Depot) -> Bool {
  depot.curb_distance(on_grid) < 0.2
    or town.schools.any(school => (place_of(school.site) - on_grid).length() < 0.6)
}

pub Tree is Figure {
  fn quad(self, stage: Stage) -> Quad { Quad.square(@at, @radius * 1.3) }

  fn color_at(self, pixel: Fragment, stage: Stage) -> Rgba {
    point = pixel.position_2d() - @at - vec2(sin(stage.beat * 0.9 + @at.x * 0.7) * 0.008, 0)
    lumps = noise(point * 16 + @at * 7)
    sunward = smoothstep(-1, 0.9, point.dot(vec2(0.8, -0.6)) / @radius + lumps - 0.5)
    outside = point.length() - @radius * (0.88 + lumps * 0.24)
    stage.paint(transparent, @color * stage.daylight * (0.45 + sunward * 1.3), outside)
  }
}
