// The rules know only a square grid. The map bends that grid, so that streets and hedges curve as
// they would in a real place. Each bend slides one coordinate by a function of the other, so it can
// be undone exactly, and a shader can ask where on the grid its pixel is.
import shading { Vec2, sin, vec2 }
import ../rules/river { River }
import ../rules/town { Town }

pub data Land { river: River }

pub fn Land.of(town: Town) -> Land { Land { river: town.river } }

pub fn Land.to_map(self, on_grid: Vec2) -> Vec2 {
  x = on_grid.x + @eastward_bend(on_grid.y)
  vec2(x, on_grid.y + @southward_bend(x))
}

pub fn Land.to_grid(self, on_map: Vec2) -> Vec2 {
  y = on_map.y - @southward_bend(on_map.x)
  vec2(on_map.x - @eastward_bend(y), y)
}

fn Land.eastward_bend(self, y: F32) -> F32 {
  sin(y * 0.52 + @river.phase * 3) * 0.36 + sin(y * 1.2 + @river.phase) * 0.07
}

fn Land.southward_bend(self, x: F32) -> F32 {
  sin(x * 0.44 + @river.phase * 5) * 0.4 + sin(x * 1.05 + @river.phase * 2) * 0.08
}

test "a place on the map leads back to its place on the grid" (column: u8, row: u8, phase: u8) {
  land = Land { river: River { phase: F32(phase) } }
  on_grid = vec2(F32(column), F32(row)) / 10
  expect (land.to_grid(land.to_map(on_grid)) - on_grid).length() < 0.001
}
