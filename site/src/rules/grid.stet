// The town is surveyed as a grid of junctions, which are numbered in rows from the north-west.
import shading { Vec2, vec2 }

pub const columns = 22
pub const rows = 14
pub const junction_count = columns * rows

pub type Junction = Int where 0 <= it < junction_count

pub fn junction_at(column: Int, row: Int) -> Junction? {
  if 0 <= column < columns and 0 <= row < rows { row * columns + column } else { none }
}

pub fn column_of(junction: Junction) -> Int { junction % columns }

pub fn row_of(junction: Junction) -> Int { junction / columns }

// Where a junction is in grid units, in which a block is 1.0 long.
pub fn place_of(junction: Junction) -> Vec2 {
  vec2(F32(column_of(junction)), F32(row_of(junction)))
}

// The junction that's nearest to a place, even if that's outside the grid.
pub fn nearest_junction(at: Vec2) -> Junction {
  at.y.round().to_int_clamped(0, rows - 1) * columns + at.x.round().to_int_clamped(0, columns - 1)
}

pub fn all_junctions() -> List<Junction> {
  List.filled_by(junction_count, number => Junction(number))
}

// How many blocks lie between two junctions, if there were roads everywhere.
pub fn blocks_apart(a: Junction, b: Junction) -> Int {
  (column_of(a) - column_of(b)).abs() + (row_of(a) - row_of(b)).abs()
}

pub fn neighbors(junction: Junction) -> List<Junction> {
  (column, row) = (column_of(junction), row_of(junction))
  [(1, 0), (0, 1), (-1, 0), (0, -1)].filter_map(
    ((east, south)) => junction_at(column + east, row + south)
  )
}

// A staircase of neighbors that stays close to the straight line, and includes both ends.
pub fn line_between(from: Junction, to: Junction) -> List<Junction> {
  (east, south) = (column_of(to) - column_of(from), row_of(to) - row_of(from))
  var line: List<Junction> = [from], here = from
  while here != to {
    nearer = neighbors(here).filter(next => blocks_apart(next, to) < blocks_apart(here, to))
    here = nearer.min_by(next => {
      ((column_of(to) - column_of(next)) * south - (row_of(to) - row_of(next)) * east).abs()
    }) else panic("some neighbor is always nearer")

    line.push(here)
  }

  line
}
