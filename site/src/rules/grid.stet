// The town is surveyed as a grid of junctions, which are numbered in rows from the north-west.
import shading { Vec2, vec2 }

pub const columns = 22
pub const rows = 14
pub const junction_count = columns * rows

pub type Junction = Int where 0 <= it < junction_count

pub fn junction_at(column: Int, row: Int) -> Junction? {
  if 0 <= column < columns and 0 <= row < rows { row * columns + column } else { none }
}

pub fn column_of(junction: Junction) -> Int { junction % columns }

pub fn row_of(junction: Junction) -> Int { junction / columns }

// Where a junction is in grid units, in which a block is 1.0 long.
pub fn place_of(junction: Junction) -> Vec2 {
  vec2(F32(column_of(junction)), F32(row_of(junction)))
}

// The junction that's nearest to a place, even if that's outside the grid.
pub fn nearest_junction(at: Vec2) -> Junction {
  at.y.round().to_int_clamped(0, rows - 1) * columns + at.x.round().to_int_clamped(0, columns - 1)
}

pub fn all_junctions() -> List<Junction> {
  claim result.size == junction_count and every junction: Junction { result[junction] == junction }

  List.filled_by(junction_count, number => Junction(number))
}

// How many blocks lie between two junctions, if there were roads everywhere.
pub fn blocks_apart(a: Junction, b: Junction) -> Int {
  claim (result == 0) == (a == b) and (result == 1) == are_next_door(a, b)

  (column_of(a) - column_of(b)).abs() + (row_of(a) - row_of(b)).abs()
}

// Two junctions are next door if they're side by side in a row, or one is just above the other.
pub spec fn are_next_door(a: Junction, b: Junction) -> Bool {
  ((a - b).abs() == 1 and a / columns == b / columns) or (a - b).abs() == columns
}

pub fn neighbors(junction: Junction) -> List<Junction> {
  claim every other: Junction { result.has(other) == are_next_door(junction, other) }

  (column, row) = (column_of(junction), row_of(junction))
  [(1, 0), (0, 1), (-1, 0), (0, -1)].filter_map(
    ((east, south)) => junction_at(column + east, row + south)
  )
}

// A staircase of neighbors that stays close to the straight line, and includes both ends.
pub fn line_between(from: Junction, to: Junction) -> List<Junction> {
  claim never panics
  claim terminates
  claim result.first() == from and result.last() == to
  claim result.size == blocks_apart(from, to) + 1
  claim every step in 1..result.size { are_next_door(result[step - 1], result[step]) }

  (east, south) = (column_of(to) - column_of(from), row_of(to) - row_of(from))
  var line: List<Junction> = [from], here = from
  while here != to {
    decreases blocks_apart(here, to)
    invariant line.first() == from and line.last() == here
    invariant line.size + blocks_apart(here, to) == blocks_apart(from, to) + 1
    invariant every step in 1..line.size { are_next_door(line[step - 1], line[step]) }

    proof some_neighbor_is_nearer(here, to)
    nearer = neighbors(here).filter(next => blocks_apart(next, to) < blocks_apart(here, to))
    here = nearer.min_by(next => {
      ((column_of(to) - column_of(next)) * south - (row_of(to) - row_of(next)) * east).abs()
    }) else panic("some neighbor is always nearer")

    line.push(here)
  }

  line
}

proof fn some_neighbor_is_nearer(here: Junction, to: Junction) {
  require here != to
  claim any next: Junction {
    are_next_door(here, next) and blocks_apart(next, to) < blocks_apart(here, to)
  }

  step = if column_of(here) != column_of(to) {
    if column_of(here) < column_of(to) { 1 } else { -1 }
  } else {
    if here < to { columns } else { -columns }
  }

  prove are_next_door(here, here + step) and blocks_apart(here + step, to) < blocks_apart(here, to)
}
