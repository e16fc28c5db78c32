import ./grid { columns }

// A corner of the grid, which is small enough that random roads meet.
type Nearby = Int where 0 <= it < 9

fn junction_of(nearby: Nearby) -> Junction { nearby / 3 * columns + nearby % 3 }

type Change = lay(Nearby, Nearby) | dig_up(Nearby, Nearby)

test "the roads agree with a plain set of blocks" (changes: List<Change>) {
  var roads = Roads(), blocks = Set<(Int, Int)>()
  for change in changes {
    match change {
      :lay(from, to) => {
        roads.build(junction_of(from), junction_of(to))
        line = grid.line_between(junction_of(from), junction_of(to))
        for step in 1..line.size {
          _ = blocks.add((min(line[step - 1], line[step]), max(line[step - 1], line[step])))
        }
      }
      :dig_up(from, to) => {
        (a, b) = (junction_of(from), junction_of(to))
        roads.remove(a, b)
        _ = blocks.swap_remove((min(a, b), max(a, b)))
      }
    }
  }

  // A road that's laid twice is still listed just once at each end.
  expect roads.exits.sum(exits => exits.size) == 2 * blocks.size
  for (a, b) in blocks { expect roads.joins(a, b) and roads.joins(b, a) }
}

test "a road from the end of one row to the start of the next goes the long way" {
  var roads = Roads()
  roads.build(columns - 1, columns)
  expect not roads.joins(columns - 1, columns)
  expect roads.exits.sum(exits => exits.size) == 2 * columns
}
