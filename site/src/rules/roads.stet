// The town's roads. Each is one block long, and can be driven in both directions.
import json { Json }
import ./grid { Junction, are_next_door, junction_count }

// `exits` lists, for each junction, the junctions that its roads lead to.
pub type Roads { pub readonly exits: List<List<Junction>> } where exits.size == junction_count
  // A road joins two junctions that are next door to each other, and runs both ways.
  claim every from in 0..junction_count {
    every to in @exits[from] { are_next_door(from, to) and @exits[to].has(from) }
  }

// Roads that break that claim can't be read.
pub Roads is Json

pub fn Roads.new() -> Roads {
  claim every a: Junction, b: Junction { not result.joins(a, b) }

  Roads { exits: List.filled(junction_count, []) }
}

pub fn Roads.joins(self, a: Junction, b: Junction) -> Bool { @exits[a].has(b) }

pub fn Roads.reaches(self, junction: Junction) -> Bool {
  claim result == any other: Junction { @joins(junction, other) }

  not @exits[junction].is_empty()
}

// Whether `way` leads from one junction to the other, with a road for each of its steps.
pub spec fn Roads.is_way(self, way: [Junction], from: Junction, to: Junction) -> Bool {
  way.first() == from
    and way.last() == to
    and every step in 1..way.size { @joins(way[step - 1], way[step]) }
}

// Whether there's any way at all from one junction to the other.
pub spec fn Roads.lead(self, from: Junction, to: Junction) -> Bool {
  any way: List<Junction> { @is_way(way, from, to) }
}

// Lays a road from one junction to the other, as straight as the grid allows.
pub fn Roads.build(edit self, from: Junction, to: Junction) {
  spec laid = grid.line_between(from, to)
  claim @is_way(laid, from, to)

  // No road is lost, and none is laid off the line.
  claim every a: Junction, b: Junction {
    @joins(a, b) == ((old self).joins(a, b) or is_on(laid, a, b))
  }

  line = grid.line_between(from, to)
  for step in 1..line.size {
    invariant every a: Junction, b: Junction {
      @joins(a, b) == ((old self).joins(a, b) or is_on(line[..step], a, b))
    }

    @join(line[step - 1], line[step])
  }
}

spec fn is_on(line: [Junction], a: Junction, b: Junction) -> Bool {
  any step in 1..line.size { are_the_same_road(line[step - 1], line[step], a, b) }
}

spec fn are_the_same_road(a: Junction, b: Junction, c: Junction, d: Junction) -> Bool {
  (a == c and b == d) or (a == d and b == c)
}

fn Roads.join(edit self, a: Junction, b: Junction) {
  proved require are_next_door(a, b)
  claim every c: Junction, d: Junction {
    @joins(c, d) == ((old self).joins(c, d) or are_the_same_road(a, b, c, d))
  }

  if @joins(a, b) { return }
  @exits[a].push(b)
  @exits[b].push(a)
}

pub fn Roads.remove(edit self, a: Junction, b: Junction) {
  claim not @joins(a, b) and not @joins(b, a)
  claim every c: Junction, d: Junction {
    are_the_same_road(a, b, c, d) or @joins(c, d) == (old self).joins(c, d)
  }

  @exits[a].retain(exit => exit != b)
  @exits[b].retain(exit => exit != a)
}
