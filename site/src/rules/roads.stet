// The town's roads. Each is one block long, and can be driven in both directions.
import ./grid { Junction, junction_count }

// `exits` lists, for each junction, the junctions that its roads lead to.
pub type Roads { pub readonly exits: List<List<Junction>> } where exits.size == junction_count
  claim every from in 0..junction_count {
    every to in @exits[from] { @exits[to].has(from) }
  }

pub fn Roads.new() -> Roads { Roads { exits: List.filled(junction_count, []) } }

pub fn Roads.joins(self, a: Junction, b: Junction) -> Bool { @exits[a].has(b) }

pub fn Roads.reaches(self, junction: Junction) -> Bool { not @exits[junction].is_empty() }

// Whether `way` leads from one junction to the other, with a road for each of its steps.
pub spec fn Roads.is_way(self, way: [Junction], from: Junction, to: Junction) -> Bool {
  way.first() == from
    and way.last() == to
    and every step in 1..way.size { @joins(way[step - 1], way[step]) }
}

// Lays a road from one junction to the other, as straight as the grid allows.
pub fn Roads.build(edit self, from: Junction, to: Junction) {
  line = grid.line_between(from, to)
  for step in 1..line.size { @join(line[step - 1], line[step]) }
}

fn Roads.join(edit self, a: Junction, b: Junction) {
  if @joins(a, b) { return }
  @exits[a].push(b)
  @exits[b].push(a)
}

pub fn Roads.remove(edit self, a: Junction, b: Junction) {
  claim not @joins(a, b) and not @joins(b, a)

  @exits[a].retain(exit => exit != b)
  @exits[b].retain(exit => exit != a)
}
