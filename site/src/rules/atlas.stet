// The shortest way by road between every two junctions.
import ./grid { Junction, junction_count }
import ./roads { Roads }

pub const seconds_per_block = 45

// A shortest way never passes a junction twice.
pub const longest_drive = (junction_count - 1) * seconds_per_block

// `blocks[goal][from]` is the length of the shortest way, or none if there's no way at all.
pub type Atlas { pub readonly roads: Roads, blocks: List<List<Size?>> }
  where blocks.size == junction_count
  claim every goal in 0..junction_count { is_measured(@roads, goal, @blocks[goal]) }

pub fn Atlas.new(take roads: Roads) -> Atlas {
  claim never panics
  claim terminates
  claim identical(result.roads, roads)

  var blocks = List<List<Size?>>()
  for goal in 0..junction_count { blocks.push(measure(roads, goal)) }

  Atlas { roads, blocks }
}

// The seconds that it takes to drive by the shortest way, or none if no road leads there.
pub fn Atlas.drive(self, from: Junction, to: Junction) -> Int? {
  claim if result is some(seconds) { 0 <= seconds <= longest_drive }

  (try @blocks[to][from]) * seconds_per_block
}

// The junctions that a bus passes, including both ends. This shows that every time which `drive`
// gives can really be driven.
pub fn Atlas.way(self, from: Junction, to: Junction) -> List<Junction>? {
  claim never panics
  claim terminates
  claim (result is none) == (@drive(from, to) is none)
  claim if result is some(way) {
    @roads.is_way(way, from, to) and @drive(from, to) == some((way.size - 1) * seconds_per_block)
  }

  blocks = @blocks[to]
  var left = try blocks[from], here = from, way: List<Junction> = [from]
  while left > 0 {
    invariant @roads.is_way(way, from, here)
    invariant blocks[here] == left and blocks[from] == some(left + way.size - 1)

    left -= 1
    here = @roads.exits[here].first_where(exit => blocks[exit] == left)
      else panic("a measured junction has an exit that's nearer")
    way.push(here)
  }

  way
}

// The atlas misses no way, and knows none that's longer than it need be.
pub proof fn no_way_is_quicker(atlas: Atlas, way: [Junction], from: Junction, to: Junction) {
  require atlas.roads.is_way(way, from, to)
  claim atlas.drive(from, to) is some(seconds) and seconds <= (way.size - 1) * seconds_per_block
  decreases way.size

  if way.size > 1 { no_way_is_quicker(atlas, way[1..], way[1], to) }
}

pub proof fn knows_where_roads_lead(atlas: Atlas, to: Junction) {
  claim every from: Junction {
    (atlas.drive(from, to) is not none) == atlas.roads.lead(from, to)
  }

  prove every from: Junction, way: List<Junction> {
    if atlas.roads.is_way(way, from, to) { atlas.drive(from, to) is not none }
  } by {
    no_way_is_quicker(atlas, way, from, to)
  }

  prove every from: Junction {
    if atlas.drive(from, to) is not none { atlas.roads.lead(from, to) }
  } by {
    if atlas.way(from, to) is some(way) { prove atlas.roads.is_way(way, from, to) }
  }
}

// If roads lead to one junction, and others on from there, then they lead all the way.
pub proof fn ways_join_up(atlas: Atlas, from: Junction, via: Junction, to: Junction) {
  require atlas.drive(from, via) is not none and atlas.drive(via, to) is not none
  claim atlas.drive(from, to) is not none
  decreases atlas.drive(from, via) else 0

  if atlas.way(from, via) is some(way) and way.size > 1 {
    no_way_is_quicker(atlas, way[1..], way[1], via)
    ways_join_up(atlas, way[1], via, to)
  }
}

spec fn is_measured(roads: Roads, goal: Junction, blocks: [Size?]) -> Bool {
  blocks.size == junction_count and blocks[goal] == 0 and every here in 0..junction_count {
    leads_to_goal(roads, goal, blocks, here)
      and has_spread(roads, blocks, here)
      and if blocks[here] is some(far) { far < junction_count }
  }
}

// A junction that has a distance is the goal, or has an exit that's one block nearer.
spec fn leads_to_goal(roads: Roads, goal: Junction, blocks: [Size?], here: Junction) -> Bool {
  if blocks.get(here) is some(some(far)) {
    if far == 0 {
      here == goal
    } else {
      any exit in roads.exits[here] { blocks.get(exit) is some(some(near)) and near == far - 1 }
    }
  }
}

// If a junction has a distance then so do its exits, and none is over a block farther.
spec fn has_spread(roads: Roads, blocks: [Size?], here: Junction) -> Bool {
  if blocks.get(here) is some(some(near)) {
    every exit in roads.exits[here] { blocks.get(exit) is some(some(far)) and far <= near + 1 }
  }
}

// Searches outward from the goal, one ring of junctions at a time.
fn measure(roads: Roads, goal: Junction) -> List<Size?> {
  claim is_measured(roads, goal, result)

  var blocks = List<Size?>.filled(junction_count, none)
  blocks[goal] = 0
  var ring: List<Junction> = [goal], radius: Size = 0
  while not ring.is_empty() {
    decreases unmeasured(blocks) + ring.size
    invariant blocks.size == junction_count and blocks[goal] == 0
    invariant ring.is_empty() or radius + unmeasured(blocks) < junction_count
    invariant every here in ring { blocks[here] == radius }
    invariant every here in 0..junction_count {
      leads_to_goal(roads, goal, blocks, here)
        and (ring.has(here) or has_spread(roads, blocks, here))
        and if blocks[here] is some(far) { far <= radius and far < junction_count }
    }

    radius += 1
    ring = widen(roads, ring, radius, edit blocks)
  }

  blocks
}

spec fn unmeasured(blocks: [Size?]) -> Int { blocks.count(distance => distance is none) }

// Gives `radius` to each exit of the ring that has no distance yet, and returns those.
fn widen(roads: Roads, ring: [Junction], radius: Size, edit blocks: List<Size?>) -> List<Junction> {
  proved require blocks.size == junction_count
  claim blocks.size == junction_count
  claim unmeasured(blocks) + result.size == unmeasured(old blocks)
  claim every here in 0..junction_count {
    blocks[here] == if result.has(here) { some(radius) } else { (old blocks)[here] }
  }

  claim every here in result {
    (old blocks)[here] is none and any inner in ring { roads.joins(here, inner) }
  }

  claim every inner in ring {
    every exit in roads.exits[inner] { blocks[exit] is not none }
  }

  var found = List<Junction>()
  for inner in ring {
    for exit in roads.exits[inner] {
      if blocks[exit] is not none { continue }
      blocks[exit] = radius
      found.push(exit)
    }
  }

  found
}
