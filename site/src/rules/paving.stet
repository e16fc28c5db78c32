// Lays out the roads of a new town.
import graph { Network, UnionFind }
import random { Rng }
import ./grid { Junction, junction_count, place_of }
import ./river { River }
import ./roads { Roads }

const paved_cost: u32 = 9
const bridge_cost: u32 = 70
const forbidden_cost: u32 = 10_000

// The chance of a street where it isn't needed, which turns two dead ends into a loop.
const loop_chance = 0.45

// `blocks` has every place where a road could go, and `costs` says how dear each would be.
type Survey {
  blocks: List<(Junction, Junction)>,
  costs: List<u32>,
  roads: Roads = Roads(),
  joined: UnionFind = UnionFind(),
}

// Builds a main road for each trip, and then streets until every settled junction is joined to the
// rest. No road goes near the junctions that are to be `left_out`.
pub fn pave(
  trips: [(Junction, Junction)],
  settled: [Junction],
  left_out: [Junction],
  river: River,
  edit rng: Rng,
) -> Roads {
  var survey = Survey(left_out, river, edit rng)
  for (from, to) in trips { survey.connect(from, to) }
  survey.add_streets(settled, edit rng)

  // A few houses may be cut off from their neighbors by a field, or by the river.
  hub = trips[0].0
  for home in settled {
    if survey.joined.find(home) != survey.joined.find(hub) { survey.connect(home, hub) }
  }

  survey.roads
}

fn Survey.new(left_out: [Junction], river: River, edit rng: Rng) -> Survey {
  var blocks = List<(Junction, Junction)>()
  for a in grid.all_junctions() {
    for b in grid.neighbors(a) {
      if a < b { blocks.push((a, b)) }
    }
  }

  rng.shuffle(edit blocks)
  costs = blocks.map(((a, b)) => {
    if left_out.has(a) or left_out.has(b) { return forbidden_cost }
    is_wet = river.distance(place_of(a).mix(place_of(b), 0.5)) < 0.3
    if is_wet { bridge_cost } else { u32(10 + rng.below(6)) }
  })

  Survey { blocks, costs }
}

fn Survey.connect(edit self, from: Junction, to: Junction) {
  network = Network.undirected(junction_count, @blocks.map(((a, b)) => (Int(a), Int(b))))
    else panic("every block is on the grid")
  path = network.shortest_path(from, to, @costs) else panic("the grid is all of a piece")
  for block in path.edges { @build(block) }
}

fn Survey.add_streets(edit self, settled: [Junction], edit rng: Rng) {
  for block in 0..@blocks.size {
    (a, b) = @blocks[block]
    if @costs[block] >= bridge_cost or not (settled.has(a) and settled.has(b)) { continue }
    if @joined.find(a) != @joined.find(b) or rng.chance(loop_chance) { @build(block) }
  }
}

fn Survey.build(edit self, block: Size) {
  (a, b) = @blocks[block]
  @roads.build(a, b)
  _ = @joined.union(a, b)
  @costs[block] = paved_cost
}
