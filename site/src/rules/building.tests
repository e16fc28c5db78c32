import ./commutes
import ./founding
import ./plan { Plan }
import ./samples { two_schools }

fn village() -> Town { two_schools(eight_o_clock) }

test "a family in a new school's way moves to the nearest empty junction on a road" {
  built = with_new_school(village(), :middle, 4)
  expect built.schools[2] == School { name: "Alder", level: :middle, site: 4, bell: eight_o_clock }
  expect built.children.map(child => Int(child.home)) == [3, 6]
}

test "families who are moved keep their own lots, and their neighbors stay where they are" {
  town = with_homes(with_homes(village(), 4), 3)
  for built in [with_new_school(town, :middle, 4), with_school_moved(town, 1, 4)] {
    expect built.children.map(child => Int(child.home)) == [5, 6, 5, 5, 5, 3, 3, 3, 3]
    expect built.children.map(child => Int(child.lot)) == [0, 0, 1, 2, 3, 0, 1, 2, 3]
  }
}

test "a family moves a long way to stay on a road, and into a field only if the roads are full" {
  var town = village()
  for home in [1, 2, 3, 5, 7] { town = with_homes(town, home) }
  expect with_new_school(town, :middle, 4).children[0].home == 8

  for home in [8, 9] { town = with_homes(town, home) }
  expect with_new_school(town, :middle, 4).children[0].home == grid.columns + 4
}

test "a family that's moved keeps its seat, though a road that leads nowhere is nearer" {
  var town = with_homes(with_homes(village(), 3), 5)
  town.roads.build(grid.columns + 4, 2 * grid.columns + 4)
  for built in [with_new_school(town, :middle, 4), with_school_moved(town, 1, 4)] {
    expect commutes.of(Plan(built))[0] is not none and built.children[0].home == 2
  }
}

test "a school that's moved keeps its bell, and can be put back where it was" {
  moved = with_school_moved(village(), 1, 8)
  expect moved.schools.map(school => Int(school.site)) == [0, 8]
  expect with_school_moved(moved, 1, 10).schools == village().schools
  expect with_school_moved(moved, 1, 8) == moved
}

test "nothing is built in the river, or on a school or the depot" {
  expect with_new_school(village(), :high, 12) fails Refusal.in_the_river
  expect with_school_moved(village(), 0, 10) fails Refusal.taken
  expect with_homes(Town { depot: 30 }, 30) fails Refusal.taken
}

test "a town can have nine schools" {
  var town = Town {}
  for site in 1..=9 { town = with_new_school(town, :high, site) }
  expect with_new_school(town, :high, 30) fails Refusal.too_many_schools
}

test "new homes fill only the empty lots" {
  built = with_homes(with_homes(village(), 4), 4)
  expect built.children.filter(child => child.home == 4).map(child => Int(child.lot))
    == [0, 1, 2, 3]
}

test "the children in new homes take turns at each age" {
  expect with_homes(Town {}, 4).children.map(child => child.level)
    == [:elementary, :middle, :high, :elementary]
}

test "a town that's built on all over can still be planned, but has no room for another school" {
  var town = Town { ..founding.found(1), ride_limit: 10 }
  for junction in grid.all_junctions() {
    town = with_homes(town, junction) catch _ { town }
    for next in grid.neighbors(junction) { town.roads.build(junction, next) }
  }

  expect town.children.size > 1000
  expect Plan(town).runs.sum(run => run.route.pickups.size) == town.children.size
  expect with_new_school(town, :high, 0) fails Refusal.nowhere_to_move
}
