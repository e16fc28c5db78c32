import ../rules/founding
import ../rules/plan { Plan }
import ../rules/town { Town, eight_o_clock }

const half_past_seven: F32 = 7.5 * 3600

fn at_eight() -> Scenery {
  var town = founding.found(1)
  for edit school in town.schools { school.bell = eight_o_clock }
  Scenery(Plan(town))
}

fn count_in_town(spares: Spares, scenery: Scenery) -> Int {
  spares.as_drawn(scenery.land)
    .count(bus => scenery.depot.lot_distance(scenery.land.to_grid(bus.at)) > 0)
}

test "buses that are let off drive back from the town, and each parks in a bay of its own" {
  (before, after) = (at_eight(), Scenery(Plan(founding.found(1))))
  var spares = Spares.parked(before)
  spares.follow_change(before, after, half_past_seven)
  expect spares.buses.size == 16 and count_in_town(spares, after) > 8

  spares.step(10)
  expect count_in_town(spares, after) == 0
  expect spares.as_drawn(after.land).map(bus => bus.at)
    == Spares.parked(after).as_drawn(after.land).map(bus => bus.at)
}

test "the spare buses are called up again when they're needed" {
  before = Scenery(Plan(founding.found(1)))
  var spares = Spares.parked(before)
  spares.follow_change(before, at_eight(), half_past_seven)
  expect spares.buses.is_empty()
}

test "the count of spare buses is right when one town gives way to another" {
  (before, after) = (at_eight(), Scenery(Plan(each(founding.found(2), Town {}))))
  var spares = Spares.parked(before)
  spares.follow_change(before, after, half_past_seven)
  expect spares.buses.size == after.spare_count
}
