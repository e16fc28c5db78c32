import ../rules/founding
import ../rules/town { Town }

// The picture tests look at one house and one child. These cover the rest.
const sample_town = founding.found(1)

test "each child has a house of their own, which lights up 45 minutes before their bus leaves" {
  plan = Plan(sample_town)
  scene = Scenery(plan)
  homes = scene.houses.items()
  expect homes.size == plan.town.children.size
  for number, told in commutes.of(plan) {
    at = houses.place_of_home(plan.town.children[number], scene.land)
    [house] = homes.filter(it => (it.at - at).length() < 0.25) else panic("a house stands alone")
    expect house.is_stranded == (told is none)
    if told is some(commute) { expect house.wakes == F32(commute.boards - 45 * 60) }
  }
}

test "each child with a seat waits at their own corner, and gets off at their own school" {
  plan = Plan(sample_town)
  scene = Scenery(plan)
  walkers = scene.children.items()
  expect walkers.size == plan.runs.sum(run => run.route.pickups.size)
  for run in plan.runs {
    for pickup in run.route.pickups {
      home = houses.place_of_home(plan.town.children[pickup.rider.child], scene.land)
      [child] = walkers.filter(it => (it.home - home).length() < 0.2) else panic("one lives there")
      expect (child.boards, child.arrives) == (F32(run.start + pickup.at), F32(run.arrival()))
      expect child.bell == F32(plan.town.schools[run.school].bell)
      expect (scene.land.to_grid(child.stop) - place_of(pickup.rider.home)).length() < 0.25
      expect (scene.land.to_grid(child.school) - place_of(run.site)).length() < 0.01
    }
  }
}

test "a house is marked as too far just if its child rides for longer than the limit" {
  limit = each(10, 15, 30)
  plan = Plan(Town { ..founding.found(each(1..=3)), ride_limit: limit })
  scene = Scenery(plan)
  homes = scene.houses.items()
  for number, told in commutes.of(plan) {
    at = houses.place_of_home(plan.town.children[number], scene.land)
    house = homes.first_where(it => it.at == at) else panic("each child has a house")
    expect house.is_too_far == (told is some(commute) and commute.ride() > limit * 60)
  }
}
