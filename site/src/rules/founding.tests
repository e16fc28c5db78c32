import ./plan { Plan }

test "in a new town, everyone but the hamlet's six children has a seat" {
  seed = each(0..12)
  plan = Plan(found(seed))
  expect plan.town.schools.size == 6 and plan.town.children.size > 350
  expect plan.runs.sum(run => run.route.pickups.size) == plan.town.children.size - 6
  expect plan.runs.all(run => plan.atlas.drive(depot, run.first_stop()) is not none)
}

// Building is proved to keep all of this true, so a new town has to start that way.
test "nothing in a new town is built on anything else, or in the river" {
  seed = each(0..100)
  town = found(seed)
  expect Set.of(town.children.map(child => (child.home, child.lot))).size == town.children.size
  expect Set.of(town.schools.map(school => school.name)).size == town.schools.size
  sites = town.schools.map(school => school.site) + [town.depot]
  expect Set.of(sites).size == sites.size
  expect town.children.all(child => not sites.has(child.home))
  expect town.children.all(child => town.river.leaves_room_at(child.home))
  expect sites.all(site => town.river.leaves_room_at(site))
}

test "a new town's bells save a third of the buses at least" {
  seed = each(0..12)
  plan = Plan(found(seed))
  expect plan.duties.size * 3 <= plan.runs.size * 2
}

test "a seed always gives the same town, and another seed gives another" {
  expect found(3) == found(3) and found(3).roads != found(4).roads
}
