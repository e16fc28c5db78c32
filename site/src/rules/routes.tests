import ./roads { Roads }

// Routes to a school at junction 0, from homes along one straight road.
fn routes_from(homes: [Junction], limit: Int) -> List<Route> {
  var roads = Roads()
  roads.build(0, 21)
  var riders = List<Rider>()
  for child, home in homes { riders.push(Rider { child, home, direct: home * 45 }) }
  group(riders, Atlas(roads), 0, limit)
}

fn homes_on(route: Route) -> List<Int> { route.pickups.map(pickup => Int(pickup.rider.home)) }

test "a bus starts at the far end, and picks up on its way in" {
  [route] = routes_from([2, 6, 4], 30 * minute) else panic("there should be one route")
  expect homes_on(route) == [6, 4, 2]
  expect route.pickups.map(pickup => pickup.at) == [12, 114, 216]
  expect route.seconds == 306
}

test "the twenty-first child needs a second bus" {
  expect routes_from(List.filled(20, 3), 30 * minute).size == 1
  expect routes_from(List.filled(21, 3), 30 * minute).map(route => route.pickups.size) == [20, 1]
}

test "a bus passes a child by if stopping would make a ride too long" {
  // The drive from junction 13 takes 585 seconds, which leaves time for one more child to board.
  expect routes_from([13, 5, 2], 10 * minute).map(homes_on) == [[13, 5], [2]]
  expect routes_from([13, 5], 597).size == 1 and routes_from([13, 5], 596).size == 2
}

test "a child who lives beyond the limit still gets a seat, and shares the bus" {
  expect routes_from([21, 20, 4], 10 * minute).map(homes_on) == [[21, 20, 4]]
}

test "a child who lives beyond the limit rides five minutes more than the direct drive at most" {
  // The side road is two blocks long, so it takes 180 seconds there and back. That leaves time for
  // ten of its children to board, and not for an eleventh.
  var roads = Roads()
  side_road = 2 * grid.columns + 18
  roads.build(0, 21)
  roads.build(18, side_road)
  var riders: List<Rider> = [Rider { child: 0, home: 21, direct: 21 * 45 }]
  for child in 1..=11 {
    riders.push(Rider { child, home: side_road, direct: 20 * 45 })
  }

  [first, second] = group(riders, Atlas(roads), 0, 10 * minute) else panic("it takes two buses")
  expect first.seconds - first.pickups[0].at == 21 * 45 + 5 * 60
  expect (first.pickups.size, second.pickups.size) == (11, 1)
}

test "a school with no children needs no bus" { expect routes_from([], 30 * minute).is_empty() }
