// Groups one school's children into routes. A route has no time of day, so it suits any bell.
import ./atlas { Atlas, longest_drive }
import ./grid { Junction }
import ./town { day, hour, minute }

pub const seats = 20
pub const boarding_seconds = 12

// A child who lives too far away for the ride limit still needs a seat. That child's ride may take
// this much longer than the direct drive.
pub const grace_seconds = 5 * minute

// `direct` is the seconds that it takes to drive straight from this child's home to school.
pub data Rider { child: Size, home: Junction, direct: Int }

// `at` is when the bus pulls away with this rider on it, in seconds from the route's start.
pub data Pickup { rider: Rider, at: Int }

// `seconds` is how long it takes from the route's start until the bus is at the school.
pub data Route { pickups: List<Pickup>, seconds: Int }

pub fn longest_ride(direct: Int, limit: Int) -> Int {
  if direct > limit { direct + grace_seconds } else { limit }
}

// Whether a bus that leaves one junction at `leaves` can be at the other by `due`.
pub spec fn has_time(atlas: Atlas, from: Junction, leaves: Int, to: Junction, due: Int) -> Bool {
  atlas.drive(from, to) is some(drive) and leaves + drive <= due
}

// There's a seat and time to board for each rider, time to drive from each stop to the next and on
// to the school, and no ride that's too long.
pub spec fn is_sound(route: Route, atlas: Atlas, site: Junction, limit: Int) -> Bool {
  pickups = route.pickups
  last = pickups.last() else return false
  pickups.size <= seats
    and pickups[0].at == boarding_seconds
    and every k in 1..pickups.size { can_come_next(atlas, pickups[k - 1], pickups[k]) }
    and has_time(atlas, last.rider.home, last.at, site, route.seconds)
    and every pickup in pickups {
      0 <= pickup.at <= route.seconds
        and atlas.drive(pickup.rider.home, site) is some(direct)
        and route.seconds - pickup.at
          <= if direct <= limit { limit } else { direct + grace_seconds }
    }
}

spec fn can_come_next(atlas: Atlas, first: Pickup, second: Pickup) -> Bool {
  has_time(atlas, first.rider.home, first.at, second.rider.home, second.at - boarding_seconds)
}

pub spec fn seats_on(route: Route, child: Int) -> Int {
  route.pickups.count(pickup => pickup.rider.child == child)
}

pub spec fn entries(riders: [Rider], child: Int) -> Int {
  riders.count(rider => rider.child == child)
}

pub spec fn are_bound_for(riders: [Rider], atlas: Atlas, site: Junction) -> Bool {
  every rider in riders { atlas.drive(rider.home, site) == rider.direct }
}

// Fills one bus after another until nobody is left waiting.
pub fn group(riders: [Rider], atlas: Atlas, site: Junction, limit: Int) -> List<Route> {
  proved require are_bound_for(riders, atlas, site) and 0 <= limit <= hour
  claim every route in result { is_sound(route, atlas, site, limit) }
  claim every route in result {
    every pickup in route.pickups { riders.has(pickup.rider) }
  }

  claim every child: Int {
    result.sum(route => seats_on(route, child)) == entries(riders, child)
  }

  var waiting: List<Rider> = riders, routes = List<Route>()
  while not waiting.is_empty() {
    invariant every rider in waiting { riders.has(rider) }
    invariant every child: Int {
      routes.sum(route => seats_on(route, child)) + entries(waiting, child)
        == entries(riders, child)
    }

    routes.push(fill_bus(edit waiting, atlas, site, limit))
  }

  routes
}

// Starts with whoever lives farthest out, and goes on while there's a seat and time to spare.
fn fill_bus(edit waiting: List<Rider>, atlas: Atlas, site: Junction, limit: Int) -> Route {
  proved require not waiting.is_empty() and are_bound_for(waiting, atlas, site)
  proved require 0 <= limit <= hour
  claim is_sound(result, atlas, site, limit) and waiting.size < old waiting.size
  claim every pickup in result.pickups { (old waiting).has(pickup.rider) }
  claim every rider in waiting { (old waiting).has(rider) }
  claim every child: Int {
    seats_on(result, child) + entries(waiting, child) == entries(old waiting, child)
  }

  var last = Pickup { rider: waiting.swap_remove(farthest(waiting)), at: boarding_seconds }
  var route = Route { pickups: [last], seconds: last.at + last.rider.direct }

  // The bus has to be at the school by then, or someone on it will have ridden too long.
  var due = last.at + longest_ride(last.rider.direct, limit)
  while route.pickups.size < seats {
    invariant is_sound(route, atlas, site, limit) and route.pickups.last() == last
    invariant every pickup in route.pickups {
      pickup.at <= last.at
        and atlas.drive(pickup.rider.home, site) == pickup.rider.direct
        and due <= pickup.at + longest_ride(pickup.rider.direct, limit)
        and (old waiting).has(pickup.rider)
    }

    invariant every rider in waiting { (old waiting).has(rider) }
    invariant every child: Int {
      seats_on(route, child) + entries(waiting, child) == entries(old waiting, child)
    }

    (place, at) = best_next(waiting, atlas, last, due) else break
    last = Pickup { rider: waiting.swap_remove(place), at }
    route.pickups.push(last)
    route.seconds = at + last.rider.direct
    due = min(due, at + longest_ride(last.rider.direct, limit))
  }

  route
}

fn farthest(riders: [Rider]) -> Size {
  proved require not riders.is_empty()
  claim result < riders.size

  var best = 0
  for place, rider in riders {
    if rider.direct > riders[best].direct { best = place }
  }

  best
}

// Who to pick up after `last`, and when. Near stops are best, but those that are far from the
// school go first, since otherwise another bus would have to come all the way out for them.
fn best_next(waiting: [Rider], atlas: Atlas, last: Pickup, due: Int) -> (Size, Int)? {
  proved require 0 <= last.at <= day
  proved require every rider in waiting { 0 <= rider.direct <= longest_drive }
  claim if result is some((place, at)) {
    place < waiting.size
      and can_come_next(atlas, last, Pickup { rider: waiting[place], at })
      and at + waiting[place].direct <= due
  }

  var best: (Size, Int)? = none, best_cost = 0
  for place, rider in waiting {
    drive = atlas.drive(last.rider.home, rider.home) else continue
    at = last.at + drive + boarding_seconds
    cost = 3 * drive - 2 * rider.direct
    if at + rider.direct <= due and (best is none or cost < best_cost) {
      (best, best_cost) = ((place, at), cost)
    }
  }

  best
}
