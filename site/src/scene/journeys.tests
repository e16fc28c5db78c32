import shading { vec2 }
import ../rules/building
import ../rules/founding
import ../rules/samples { two_schools }
import ../rules/town { Bell, Level, RideMinutes, Town, hour }

fn journeys_of(plan: Plan) -> List<Journey> {
  lot = Depot { gate: place_of(plan.town.depot), working_count: 0, spare_count: 0 }
  List.filled_by(plan.duties.size, bus => Journey(plan, bus, lot))
}

fn is_at(journey: Journey, time: Int, junction: Junction) -> Bool {
  (journey.path.place_at(journey.progress_at(F32(time))) - place_of(junction)).length() < 0.25
}

fn expect_buses_keep_to(plan: Plan) {
  for bus, journey in journeys_of(plan) {
    for number in plan.duties[bus] {
      run = plan.runs[number]
      expect run.route.pickups.all(
        pickup => is_at(journey, run.start + pickup.at, pickup.rider.home)
      )
      expect is_at(journey, run.arrival(), run.site)
      expect is_at(journey, run.arrival() + unloading_seconds, run.site)
    }

    for leg in 1..journey.legs.size {
      expect journey.legs[leg - 1].arrives <= journey.legs[leg].leaves
    }
  }
}

test "each bus is at the stop as each child boards, and at the school when the plan says" {
  expect_buses_keep_to(Plan(founding.found(each(0..6))))
}

test "a bus ends the morning in the bay that it began in" {
  for journey in journeys_of(Plan(founding.found(1))) {
    expect journey.path.points.first() == journey.path.points.last()
    expect journey.path.points[0].x < 0
    expect not journey.is_out_at(5 * 3600) and not journey.is_out_at(11 * 3600)
  }
}

test "a bus that's cut off from the depot spends the night at its school" {
  var town = two_schools(9 * hour)
  town.depot = 100
  [journey] = journeys_of(Plan(town)) else panic("one bus serves both schools")
  expect journey.path.points.first() == vec2(0, 0) and journey.path.points.last() == vec2(0, 0)
}

// A corner of the grid, which is small enough that random roads meet.
type Nearby = Int where 0 <= it < 25

fn junction_of(nearby: Nearby) -> Junction { nearby / 5 * grid.columns + nearby % 5 }

type Change =
  | road(Nearby, Nearby)
  | homes(Nearby)
  | school(Level, Nearby, Bell)
  | limit(RideMinutes)

fn apply(edit town: Town, change: Change) {
  match change {
    :road(from, to) => town.roads.build(junction_of(from), junction_of(to))
    :homes(home) => town = building.with_homes(town, junction_of(home))
    :school(level, site, bell) => {
      town = building.with_new_school(town, level, junction_of(site))
      town.schools[town.schools.size - 1].bell = bell
    }
    :limit(minutes) => town.ride_limit = minutes
  }
}

test "whatever is built, there's a plan, and its buses keep to it" (changes: List<Change>) {
  set_time_limit(4m)
  var town = Town {}
  for change in changes {
    apply(edit town, change) catch _ {}
  }

  expect_buses_keep_to(Plan(town))
}
