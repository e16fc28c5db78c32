// What a plan means for each child.
import ./fleet
import ./plan { Plan }
import ./routes { seats_on }
import ./runs { Run, seats_for }
import ./town { minute }

// A child wakes this long before the bus pulls away.
pub const getting_ready = 45 * minute

// `boards` and `arrives` are times of day. Only a child who rides longer than the limit has a
// `long_drive`, which is the seconds that even the direct drive takes.
pub data Commute { school: Size, bus: Size, boards: Int, arrives: Int, long_drive: Int? }

pub fn Commute.wakes(self) -> Int {
  claim result == @boards - 45 * 60

  @boards - getting_ready
}

pub fn Commute.ride(self) -> Int { @arrives - @boards }

// The bus that's named drives a run which has this child's seat, and the school and the times are
// that run's. A child has one seat and a run has one bus, so only one commute can be true.
pub spec fn is_true_of(commute: Commute, child: Int, plan: Plan) -> Bool {
  plan.duties.get(commute.bus) is some(duty) and any number in duty {
    plan.runs.get(number) is some(run) and is_ridden_on(commute, child, run, plan)
  }
}

spec fn is_ridden_on(commute: Commute, child: Int, run: Run, plan: Plan) -> Bool {
  commute.school == run.school
    and commute.arrives == run.start + run.route.seconds
    and any pickup in run.route.pickups {
      pickup.rider.child == child
        and commute.boards == run.start + pickup.at
        and if commute.arrives - commute.boards > plan.town.ride_limit * 60 {
          commute.long_drive == plan.atlas.drive(pickup.rider.home, run.site)
        } else {
          commute.long_drive is none
        }
    }
}

spec fn are_all_told(run: Run, commutes: [Commute?]) -> Bool {
  every pickup in run.route.pickups { commutes.get(pickup.rider.child) is some(some(_)) }
}

// An item for each of the town's children, which is none if that child has no road to school.
pub fn of(plan: Plan) -> List<Commute?> {
  claim never panics
  claim terminates
  claim result.size == plan.town.children.size
  claim every child, told in result {
    if told is some(commute) { is_true_of(commute, child, plan) }
  }

  claim every child, told in result { (told is none) == (seats_for(plan.runs, child) == 0) }

  var commutes = List<Commute?>.filled(plan.town.children.size, none)
  for bus, duty in plan.duties {
    invariant every done in plan.duties[..bus] {
      every number in done { are_all_told(plan.runs[number], commutes) }
    }

    for number in duty {
      run = plan.runs[number]
      for pickup in run.route.pickups {
        (boards, arrives) = (run.start + pickup.at, run.arrival())
        is_over = arrives - boards > plan.town.ride_limit * minute
        long_drive = if is_over { plan.atlas.drive(pickup.rider.home, run.site) } else { none }
        commutes[pickup.rider.child] = Commute {
          school: run.school,
          bus,
          boards,
          arrives,
          long_drive,
        }
      }
    }
  }

  // Every run is some bus's, so no seat has been missed.
  prove every number, run in plan.runs { are_all_told(run, commutes) } by {
    prove any duty in plan.duties { duty.has(number) }
  }

  prove every child, told in commutes {
    if told is none {
      every run in plan.runs { seats_on(run.route, child) == 0 }
    }
  }

  commutes
}

// What a parent is told never has the child up the night before, or at school too late.
pub proof fn a_morning_is_in_order(plan: Plan, child: Size, commute: Commute) {
  require is_true_of(commute, child, plan)
  claim 0 < commute.wakes() < commute.boards <= commute.arrives
  claim commute.boards + commute.ride() == commute.arrives
  claim plan.town.schools.get(commute.school) is some(school)
    and commute.arrives <= school.bell - 5 * 60
    and plan.town.children.get(child) is some(rider)
    and rider.level == school.level
}

// No ride is over the limit without a reason, and the reason is true: even the direct drive from
// that child's home to that school is over it.
pub proof fn a_long_ride_is_explained(plan: Plan, child: Size, commute: Commute) {
  require is_true_of(commute, child, plan)

  spec limit = plan.town.ride_limit * 60
  claim (commute.long_drive is not none) == (commute.arrives - commute.boards > limit)
  claim if commute.long_drive is some(direct) {
    direct > limit
      and plan.town.children.get(child) is some(rider)
      and plan.town.schools.get(commute.school) is some(school)
      and plan.atlas.drive(rider.home, school.site) == direct
  }
}

// A plan gives a child just one bus, school and ride.
pub proof fn only_one_is_true(plan: Plan, child: Size, one: Commute, other: Commute) {
  require is_true_of(one, child, plan) and is_true_of(other, child, plan)
  claim one == other

  prove every first, run in plan.runs {
    every second, rival in plan.runs {
      if is_ridden_on(one, child, run, plan) and is_ridden_on(other, child, rival, plan) {
        first == second and one == Commute { ..other, bus: one.bus }
      }
    }
  } by {
    prove seats_on(run.route, child) >= 1 and seats_on(rival.route, child) >= 1
    prove seats_for(plan.runs, child) <= 1
    prove first == second
    prove seats_on(run.route, child) <= 1
  }

  prove every number in plan.duties[one.bus] {
    if plan.duties[other.bus].has(number) { one.bus == other.bus }
  } by {
    fleet.a_run_has_one_bus(plan.duties, plan.runs.size, number, one.bus, other.bus)
  }
}
