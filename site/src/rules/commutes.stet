// What a plan means for each child.
import ./plan { Plan }
import ./town { minute }

// A child wakes this long before the bus pulls away.
pub const getting_ready = 45 * minute

// `boards` and `arrives` are times of day.
pub data Commute { school: Size, bus: Size, boards: Int, arrives: Int }

pub fn Commute.wakes(self) -> Int { @boards - getting_ready }

pub fn Commute.ride(self) -> Int { @arrives - @boards }

// An item for each of the town's children, which is none if that child has no road to school.
pub fn of(plan: Plan) -> List<Commute?> {
  var commutes = List<Commute?>.filled(plan.town.children.size, none)
  for bus, duty in plan.duties {
    for number in duty {
      run = plan.runs[number]
      for pickup in run.route.pickups {
        (boards, arrives) = (run.start + pickup.at, run.arrival())
        commutes[pickup.rider.child] = Commute { school: run.school, bus, boards, arrives }
      }
    }
  }

  commutes
}
