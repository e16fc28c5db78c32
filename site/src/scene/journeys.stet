// Turns a bus's duty into a drive: out of the depot, along each run, and back again.
import shading { Vec2, mix, saturate }
import ../rules/atlas { Atlas, seconds_per_block }
import ../rules/chains { unloading_seconds }
import ../rules/grid { Junction, place_of }
import ../rules/plan { Plan }
import ../rules/runs { Run }
import ./depot { Depot }
import ./paths { Path }

// A stretch that's driven without stopping. `from` and `to` are progress along the journey's path.
// `run` is none while the bus is empty.
pub data Leg { leaves: Int, arrives: Int, from: F32, to: F32, run: Size?, riders: Size }

// The bus stands still between one leg and the next.
pub data Journey { path: Path, legs: List<Leg> = [] }

// A bus that has no road from the depot spends the night at a school instead.
pub fn Journey.new(plan: Plan, bus: Size, depot: Depot) -> Journey {
  (duty, atlas) = (plan.duties[bus], plan.atlas)
  first = plan.runs[duty[0]]
  has_depot = atlas.drive(plan.town.depot, first.site) is not none
  way_out = if has_depot { depot.way_out(:working, bus) } else { [place_of(first.site)] }
  base = if has_depot { plan.town.depot } else { first.site }

  var journey = Journey { path: Path { points: [way_out[0]] } }
  approach = way_out + way_between(atlas, base, first.first_stop())[1..]
  journey.drive(approach, first.start - (approach.size - 1) * seconds_per_block)
  for place, number in duty {
    run = plan.runs[number]
    journey.drive_run(run, number, atlas)
    onward = if duty.get(place + 1) is some(next) {
      way_between(atlas, run.site, plan.runs[next].first_stop())
    } else {
      way_between(atlas, run.site, base) + way_out.reversed()[1..]
    }

    journey.drive(onward, run.arrival() + unloading_seconds)
  }

  journey
}

pub fn way_between(atlas: Atlas, from: Junction, to: Junction) -> List<Vec2> {
  (atlas.way(from, to) else panic("a plan only sends a bus where there's a road")).map(place_of)
}

fn Journey.drive_run(edit self, run: Run, number: Size, atlas: Atlas) {
  pickups = run.route.pickups
  for place, pickup in pickups {
    next_stop = pickups.get(place + 1)?.rider.home else run.site
    way = way_between(atlas, pickup.rider.home, next_stop)
    @drive(way, run.start + pickup.at, run: number, riders: place + 1)
  }
}

fn Journey.drive(edit self, way: [Vec2], leaves: Int, run: Size? = none, riders: Size = 0) {
  from = @path.end()
  @path.extend(way)
  arrives = leaves + (way.size - 1) * seconds_per_block
  @legs.push(Leg { leaves, arrives, from, to: @path.end(), run, riders })
}

// The leg that the bus is on or has last finished, or none if it hasn't set out yet.
pub fn Journey.leg_at(self, time: F32) -> Leg? { @legs.last_where(leg => F32(leg.leaves) <= time) }

pub fn Leg.progress_at(self, time: F32) -> F32 {
  mix(@from, @to, saturate((time - F32(@leaves)) / F32(max(@arrives - @leaves, 1))))
}

pub fn Journey.progress_at(self, time: F32) -> F32 { @leg_at(time)?.progress_at(time) else 0 }

pub fn Journey.is_out_at(self, time: F32) -> Bool { 0 < @progress_at(time) < @path.end() }
