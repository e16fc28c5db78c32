// Chains runs together, wherever a bus that finishes one has time to reach the next.
import ./atlas { Atlas }
import ./fleet { Duty, has_each_once }
import ./routes { has_time }
import ./runs { Run, are_delayed }
import ./town { day, minute }

part chains_proof

// How long a bus stands at a school while its children get off.
pub const unloading_seconds = 2 * minute

pub spec fn can_follow(first: Run, second: Run, atlas: Atlas) -> Bool {
  leaves = first.start + first.route.seconds + unloading_seconds
  second.route.pickups.first() is some(pickup)
    and has_time(atlas, first.site, leaves, pickup.rider.home, second.start)
}

// Each run is driven by exactly one bus, and each bus has time to get from one run to its next.
pub spec fn is_fleet_for(duties: [Duty], runs: [Run], atlas: Atlas) -> Bool {
  has_each_once(duties, runs.size) and every duty in duties { is_chain(duty, runs, atlas) }
}

pub spec fn is_chain(duty: [Size], runs: [Run], atlas: Atlas) -> Bool {
  every k in 1..duty.size {
    runs.get(duty[k - 1]) is some(first)
      and runs.get(duty[k]) is some(second)
      and can_follow(first, second, atlas)
  }
}

pub spec fn are_in_order(runs: [Run]) -> Bool {
  every later, run in runs {
    run.route.seconds >= 0
      and run.start + run.route.seconds <= day
      and not run.route.pickups.is_empty()
      and every earlier in 0..later { runs[earlier].start <= run.start }
  }
}

pub spec fn are_distinct(runs: [Run]) -> Bool {
  every later, run in runs {
    every earlier in 0..later { not identical(runs[earlier], run) }
  }
}

pub fn chain(runs: [Run], atlas: Atlas) -> List<Duty> {
  proved require are_in_order(runs)
  claim never panics except ["deep recursion"]
  claim is_fleet_for(result, runs, atlas)
  claim identical(result, fleet.smallest(runs.map(run => followers_of(run, runs, atlas))))
  claim every duty in result { not duty.is_empty() }
  claim every rival: List<Duty> {
    if is_fleet_for(rival, runs, atlas) { result.size <= rival.size }
  }

  followers = runs.map(run => followers_of(run, runs, atlas))

  // The lists say just what `can_follow` does, so the smallest fleet for them is smallest here too.
  prove every duties: List<Duty> {
    is_fleet_for(duties, runs, atlas) == fleet.covers(duties, followers)
  }

  fleet.smallest(followers)
}

// The runs that a bus can go on to. The nearest come first, so that those get tried first.
fn followers_of(first: Run, runs: [Run], atlas: Atlas) -> List<Size> {
  proved require are_in_order(runs) and runs.has(first)
  claim every number in result {
    number < runs.size and first.start + first.route.seconds < runs[number].start
  }

  claim every number, run in runs { result.has(number) == can_follow(first, run, atlas) }
  claim result.strictly_sorted(
    (a, b) => (gap(first, a, runs, atlas), a) < (gap(first, b, runs, atlas), b)
  )

  var followers = List<Size>()
  for number, run in runs {
    invariant followers.strictly_sorted((a, b) => a < b)
      and every done in followers { done < number }

    drive = atlas.drive(first.site, run.first_stop()) else continue
    if first.arrival() + unloading_seconds + drive <= run.start { followers.push(number) }
  }

  followers.sorted_by(number => atlas.drive(first.site, runs[number].first_stop()) else 0)
}

// How long a bus drives empty from one run to the run of that number.
spec fn gap(first: Run, number: Size, runs: [Run], atlas: Atlas) -> Int {
  pickup = runs.get(number)?.route.pickups.first() else return 0
  atlas.drive(first.site, pickup.rider.home) else 0
}
