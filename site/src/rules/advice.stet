// Looks for better bells by trial and error. It may miss the best ones, but never makes them worse.
import random { Rng }
import ./bells { buses_needed, has_bells }
import ./plan { Plan }
import ./town { Bell, BellWindow, bell_step, hour, minute, nearest_bell }

// Between two sets of bells that need the same buses, the one that's nearer this time is kinder.
const kindest_bell = 8 * hour + 30 * minute

// Lower is better. The buses count first, and then how far the bells are from the kindest one.
pub fn cost(plan: Plan, bells: [Bell]) -> (Size, Int) {
  require bells.size == plan.town.schools.size
  claim every afresh: Plan {
    if has_bells(afresh.town, plan, bells) { result.0 == afresh.duties.size }
  }

  hardship = plan.runs.sum(
    run => run.route.pickups.size * ((bells[run.school] - kindest_bell) / minute).pow(2)
  )
  (buses_needed(plan, bells), hardship)
}

pub spec fn fit(bells: [Bell], windows: [BellWindow]) -> Bool {
  bells.size == windows.size and every school, bell in bells { windows[school].has(bell) }
}

// Tries this many changes to the plan's bells, within these windows, and keeps each one that helps.
pub fn improve(plan: Plan, windows: [BellWindow], tries: Size, edit rng: Rng) -> List<Bell> {
  proved require fit(plan.town.bells(), windows)
  claim result.size == plan.town.schools.size and fit(result, windows)

  // Taking the advice never costs a bus.
  claim every afresh: Plan {
    if has_bells(afresh.town, plan, result) { afresh.duties.size <= plan.duties.size }
  }

  var best = plan.town.bells()
  var best_cost = cost(plan, best)
  if windows.all(window => window.is_held()) { return best }
  for _ in 0..tries {
    invariant fit(best, windows) and best_cost.0 <= plan.duties.size

    // The best cost so far counts the buses that the best bells really need.
    invariant every afresh: Plan {
      if has_bells(afresh.town, plan, best) { best_cost.0 == afresh.duties.size }
    }

    trial = vary(best, windows, edit rng)
    trial_cost = cost(plan, trial)
    if trial_cost < best_cost { (best, best_cost) = (trial, trial_cost) }
  }

  best
}

// Narrow windows can leave `improve` with no change that helps, far from the best bells. So this
// roams from some others: it takes any change that costs no bus, and now and then one that does. It
// returns where it has got to, and stops as soon as that needs fewer buses than the plan.
pub fn roam(
  plan: Plan,
  windows: [BellWindow],
  from: [Bell],
  tries: Size,
  edit rng: Rng,
) -> List<Bell> {
  proved require fit(from, windows) and windows.size == plan.town.schools.size
  claim fit(result, windows)

  free = free_schools(windows)
  var bells: List<Bell> = from, buses = buses_needed(plan, from)
  for _ in 0..tries {
    if buses < plan.duties.size { break }
    school = rng.choice(free) else break

    // A window's ends leave the most room for other runs, so it overshoots to land on them often.
    window = windows[school]
    var trial = bells
    trial[school] =
      window.nearest(rng.between(window.earliest - 30 * minute, window.latest + 30 * minute))
    trial_buses = buses_needed(plan, trial)
    if trial_buses <= buses or rng.chance(0.01) { (bells, buses) = (trial, trial_buses) }
  }

  bells
}

// No try is spent on a school that's held.
fn free_schools(windows: [BellWindow]) -> List<Int> {
  List.filled_by(windows.size, school => school).filter(school => not windows[school].is_held())
}

// Saving a bus often takes several clocks at once, since a run needs room both before and after it.
fn vary(bells: [Bell], windows: [BellWindow], edit rng: Rng) -> List<Bell> {
  require bells.size == windows.size
  claim fit(result, windows)

  free = free_schools(windows)
  var varied: List<Bell> = bells
  for _ in 0..=rng.below(3) {
    school = free[rng.below(free.size)]
    nudge = rng.between(-2, 2) * bell_step
    match rng.below(4) {
      0 => varied[school] =
        nearest_bell(rng.between(windows[school].earliest, windows[school].latest))
      1 => varied.swap(school, free[rng.below(free.size)])
      2 => varied[school] = nearest_bell(varied[school] + nudge)
      else => {
        // The bells from this one on move together, which opens or closes the gap before them.
        varied =
          varied.map(bell => if bell >= bells[school] { nearest_bell(bell + nudge) } else { bell })
      }
    }
  }

  List.filled_by(bells.size, school => windows[school].nearest(varied[school]))
}
