// Tries every set of bells, when the limits leave few enough.
import ./advice { cost, fit }
import ./bells { has_bells }
import ./plan { Plan }
import ./town { Bell, BellWindow, bell_step }

// How many sets of bells these windows leave.
pub spec fn set_count(windows: [BellWindow]) -> Int {
  claim result >= 1

  last = windows.last() else return 1
  set_count(windows[..windows.size - 1]) * ((last.latest - last.earliest) / 300 + 1)
}

pub fn every_set(windows: [BellWindow]) -> List<List<Bell>>? {
  claim (result is none) == (set_count(windows) > 1000)
  claim if result is some(sets) { every bells: List<Bell> { sets.has(bells) == fit(bells, windows) } }

  var sets: List<List<Bell>> = [[]]
  for window in windows {
    choices = bells_in(window)
    if sets.size * choices.size > 1000 { return none }
    sets = sets.flat_map(bells => choices.map(bell => bells + [bell]))
  }

  sets
}

fn bells_in(window: BellWindow) -> List<Bell> {
  claim every bell: Bell { result.has(bell) == window.has(bell) }

  List.filled_by((window.latest - window.earliest) / bell_step + 1, step => Bell(window.earliest + step * bell_step))
}

// The best of the plan's own bells and these sets. In a tie it's the one that comes first.
pub fn best_of(plan: Plan, sets: [List<Bell>]) -> List<Bell> {
  require sets.all(bells => bells.size == plan.town.schools.size)
  claim result == plan.town.bells() or sets.has(result)
  claim every chosen: Plan {
    if has_bells(chosen.town, plan, result) {
      chosen.duties.size <= plan.duties.size and every rival: Plan {
        if rival.town.has_same_map(plan.town) and sets.has(rival.town.bells()) { chosen.duties.size <= rival.duties.size }
      }
    }
  }

  var best = plan.town.bells()
  var best_cost = cost(plan, best)
  for trial in sets {
    trial_cost = cost(plan, trial)
    if trial_cost < best_cost { (best, best_cost) = (trial, trial_cost) }
  }

  best
}
