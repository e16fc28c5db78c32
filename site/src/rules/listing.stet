// Tries every set of bells, when the limits leave few enough.
import ./advice { cost, fit }
import ./bells { has_bells }
import ./plan { Plan }
import ./town { Bell, BellWindow, bell_step }

// How many sets of bells these windows leave.
pub spec fn set_count(windows: [BellWindow]) -> Int {
  claim result >= 1

  last = windows.last() else return 1
  set_count(windows[..windows.size - 1]) * ((last.latest - last.earliest) / 300 + 1)
}

pub fn every_set(windows: [BellWindow]) -> List<List<Bell>>? {
  claim (result is none) == (set_count(windows) > 1000)
  claim if result is some(sets) {
    every bells: List<Bell> { sets.has(bells) == fit(bells, windows) }
  }

  var sets: List<List<Bell>> = [[]]
  for done, window in windows {
    invariant sets.size == set_count(windows[..done]) <= 1000

    choices = bells_in(window)
    if sets.size * choices.size > 1000 { return none }
    sets = extended(sets, choices)
  }

  sets
}

// Each of these sets with each choice for one more school.
fn extended(sets: [List<Bell>], choices: [Bell]) -> List<List<Bell>> {
  claim result.size == sets.size * choices.size
  claim every bells: List<Bell> {
    result.has(bells)
      == (bells.last() is some(last) and choices.has(last) and sets.has(bells[..bells.size - 1]))
  }

  var longer = List<List<Bell>>()
  for set in sets { longer.append(choices.map(bell => set + [bell])) }

  longer
}

pub fn bells_in(window: BellWindow) -> List<Bell> {
  claim every bell: Bell { result.has(bell) == window.has(bell) }

  List.filled_by(
    (window.latest - window.earliest) / bell_step + 1,
    step => Bell(window.earliest + step * bell_step),
  )
}

// The best of the plan's own bells and these sets. In a tie it's the one that comes first.
pub fn best_of(plan: Plan, sets: [List<Bell>]) -> List<Bell> {
  require sets.all(bells => bells.size == plan.town.schools.size)
  claim result == plan.town.bells() or sets.has(result)
  claim every chosen: Plan {
    if has_bells(chosen.town, plan, result) {
      chosen.duties.size <= plan.duties.size and every rival: Plan {
        if rival.town.has_same_map(plan.town) and sets.has(rival.town.bells()) {
          chosen.duties.size <= rival.duties.size
        }
      }
    }
  }

  var best = plan.town.bells()
  var best_cost = cost(plan, best)
  for done, trial in sets {
    invariant best_cost.0 <= plan.duties.size and every chosen: Plan {
      if has_bells(chosen.town, plan, best) { best_cost.0 == chosen.duties.size }
    }

    invariant every rival: Plan {
      if rival.town.has_same_map(plan.town) and sets[..done].has(rival.town.bells()) {
        best_cost.0 <= rival.duties.size
      }
    }

    trial_cost = cost(plan, trial)
    if trial_cost < best_cost { (best, best_cost) = (trial, trial_cost) }
  }

  best
}
