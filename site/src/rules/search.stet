// One search for better bells, from round to round.
import random { Rng }
import ./advice
import ./plan { Plan }

// `first` is the plan that it began with, and `best` has the best bells so far. It goes on from
// those even while they save no bus, since they may lead to some that do.
pub type Search { first: Plan, best: Plan }
  claim @best.town.is_retimed(@first.town) and @best.duties.size <= @first.duties.size

pub fn Search.new(plan: Plan) -> Search {
  claim identical(result.first, plan) and identical(result.best, plan)

  Search { first: plan, best: plan }
}

// Returns whether it found bells that it likes better.
pub fn Search.try_more(edit self, tries: Size, edit rng: Rng) -> Bool {
  claim identical(@first, old @first) and @best.duties.size <= old @best.duties.size

  var town = @best.town
  windows = town.schools.map(school => school.window)
  for school, bell in advice.improve(@best, windows, tries, edit rng) {
    town.schools[school].bell = bell
  }

  if town == @best.town { return false }
  @best = Plan(town)
  true
}

// The plan whose bells the town should have now.
pub fn Search.advised(self) -> read Plan {
  claim result.town.is_retimed(@first.town)

  // No bell is moved unless that saves a bus, and no saving is held back.
  claim identical(result, @first) or result.duties.size < @first.duties.size
  claim if @best.duties.size < @first.duties.size { identical(result, @best) }

  if @best.duties.size < @first.duties.size { @best } else { @first }
}
