// One search for better bells, from round to round.
import random { Rng }
import ./advice { fit }
import ./alarms { keeps_alarm_limit, wakes_early }
import ./bells { buses_needed }
import ./listing { set_count }
import ./plan { Plan }
import ./town { Bell, BellWindow }

// With no limits it's enough to climb from the best bells so far. With some, a scout roams as well.
// If they leave few enough sets of bells, it lists them and tries each.
type Method = climbing | scouting(scout: List<Bell>) | listing(untried: List<List<Bell>>)

// `first` is the plan once its bells have been moved for the alarm limit, and `best` has the best
// bells so far. It goes on from those even while they save no bus, since they may lead to some that
// do. `windows` are what the limits leave to each school.
pub type Search {
  first: Plan,
  best: Plan,
  windows: List<BellWindow>,
  method: Method,
  idle_rounds: Int = 0,
}
  claim @best.town.is_retimed(@first.town) and @best.duties.size <= @first.duties.size
  claim are_left_by_limits(@windows, @first)
  claim fit(@first.town.bells(), @windows) and fit(@best.town.bells(), @windows)
  claim if @method is :scouting(scout) { fit(scout, @windows) }
  claim (@method is :listing(_)) == (set_count(@windows) <= 1000)
  claim if @method is :listing(untried) {
    every bells in untried { fit(bells, @windows) } and every rival: Plan {
      if rival.town.is_retimed(@first.town) and fit(rival.town.bells(), @windows) {
        untried.has(rival.town.bells()) or @best.duties.size <= rival.duties.size
      }
    }
  }

// Whether these windows have just the bells that keep to the plan's own windows and alarm limit.
spec fn are_left_by_limits(windows: [BellWindow], plan: Plan) -> Bool {
  windows.size == plan.town.schools.size
    and every number, school in plan.town.schools {
      school.window.earliest <= windows[number].earliest
        and windows[number].latest == school.window.latest
    }
    and every other: Plan {
      if other.town.is_retimed(plan.town) {
        fit(other.town.bells(), windows) == keeps_alarm_limit(other)
      }
    }
}

pub fn Search.new(plan: Plan) -> Search {
  claim result.first.town.is_retimed(plan.town) and identical(result.best, result.first)

  // Only a school that wakes a child early is moved, and then no further than it has to be.
  claim every number, school in plan.town.schools {
    wakes_early(plan, number) or result.first.town.schools[number].bell == school.bell
  }

  claim every other: Plan {
    if other.town.is_retimed(plan.town) and keeps_alarm_limit(other) {
      every number in 0..plan.town.schools.size {
        if wakes_early(plan, number) {
          result.first.town.schools[number].bell <= other.town.schools[number].bell
        }
      }
    }
  }

  windows = List.filled_by(plan.town.schools.size, school => alarms.window_left(plan, school))
  prove are_left_by_limits(windows, plan)
  first = retimed(
    plan,
    List.filled_by(windows.size, school => windows[school].nearest(plan.town.schools[school].bell)),
  )
  Search { first, best: first, windows, method: method_for(first.town.bells(), windows) }
}

fn method_for(bells: [Bell], windows: [BellWindow]) -> Method {
  // The sets that move the fewest bells come first, so that a school with no riders stays put.
  if listing.every_set(windows) is some(sets) {
    return :listing(sets.sorted_by(set => moves(bells, set)))
  }

  if windows.all(window => window == BellWindow {}) { :climbing } else { :scouting(bells) }
}

fn moves(from: [Bell], to: [Bell]) -> Int {
  var count = 0
  for school, bell in from { count += Int(to[school] != bell) }
  count
}

fn retimed(plan: Plan, bells: [Bell]) -> Plan {
  proved require fit(bells, plan.town.schools.map(school => school.window))
  claim result.town.is_retimed(plan.town) and result.town.bells() == bells

  var town = copy plan.town
  for school, bell in bells { town.schools[school].bell = bell }
  Plan(town)
}

// Returns whether it found bells that it likes better.
pub fn Search.try_more(edit self, tries: Size, edit rng: Rng) -> Bool {
  claim identical(@first, old @first) and @best.duties.size <= old @best.duties.size

  found = match @method {
    :climbing => advice.improve(@best, @windows, tries, edit rng)
    :scouting(from) => {
      scout = advice.roam(@best, @windows, from, 2 * tries, edit rng)
      @method = :scouting(scout)
      if buses_needed(@best, scout) < @best.duties.size {
        scout
      } else {
        advice.improve(@best, @windows, tries, edit rng)
      }
    }
    :listing(untried) => {
      count = min(tries, untried.size)
      chosen = listing.best_of(@best, untried[..count])
      @method = :listing(copy untried[count..])
      chosen
    }
  }

  is_better = found != @best.town.bells()
  if is_better { @best = retimed(@best, found) }
  @idle_rounds = if is_better { 0 } else { @idle_rounds + 1 }
  is_better
}

// Unless it can try every set, it gives up after enough rounds that have found nothing better.
pub fn Search.is_over(self) -> Bool {
  claim if result { @has_fewest() == (set_count(@windows) <= 1000) }

  match @method {
    :climbing => @idle_rounds >= 70
    :scouting(_) => @idle_rounds >= 250
    :listing(untried) => untried.is_empty()
  }
}

// Whether it has made sure that no bells within the limits need fewer buses than it advises.
pub fn Search.has_fewest(self) -> Bool {
  claim if result {
    every rival: Plan {
      if rival.town.is_retimed(@first.town) and keeps_alarm_limit(rival) {
        @advised().duties.size <= rival.duties.size
      }
    }
  }

  @method is :listing(untried) and untried.is_empty()
}

// The plan whose bells the town should have now.
pub fn Search.advised(self) -> read Plan {
  claim result.town.is_retimed(@first.town) and keeps_alarm_limit(result)

  // No other bell is moved unless that saves a bus, and no saving is held back.
  claim identical(result, @first) or result.duties.size < @first.duties.size
  claim if @best.duties.size < @first.duties.size { identical(result, @best) }

  if @best.duties.size < @first.duties.size { @best } else { @first }
}
