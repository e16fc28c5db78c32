// Why the order in which runs are listed makes no difference to how many buses they need.
part of chains

// A fleet for one list of runs can drive another list of the same runs, once they're renumbered.
pub proof fn any_order_will_do(duties: List<Duty>, runs: [Run], others: [Run], atlas: Atlas) {
  require is_fleet_for(duties, runs, atlas) and are_distinct(runs) and are_distinct(others)
  require every run: Run { runs.has(run) == others.has(run) }
  claim any rival: List<Duty> {
    is_fleet_for(rival, others, atlas) and rival.size == duties.size
  }

  places = runs.map(run => others.find(run) else 0)
  prove every number, run in runs {
    places[number] < others.size and identical(others[places[number]], run)
  }

  rival = duties.map(duty => renumbered(duty, places))
  prove every place, run in others {
    rival.sum(duty => duty.count(other => other == place)) == 1
  } by {
    number = runs.find(run) else 0
    prove number < runs.size and places[number] == place
    counts_are_kept(duties, places, number)
  }

  // Each bus drives the runs that it did before, so it still has time for them.
  prove is_fleet_for(rival, others, atlas) and rival.size == duties.size
}

spec fn renumbered(duty: [Size], places: [Size]) -> Duty {
  duty.map(number => places.get(number) else 0)
}

proof fn counts_are_kept(duties: [Duty], places: [Size], number: Size) {
  require number < places.size
  require every duty in duties {
    every other in duty { other < places.size }
  }

  require every other, place in places { (place == places[number]) == (other == number) }
  claim duties
      .map(duty => renumbered(duty, places))
      .sum(duty => duty.count(other => other == places[number]))
    == duties.sum(duty => duty.count(other => other == number))
}

// Runs that all move by the same time are shared out among the buses just as they were.
pub proof fn a_delay_changes_no_duty(runs: [Run], delayed: [Run], atlas: Atlas, seconds: Int) {
  require are_in_order(runs) and are_in_order(delayed) and are_delayed(delayed, runs, seconds)
  claim identical(chain(delayed, atlas), chain(runs, atlas))

  prove every number, run in runs {
    identical(followers_of(delayed[number], delayed, atlas), followers_of(run, runs, atlas))
  } by {
    same_members_sorted(
      followers_of(delayed[number], delayed, atlas),
      followers_of(run, runs, atlas),
      (a, b) => (gap(run, a, runs, atlas), a) < (gap(run, b, runs, atlas), b),
    )
  }

  prove identical(
    delayed.map(run => followers_of(run, delayed, atlas)),
    runs.map(run => followers_of(run, runs, atlas)),
  )
}
