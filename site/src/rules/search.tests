import ./commutes
import ./founding
import ./samples { two_schools }
import ./summary { Summary }
import ./town { AlarmLimit, School, Town, bell_step, hour, latest_bell, minute }

test "bells that save no bus are kept quiet, and the search goes on from them until some do" {
  first = Plan(founding.found(1))
  var quiet_changes = 0
  for seed in 1..=8 {
    var rng = random.new(seed), search = Search(first)
    for _ in 0..200 {
      has_changed = search.try_more(1, edit rng)
      if search.best.duties.size < 11 { break }
      expect search.advised().town == first.town
      quiet_changes += Int(has_changed)
    }

    expect search.advised().duties.size < 11
  }

  expect quiet_changes > 0
}

fn finish(town: Town, seed: Int) -> Search {
  var rng = random.new(seed), search = Search(Plan(town))
  while not search.is_over() { _ = search.try_more(12, edit rng) }
  search
}

test "tight limits don't stall it, whatever its luck" {
  set_time_limit(4m)
  var town = Town { ..founding.found(1), alarm_limit: 6 * hour + 30 * minute }
  for edit school in town.schools {
    earliest = if school.level == :high { 8 * hour + 30 * minute } else { 7 * hour + 30 * minute }
    school = school.with_window(BellWindow { earliest, latest: 9 * hour })
  }

  for seed in 1..=20 {
    search = finish(town, seed)
    expect search.advised().duties.size <= 10 and Summary.of(search.advised()).too_early == []
  }
}

// The first town, with this many bells for each school to choose from.
fn with_choices(counts: [Int]) -> Town {
  var town = founding.found(1)
  for number, count in counts {
    window = BellWindow { earliest: latest_bell - (count - 1) * bell_step }
    town.schools[number] = town.schools[number].with_window(window)
  }

  town
}

test "it tries all of 1,000 sets, but not of 1,001, unless the alarm limit rules some out" {
  expect finish(with_choices([10, 10, 10, 1, 1, 1]), 1).has_fewest()
  over = with_choices([13, 11, 7, 1, 1, 1])
  expect not finish(over, 1).has_fewest()
  expect finish(Town { ..over, alarm_limit: 7 * hour + 15 * minute }, 1).has_fewest()
  expect finish(Town {}, 1).has_fewest()
}

test "a school with no riders stays put while the others save a bus" {
  var town = two_schools(8 * hour)
  town.schools[0] = town.schools[0].with_hold_toggled()
  town.schools.push(School { name: "Empty", level: :middle, site: 5, bell: 9 * hour })
  expect finish(town, 1).advised().town.bells() == [8 * hour, 8 * hour + 30 * minute, 9 * hour]
}

// ## A slow model, from the ticket's words, which plans each set of bells afresh

fn with_bell(take town: Town, school: Int, bell: Int) -> Town {
  town.schools[school].bell = Bell(bell)
  town
}

// The first bell in its window that wakes nobody early, or else the latest.
fn first_kind_bell(town: Town, school: Int) -> Int {
  window = town.schools[school].window
  for bell in window.earliest..window.latest by 300 {
    told = commutes.of(Plan(with_bell(town, school, bell))).filter_map(it => it)
    if told.all(it => it.school != school or it.wakes() >= (town.alarm_limit else 0)) {
      return bell
    }
  }

  window.latest
}

fn fewest_buses(town: Town, from: [Int], school: Int) -> Int {
  if school == from.size { return Plan(town).duties.size }
  var fewest = Int.max_value()
  for bell in from[school]..=town.schools[school].window.latest by 300 {
    fewest = min(fewest, fewest_buses(with_bell(town, school, bell), from, school + 1))
  }

  fewest
}

test "under tight limits it does just what the slow model does" {
  set_time_limit(4m)
  seed = each(1..=24)
  var rng = random.new(seed), town = founding.found(seed)
  town.alarm_limit = AlarmLimit.of(6 * hour + rng.below(28) * 300)
  for number, spread in [7, 3, 0, 3, 0, 1] {
    earliest = 7 * hour + rng.below(31 - spread) * 300
    window = BellWindow { earliest, latest: earliest + spread * 300 }
    town.schools[number] = town.schools[number].with_window(window)
  }

  from = List.filled_by(6, school => first_kind_bell(town, school))
  var moved = copy town
  for school, bell in from {
    moved = with_bell(moved, school, max(bell, town.schools[school].bell))
  }

  expect Search(Plan(town)).advised().town == moved

  (search, fewest) = (finish(town, seed), fewest_buses(town, from, 0))
  expect search.has_fewest() and search.advised().duties.size == fewest
  expect (search.advised().town == moved) == (Plan(moved).duties.size == fewest)
  for school, bell in search.advised().town.bells() { expect bell >= from[school] }
}
