import ./founding
import ./summary { Summary }
import ./town { Town, hour, minute }

test "bells that save no bus are kept quiet, and the search goes on from them until some do" {
  first = Plan(founding.found(1))
  var quiet_changes = 0
  for seed in 1..=8 {
    var rng = random.new(seed), search = Search(first)
    for _ in 0..200 {
      has_changed = search.try_more(1, edit rng)
      if search.best.duties.size < 11 { break }
      expect search.advised().town == first.town
      quiet_changes += Int(has_changed)
    }

    expect search.advised().duties.size < 11
  }

  expect quiet_changes > 0
}

fn finish(town: Town, seed: Int) -> Search {
  var rng = random.new(seed), search = Search(Plan(town))
  while not search.is_over() { _ = search.try_more(12, edit rng) }
  search
}

test "tight limits don't stall it, whatever its luck" {
  set_time_limit(4m)
  var town = Town { ..founding.found(1), alarm_limit: 6 * hour + 30 * minute }
  for edit school in town.schools {
    earliest = if school.level == :high { 8 * hour + 30 * minute } else { 7 * hour + 30 * minute }
    school = school.with_window(BellWindow { earliest, latest: 9 * hour })
  }

  for seed in 1..=20 {
    search = finish(town, seed)
    expect search.advised().duties.size <= 10 and Summary.of(search.advised()).too_early == []
  }
}
