import ./founding

test "bells that save no bus are kept quiet, and the search goes on from them until some do" {
  first = Plan(founding.found(1))
  var quiet_changes = 0
  for seed in 1..=8 {
    var rng = random.new(seed), search = Search(first)
    for _ in 0..200 {
      has_changed = search.try_more(1, edit rng)
      if search.best.duties.size < 11 { break }
      expect search.advised().town == first.town
      quiet_changes += Int(has_changed)
    }

    expect search.advised().duties.size < 11
  }

  expect quiet_changes > 0
}
