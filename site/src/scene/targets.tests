import ../rules/founding

test "the eraser can clear any house by itself and any road, and leaves the schools" {
  set_time_limit(2m)
  town = founding.found(each(1..4))
  land = Land.of(town)
  for number, child in town.children {
    place = place_of_home(child, land)
    var expected = copy town
    _ = expected.children.remove(number)
    expect erased(town, place, place) == expected
  }

  for a, exits in town.roads.exits {
    for b in exits {
      middle = land.to_map(place_of(a).mix(place_of(b), 0.5))
      var expected = copy town
      expected.roads.remove(a, b)
      expect erased(town, middle, middle) == expected
    }
  }
}
