import ./grid { columns }

test "a bus takes the shorter side of a loop, and the longer once that's dug up" {
  var roads = Roads()
  for (from, to) in [(0, 2), (2, columns + 2), (columns + 2, columns), (columns, 0)] {
    roads.build(from, to)
  }

  expect Atlas(roads).way(0, 2) == some([0, 1, 2])
  expect Atlas(roads).drive(2, 0) == 90

  roads.remove(2, 1)
  expect Atlas(roads).way(0, 2) == some([0, columns, columns + 1, columns + 2, 2])
  expect Atlas(roads).drive(2, 0) == 180
}

test "there's no way to a junction that has no road, except from itself" {
  var roads = Roads()
  roads.build(0, 3)
  atlas = Atlas(roads)
  expect atlas.drive(0, 4) is none and atlas.way(4, 0) is none
  expect atlas.drive(4, 4) == 0 and atlas.way(4, 4) == some([4])
}
