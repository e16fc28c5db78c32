import ./grid { column_of }

// Building's claims take `leaves_room_at` on trust.
test "there's room to build only where all four lots are dry, and wherever the river is far off" {
  river = River { phase: F32(each(0..63)) / 10 }
  for junction in grid.all_junctions() {
    corners = [(-0.35, -0.35), (-0.35, 0.35), (0.35, -0.35), (0.35, 0.35)]
    is_dry =
      corners.all(((x, y)) => river.distance(place_of(junction) + shading.vec2(F32(x), F32(y))) > 0)
    if not is_dry { expect not river.leaves_room_at(junction) }
    if (column_of(junction) - 12).abs() >= 3 { expect river.leaves_room_at(junction) }
  }

  expect grid.all_junctions().count(junction => not river.leaves_room_at(junction)) >= grid.rows
}
