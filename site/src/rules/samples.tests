// Towns that are small enough to plan by hand, for other tests to share.
import ./grid { columns }
import ./roads { Roads }
import ./town { Bell, Child, School, Town, eight_o_clock }

// One straight road with a school at each end, and a child for each school in between.
pub fn two_schools(second_bell: Bell) -> Town {
  var roads = Roads()
  roads.build(0, 10)
  Town {
    roads,
    children: [
      Child { home: 4, lot: 0, level: :high },
      Child { home: 6, lot: 0, level: :elementary },
    ],
    schools: [
      School { name: "West", level: :high, site: 0, bell: eight_o_clock },
      School { name: "East", level: :elementary, site: 10, bell: second_bell },
    ],
  }
}

// One road winds along each row in turn, from a school in the first corner to a child's home.
pub fn winding_town(last_row: Int, bell: Bell) -> Town {
  var roads = Roads()
  for row in 0..=last_row {
    roads.build(row * columns, (row + 1) * columns - 1)
    turn = row * columns + if row % 2 == 0 { 0 } else { columns - 1 }
    if row > 0 { roads.build(turn - columns, turn) }
  }

  Town {
    roads,
    children: [Child { home: last_row * columns + 5, lot: 0, level: :high }],
    schools: [School { name: "West", level: :high, site: 0, bell }],
  }
}
