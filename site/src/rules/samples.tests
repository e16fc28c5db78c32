// A town that's small enough to plan by hand, for other tests to share.
import ./roads { Roads }
import ./town { Bell, Child, School, Town, eight_o_clock }

// One straight road with a school at each end, and a child for each school in between.
pub fn two_schools(second_bell: Bell) -> Town {
  var roads = Roads()
  roads.build(0, 10)
  Town {
    roads,
    children: [
      Child { home: 4, lot: 0, level: :high },
      Child { home: 6, lot: 0, level: :elementary },
    ],
    schools: [
      School { name: "West", level: :high, site: 0, bell: eight_o_clock },
      School { name: "East", level: :elementary, site: 10, bell: second_bell },
    ],
  }
}
