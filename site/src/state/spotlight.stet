// The bus that the viewer is following, and the child whose house they're pointing at.
import ../rules/commutes
import ./district
import ./tools

var chosen: Size? = none

pub live mornings = commutes.of(district.plan)

pub live child: Size? = match tools.target {
  some(:house(number)) if tools.tool.is_for_reading() and not tools.is_gripping => number
  else => none
}

// The bus whose whole morning is lit up. A new plan may have no bus of the chosen number.
pub live followed: Size? = match @chosen {
  some(bus) if bus < district.plan.duties.size => bus
  else => none
}

// Choosing the same bus again lets it go.
pub fn follow(number: Size?) {
  @chosen = if number == @followed { none } else { number }
}
