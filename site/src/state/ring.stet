// The keyboard's pointer, a ring that the arrows move over the map. It steps by thirds of a block,
// which brings it onto every junction, house, road, school and clock.
import shading { Vec2, vec2 }
import ../rules/grid { columns, rows }
import ../scene/land { Land }
import ./district
import ./tools
import ./viewport

pub const steps_per_block = 3

var east = columns / 2 * steps_per_block
var south = rows / 2 * steps_per_block

// While it's shown, it's the pointer that the tools follow.
pub var is_shown = false

pub live place: Vec2 =
  Land.of(district.plan.town).to_map(vec2(F32(@east), F32(@south)) / F32(steps_per_block))

// It can go a little beyond the grid, to the depot and the clocks.
pub fn move_by(across: Int, down: Int) {
  @east = (@east + across).clamp(-2 * steps_per_block, (columns - 1) * steps_per_block + 1)
  @south = (@south + down).clamp(-steps_per_block, (rows - 1) * steps_per_block + 1)
  @is_shown = true
  tools.move_to(@place)
  viewport.bring_into_view(@place)
}

pub fn put_away() {
  if not replace(edit @is_shown, false) { return }
  tools.let_go()
  tools.leave()
}
