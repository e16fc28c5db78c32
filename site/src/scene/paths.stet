// The curve that a bus follows along a list of places. It keeps to the right, and rounds corners.
import shading { Vec2, saturate, vec2 }
import ./streets { corner_radius }

// How far a lane's middle is from the road's.
const lane_offset: F32 = 0.055

// `points` are in grid units. *Progress* along a path is counted in points, so 1.5 is halfway from
// the second to the third.
pub data Path { points: List<Vec2> } where not points.is_empty()

pub fn Path.end(self) -> F32 { F32(@points.size - 1) }

// Goes on along `more`, whose first point is where this path ends so far.
pub fn Path.extend(edit self, more: [Vec2]) { @points.extend(more[1..]) }

pub fn Path.place_at(self, progress: F32) -> Vec2 {
  if @points.size == 1 { return @points[0] }
  corner = progress.round().to_int_clamped(0, @points.size - 1)
  past = progress - F32(corner)
  if 0 < corner < @points.size - 1 and past.abs() < corner_radius {
    return @round_corner(corner, past / corner_radius / 2 + 0.5)
  }

  step = progress.to_int_clamped(0, @points.size - 2)
  @in_lane(step, progress - F32(step))
}

// A place on the straight from one point to the next. A path's two ends are off the lane, so that a
// bus parks in the middle of its bay.
fn Path.in_lane(self, step: Size, share: F32) -> Vec2 {
  (from, to) = (@points[step], @points[step + 1])
  progress = F32(step) + share
  settled = saturate(min(progress, @end() - progress) * 3 - 0.5)
  from.mix(to, share) + (to - from).normalize_or_zero().perpendicular() * (lane_offset * settled)
}

// A cubic curve from one lane to the next, which also serves for turning right around.
fn Path.round_corner(self, corner: Size, share: F32) -> Vec2 {
  (before, at, after) = (@points[corner - 1], @points[corner], @points[corner + 1])
  (start, finish) = (@in_lane(corner - 1, 1 - corner_radius), @in_lane(corner, corner_radius))
  is_u_turn = (at - before).dot(after - at) < -0.5
  pull = corner_radius * (if is_u_turn { 1.4 } else { 0.62 })
  (toward, away) = (start + (at - before) * pull, finish - (after - at) * pull)
  middle = toward.mix(away, share)
  start.mix(toward, share).mix(middle, share).mix(middle.mix(away.mix(finish, share), share), share)
}

test "a bus keeps to the right, and never jumps, even when it turns around" {
  path = Path { points: [vec2(0, 0), vec2(1, 0), vec2(2, 0), vec2(2, 1), vec2(2, 0)] }
  expect path.place_at(0) == vec2(0, 0) and path.place_at(4) == vec2(2, 0)
  expect path.place_at(1.5).y > 0.05 and path.place_at(2.5).x < 1.95 and path.place_at(3.5).x > 2.05
  for step in 0..400 {
    expect (path.place_at(F32(step + 1) / 100) - path.place_at(F32(step) / 100)).length() < 0.025
  }
}
