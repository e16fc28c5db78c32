// Which part of the map the canvas shows. Pixels here are CSS pixels.
import shading { Camera2d, Vec2, vec2 }
import extra/gestures { Motion }
import extra/zoomable/zoom { Extent, Zoom }

// This much of the map is in view at first. It's the grid, with room for the depot and the clocks.
const corner = vec2(-2.9, -1.6)
const span = vec2(25.2, 16.2)

pub const closest = 5.0

pub data Camera { width: F64 = 1000.0, height: F64 = 630.0, zoom: Zoom = Zoom() }

pub fn Camera.follow(edit self, motion: Motion) {
  @zoom.follow(motion, @across(), @down(), closest)
}

pub fn Camera.to_map(self, x: F64, y: F64) -> Vec2 {
  share_x = zoom.point_at(x, @zoom.x, @zoom.scale, @across())
  share_y = zoom.point_at(y, @zoom.y, @zoom.scale, @down())
  corner + vec2(F32(share_x), F32(share_y)) * span
}

pub fn Camera.to_pixels(self, on_map: Vec2) -> (F64, F64) {
  share = ((on_map - corner) / span).to_f64()
  (
    zoom.drawn_at(share.x, @zoom.x, @zoom.scale, @across()),
    zoom.drawn_at(share.y, @zoom.y, @zoom.scale, @down()),
  )
}

pub fn Camera.view(self) -> Camera2d {
  top_left = @to_map(0.0, 0.0)
  Camera2d { top_left, size: @to_map(@width, @height) - top_left }
}

pub fn Camera.pixels_per_block(self) -> F64 { @fit() * @zoom.scale }

// The pixels to a block at which the whole town just fits.
fn Camera.fit(self) -> F64 { min(@width / F64(span.x), @height / F64(span.y)) }

fn Camera.across(self) -> Extent { Extent(@width, F64(span.x) * @fit()) }

fn Camera.down(self) -> Extent { Extent(@height, F64(span.y) * @fit()) }

test "the whole town is in view, unstretched, on a wide screen or a tall one" {
  camera = each(Camera { width: 1600.0, height: 500.0 }, Camera { width: 390.0, height: 600.0 })
  view = camera.view()
  expect view.top_left.x <= corner.x + 0.01 and view.size.x >= span.x - 0.01
  expect view.top_left.y <= corner.y + 0.01 and view.size.y >= span.y - 0.01
  expect (F64(view.size.x / view.size.y) - camera.width / camera.height).abs() < 0.001
}

test "zooming keeps the place that's under the pointer there" {
  var camera = Camera {}
  place = camera.to_map(300.0, 200.0)
  camera.follow(Motion { x: 300.0, y: 200.0, scale: 3.0 })
  (x, y) = camera.to_pixels(place)
  expect (x - 300.0).abs() < 0.1 and (y - 200.0).abs() < 0.1 and camera.zoom.scale == 3.0
}
