// The part of the map that the viewer is looking at.
import shading { Vec2 }
import extra/gestures { Motion }
import ../scene/camera { Camera }

pub var camera = Camera {}

pub fn resize(width: F64, height: F64) {
  if (width, height) != (@camera.width, @camera.height) {
    @camera = Camera { ..@camera, width, height }
  }
}

pub fn follow(motion: Motion) { @camera.follow(motion) }

// Moves the map just enough that this place is well inside its edges.
pub fn bring_into_view(on_map: Vec2) {
  (x, y) = @camera.to_pixels(on_map)
  dx = x.clamp(@camera.width * 0.15, @camera.width * 0.85) - x
  dy = y.clamp(@camera.height * 0.15, @camera.height * 0.85) - y
  follow(Motion { x, y, dx, dy })
}

pub fn zoom_by(scale: F64) {
  follow(Motion { x: @camera.width / 2.0, y: @camera.height / 2.0, scale })
}
