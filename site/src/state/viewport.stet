// The part of the map that the viewer is looking at.
import extra/gestures { Motion }
import ../scene/camera { Camera }

pub var camera = Camera {}

pub fn resize(width: F64, height: F64) {
  if (width, height) != (@camera.width, @camera.height) {
    @camera = Camera { ..@camera, width, height }
  }
}

pub fn follow(motion: Motion) { @camera.follow(motion) }

pub fn zoom_by(scale: F64) {
  follow(Motion { x: @camera.width / 2.0, y: @camera.height / 2.0, scale })
}
