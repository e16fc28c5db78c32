// The part of the map that the viewer is looking at.
import extra/gestures { Motion }
import ../scene/camera { Camera }

pub var camera = Camera {}

pub fn resize(width: F64, height: F64) {
  if (width, height) != (@camera.width, @camera.height) {
    @camera = Camera { ..@camera, width, height }
  }
}

pub fn follow(motion: Motion) { @camera.follow(motion) }
