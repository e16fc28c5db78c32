// The canvas, and the loop that draws the town on it.
import browser
import gpu
import graphics
import extra/gestures
import ../scene/picture
import ../scene/scenery { Scenery }
import ../state/district
import ../state/morning
import ../state/viewport
import ./labels { Labels }

var screen: HTMLCanvasElement? = none
var has_gpu: Bool? = none
var pointers = gestures.Pointers()

// A browser may take its GPU away, as after a long sleep, and then have none for a while.
task find_gpu {
  loop {
    @has_gpu = await gpu.start()
    if @has_gpu == true {
      await gpu.lost()
      @has_gpu = none
    }

    await sleep(2s)
  }
}

task draw {
  run while @has_gpu == true and @screen is some(canvas)

  var scenery = Scenery(district.plan), revision = district.revision
  loop {
    now = await Window.next_frame()
    if revision != district.revision {
      (scenery, revision) = (Scenery(district.plan), district.revision)
    }

    graphics.resize_to_display(canvas)
    viewport.resize(F64(max(canvas.client_width, 1)), F64(max(canvas.client_height, 1)))
    picture.draw(canvas, scenery, viewport.camera.view(), F32(morning.time), F32(now / 1000.0))
  }
}

pub view TownMap() {
  <section class="map" aria-label="Map">
    <canvas
      role="img"
      aria-label="A map of the town, with its homes, schools and buses"
      on.mount={@screen = element}
      on.pointerdown={@pointers.press(event)}
      on.pointermove={if @pointers.move(event) is some(motion) { viewport.follow(motion) }}
      on.pointerup={@pointers.lift(event)}
      on.pointercancel={@pointers.cancel(event)}
      on.wheel.prevent={viewport.follow(gestures.wheel(event, always_zooms: true))}
    ></canvas>
    if @has_gpu == true { <Labels/> }
    if @has_gpu == false {
      <p class="no-gpu">"The map needs a browser that has WebGPU."</p>
    }
  </section>
}
