// The canvas, and the loop that draws the town on it.
import browser
import gpu
import graphics
import shading { Vec2 }
import extra/gestures
import extra/zoomable/buttons { Buttons }
import ../scene/camera
import ../scene/marks { Mark }
import ../scene/picture { Shot }
import ../scene/scenery { Scenery }
import ../scene/spares { Spares }
import ../state/district
import ../state/morning
import ../state/ring
import ../state/spotlight
import ../state/tools
import ../state/viewport
import ./caption { Caption }
import ./cursor
import ./glide
import ./labels { Labels }

var screen: HTMLCanvasElement? = none
var has_gpu: Bool? = none
var pointers = gestures.Pointers()
var landing = PointerEvent {}

// No tool has hold of a map that can't be seen, and the keyboard has no ring on it to press with.
tested claim @has_gpu == true or not (tools.is_gripping or ring.is_shown)

// A tap waits here for the next frame, which knows where the buses are.
var tap: Vec2? = none

// A browser may take its GPU away, as after a long sleep, and then have none for a while.
task find_gpu {
  loop {
    @has_gpu = await gpu.start()
    if @has_gpu == true {
      await gpu.lost()
      @has_gpu = none
      drop_everything()
    }

    await sleep(2s)
  }
}

// A map that has gone won't hear how a drag ends, so that's taken back.
fn drop_everything() {
  @pointers = gestures.Pointers()
  tools.cancel()
  ring.put_away()
}

task draw {
  run while @has_gpu == true and @screen is some(canvas)

  var scenery = Scenery(district.plan), revision = district.revision
  var spare = Spares.parked(scenery), last_frame = await Window.next_frame()
  loop {
    now = await Window.next_frame()
    if revision != district.revision {
      before = replace(edit scenery, Scenery(district.plan))
      spare.follow_change(before, scenery, F32(morning.time))
      revision = district.revision
    }

    if @tap.take() is some(at) { follow_bus_at(at, scenery) }
    spare.step(F32((now - replace(edit last_frame, now)) / 1000.0))
    graphics.resize_to_display(canvas)
    viewport.resize(F64(max(canvas.client_width, 1)), F64(max(canvas.client_height, 1)))
    picture.draw(canvas, scenery, shot_of(scenery, spare, F32(now / 1000.0)))
  }
}

fn shot_of(scenery: Scenery, spare: Spares, beat: F32) -> Shot {
  time = F32(morning.time)
  buses = spare.as_drawn(scenery.land) + scenery.buses_at(time)
  var marks = cursor.marks()
  if spotlight.followed is some(bus) {
    marks.push(Mark { at: scenery.bus_at(bus, time).at, radius: 0.4 })
  }

  Shot {
    view: viewport.camera.view(),
    time,
    beat,
    buses,
    marks,
    spotlit_bus: spotlight.followed,
    sees_through_schools: tools.sees_through_schools,
  }
}

// A tap follows the bus that it lands on, or the one that fetches the child who lives there.
fn follow_bus_at(at: Vec2, scenery: Scenery) {
  if scenery.bus_near(at, F32(morning.time)) is some(bus) { return spotlight.follow(bus) }
  match tools.target_at(at) {
    some(:house(child)) => spotlight.follow(spotlight.mornings[child]?.bus)
    else => spotlight.follow(none)
  }
}

// One finger or the main button uses the tool. Any other drag moves the map.
fn press(event: PointerEvent) {
  ring.put_away()
  @pointers.press(event)
  @landing = event
  if @pointers.count() == 1 and event.button == 0 {
    tools.press(viewport.camera.to_map(event.x, event.y))
  } else {
    tools.cancel()
  }
}

fn move(event: PointerEvent) {
  ring.put_away()
  if @pointers.move(event) is some(motion) and not tools.is_gripping { viewport.follow(motion) }
  tools.move_to(viewport.camera.to_map(event.x, event.y))
}

fn lift(event: PointerEvent) {
  if @pointers.lift(event) and tools.tool.is_for_reading() and not tools.is_gripping {
    @tap = viewport.camera.to_map(event.x, event.y)
  }

  if glide.was_stopped(@landing, event) { tools.cancel() }
  tools.let_go()
}

fn press_key(event: KeyEvent) {
  if event.ctrl or event.alt or event.meta or @pointers.count() > 0 { return }
  stride = if event.shift { ring.steps_per_block } else { 1 }
  match event.key {
    "ArrowLeft" => ring.move_by(-stride, 0)
    "ArrowRight" => ring.move_by(stride, 0)
    "ArrowUp" => ring.move_by(0, -stride)
    "ArrowDown" => ring.move_by(0, stride)
    "Enter" | " " => if not event.repeat { press_ring(holds_on: event.key == " ") }
    "Escape" => tools.cancel()
    else => {
      viewport.follow(
        gestures.key(event, viewport.camera.width, viewport.camera.height) else return
      )
      if ring.is_shown { viewport.bring_into_view(ring.place) }
    }
  }

  event.prevent_default()
}

// Nothing is pressed until the viewer has seen where the ring is.
fn press_ring(holds_on: Bool = false) {
  if not ring.is_shown { return ring.move_by(0, 0) }
  if tools.is_gripping { return tools.let_go() }
  tools.press(ring.place)
  if tools.tool.is_for_reading() and not tools.is_gripping { @tap = ring.place }
  if not holds_on { tools.let_go() }
}

pub view TownMap() {
  <section class="map" aria-label="Map">
    <canvas
      role="application"
      tabindex="0"
      inert={@has_gpu != true}
      aria-label="A map of the town, with its homes, schools and buses"
      style.cursor={cursor.shape}
      on.mount={@screen = element}
      on.keydown={press_key(event)}
      on.blur={ring.put_away()}
      on.pointerdown={press(event)}
      on.pointermove={move(event)}
      on.pointerup={lift(event)}
      on.pointerleave={tools.leave()}
      on.pointercancel={
        @pointers.cancel(event)
        tools.cancel()
      }
      on.contextmenu.prevent={}
      on.wheel.prevent={viewport.follow(gestures.wheel(event, always_zooms: true))}
    ></canvas>
    if @has_gpu == true {
      <Labels/>
      <Caption/>
      <p class="key-hint">
        "Arrows move the ring, faster with Shift. Enter presses, and Space holds or lets go."
      </p>
      <Buttons
        can_zoom_in={viewport.camera.zoom.scale < camera.closest}
        can_zoom_out={viewport.camera.zoom.scale > 1.0}
        on.zoom={viewport.zoom_by(value)}
      />
    }
    if @has_gpu == false {
      <p class="no-gpu">"The map needs a browser that has WebGPU."</p>
    }
  </section>
}
