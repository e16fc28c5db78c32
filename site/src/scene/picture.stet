// Draws one frame. The first passes make textures that the ground reads, and the last pass draws
// everything from the ground up.
import browser
import gpu { Buffer }
import graphics { Fragment, Frame, RenderPass, Texture }
import shading { Camera2d, Rgb, black, transparent }
import ./air
import ./buses { Bus }
import ./ground
import ./houses { House }
import ./marks { Mark }
import ./scenery { Scenery }
import ./stage { Stage }
import ./streets
import ./trails

data Layers { shade: Texture, lights: Texture, trails: Texture }

// The things that change from one frame to the next. `time` and `beat` are as in a Stage.
pub data Shot {
  view: Camera2d,
  time: F32,
  beat: F32,
  buses: List<Bus>,
  marks: List<Mark>,
  spotlit_bus: Size?,
  sees_through_schools: Bool,
}

pub fn draw(canvas: HTMLCanvasElement, scenery: Scenery, shot: Shot) {
  var frame = Frame(canvas)
  var stage = Stage(scenery.land, shot.time, shot.beat, shot.view.size.y / F32(frame.height))
  stage.spotlit_bus = shot.spotlit_bus.map(bus => u32(bus))
  if shot.sees_through_schools { stage.school_opacity = 0.25 }
  buses = Buffer.of(shot.buses)

  // The shade and the lights are soft, so they can be drawn small.
  layers = Layers {
    shade: layer(edit frame, shot.view, 3, (edit pass) => draw_shade(edit pass, scenery.houses)),
    lights: layer(
      edit frame,
      shot.view,
      3,
      (edit pass) => draw_lights(edit pass, scenery, buses, stage),
    ),
    trails: layer(
      edit frame,
      shot.view,
      1,
      (edit pass) => stage.draw(edit pass, scenery.trails, blend: :max),
    ),
  }

  frame.render_to_screen(black, (edit pass) => {
    pass.camera = shot.view
    pass.fill(pixel => ground_at(pixel, scenery, layers, stage))
    draw_town(edit pass, scenery, buses, stage)
    stage.draw(edit pass, Buffer.of(shot.marks))
  })
}

// A texture of the same view as the screen's, whose pixels are `coarseness` times as wide.
fn layer(
  edit frame: Frame,
  view: Camera2d,
  coarseness: Size,
  paint: fn(edit RenderPass),
) -> Texture {
  (width, height) = (frame.width.ceil_div(coarseness), frame.height.ceil_div(coarseness))
  frame.render_to_texture(width, height, transparent, (edit pass) => {
    pass.camera = view
    paint(edit pass)
  })
}

fn draw_shade(edit pass: RenderPass, houses: Buffer<House>) {
  pass.draw_quads(houses, :sum, it => it.shade_quad(), (pixel, it) => it.shade_at(pixel.uv))
}

fn draw_lights(edit pass: RenderPass, scenery: Scenery, buses: Buffer<Bus>, stage: Stage) {
  stage.shine(edit pass, scenery.lamps)
  stage.shine(edit pass, scenery.houses)
  stage.shine(edit pass, scenery.schools)
  stage.shine(edit pass, buses)
}

fn ground_at(pixel: Fragment, scenery: Scenery, layers: Layers, stage: Stage) -> Rgb {
  on_grid = stage.land.to_grid(pixel.position_2d())
  glow = pixel.sample(layers.lights, pixel.uv).rgb()
  light = stage.daylight + glow * 2
  curb =
    min(streets.distance(scenery.crossings.items(), on_grid), scenery.depot.curb_distance(on_grid))

  var color = ground.fields(stage, on_grid) * (light + air.sunrise_at(pixel.position_2d(), stage))
  color = ground.add_waking(color, pixel.sample(layers.shade, pixel.uv), stage)
  color = ground.add_river(color, on_grid, light, stage)
  color = ground.add_road(color, curb, on_grid, light, stage)
  color = scenery.depot.add_bays(color, on_grid, light, stage)
  trails.add_to(color + glow * 0.25, pixel.sample(layers.trails, pixel.uv), stage)
}

// Faded schools go under everything else, so that the houses there are as clear as any.
fn draw_town(edit pass: RenderPass, scenery: Scenery, buses: Buffer<Bus>, stage: Stage) {
  are_schools_faded = stage.school_opacity < 1
  if are_schools_faded { stage.draw(edit pass, scenery.schools) }
  stage.draw(edit pass, scenery.shadows, blend: :multiply)
  stage.draw(edit pass, scenery.trees)
  stage.draw(edit pass, scenery.houses)
  pass.fill_with_alpha(:premultiplied, pixel => air.color_at(pixel.position_2d(), pixel.uv, stage))
  stage.draw(edit pass, buses)
  stage.draw(edit pass, scenery.children)
  stage.draw(edit pass, scenery.peals)
  if not are_schools_faded { stage.draw(edit pass, scenery.schools) }
}
