// All that the GPU needs to draw one plan. It's made again whenever the plan changes, and the
// shaders animate it from the time of day alone.
import browser
import gpu
import graphics { Frame }
import shading { Camera2d, Rgb, Vec2, black }
import ../rules/plan { Plan }
import ./ground
import ./land { Land }
import ./stage { Stage }
import ./streets { Crossing }

pub type Scenery { land: Land, crossings: gpu.Buffer<Crossing> }

pub fn Scenery.new(plan: Plan) -> Scenery {
  Scenery {
    land: Land { river: plan.town.river },
    crossings: gpu.Buffer.of(streets.crossings(plan.town.roads)),
  }
}

pub fn Scenery.draw(self, canvas: HTMLCanvasElement, view: Camera2d, time: F32, beat: F32) {
  var frame = Frame(canvas)
  stage = Stage(@land, time, beat, view.size.y / F32(frame.height))
  frame.render_to_screen(black, (edit pass) => {
    pass.camera = view
    pass.fill(pixel => @ground_at(stage, pixel.position_2d()))
  })
}

fn Scenery.ground_at(self, stage: Stage, on_map: Vec2) -> Rgb {
  on_grid = stage.land.to_grid(on_map)
  country = ground.add_river(stage, ground.fields(stage, on_grid), on_grid)
  ground.add_road(stage, country, streets.distance(@crossings.items(), on_grid), on_grid)
    * stage.daylight
}
