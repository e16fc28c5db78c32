// The fields, the river and the roads.
import shading { Rgb, Vec2, floor, fract, noise, random, rgb, sin, smoothstep, vec2 }
import ./stage { Stage }

const pasture = rgb(0.16, 0.3, 0.13)
const stubble = rgb(0.36, 0.37, 0.15)
const hedge = rgb(0.06, 0.15, 0.08)
const sand = rgb(0.45, 0.41, 0.27)
const deep_water = rgb(0.03, 0.14, 0.26)
const shallows = rgb(0.1, 0.32, 0.38)
const sidewalk = rgb(0.5, 0.48, 0.46)
pub const asphalt = rgb(0.045, 0.048, 0.065)

// A patchwork of fields, each with its own crop and its own way of plowing.
pub fn fields(stage: Stage, on_grid: Vec2) -> Rgb {
  row = floor(on_grid.y / 2)
  patch = vec2((on_grid.x + floor(random(row.to_int_clamped(-99, 99)) * 3)) / 3, on_grid.y / 2)
  seed = (floor(patch.x) * 57 + row * 131).to_int_clamped(-99_999, 99_999)
  furrow = sin((if random(seed + 1) < 0.5 { on_grid.x } else { on_grid.y }) * 42)
  crop = pasture.mix(stubble, random(seed).powi(2)) * (1 + furrow * random(seed + 2) * 0.09)

  to_edge = (vec2(0.5, 0.5) - (patch.map(fract) - 0.5).abs()) * vec2(3, 2)
  bushiness = noise(on_grid * 9)
  crop.mix(hedge, stage.cover(min(to_edge.x, to_edge.y) - bushiness * 0.05) * 0.7)
    * (0.85 + noise(on_grid * 0.6) * 0.3)
}

pub fn add_river(stage: Stage, under: Rgb, on_grid: Vec2) -> Rgb {
  shore = stage.land.river.distance(on_grid) + (noise(on_grid * 2.5) - 0.5) * 0.09
  if shore > 0.3 { return under }

  flow = on_grid * vec2(9, 3) - vec2(0, stage.beat * 0.7)
  glint = smoothstep(0.55, 0.8, noise(flow) * noise(flow * 1.7 + stage.beat * 0.3))
  water = shallows.mix(deep_water, smoothstep(0, -0.3, shore)) * (1 + stage.darkness) + glint * 0.3
  under
    .mix(pasture, smoothstep(0.3, 0.15, shore))
    .mix(sand, stage.cover(shore - 0.06))
    .mix(water, stage.cover(shore))
}

// `curb` is the distance to the edge of the road. Over the river, the sidewalk is a white parapet.
pub fn add_road(stage: Stage, under: Rgb, curb: F32, on_grid: Vec2) -> Rgb {
  bridge = smoothstep(0.2, 0.1, stage.land.river.distance(on_grid))
  shaded = under * (1 - smoothstep(0.17, 0.03, curb) * bridge * 0.6)
  shaded
    .mix(sidewalk * (1 + bridge), stage.cover(curb - 0.028 - bridge * 0.02))
    .mix(asphalt, stage.cover(curb))
}
