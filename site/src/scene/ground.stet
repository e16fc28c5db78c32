// The fields, the river and the roads.
import shading { Rgb, Rgba, Vec2, floor, fract, noise, random, rgb, sin, smoothstep, vec2 }
import ./colors
import ./stage { Stage }

const pasture = rgb(0.075, 0.23, 0.11)
const stubble = rgb(0.24, 0.34, 0.11)
const hedge = rgb(0.03, 0.1, 0.06)
const sand = rgb(0.45, 0.41, 0.27)
const deep_water = rgb(0.03, 0.14, 0.26)
const shallows = rgb(0.1, 0.32, 0.38)
const sidewalk = rgb(0.5, 0.48, 0.46)
pub const asphalt = rgb(0.045, 0.048, 0.065)

// A patchwork of fields, each with its own crop and its own way of plowing.
pub fn fields(stage: Stage, on_grid: Vec2) -> Rgb {
  row = floor(on_grid.y / 2)
  patch = vec2((on_grid.x + floor(random(row.to_int_clamped(-99, 99)) * 3)) / 3, on_grid.y / 2)
  seed = (floor(patch.x) * 57 + row * 131).to_int_clamped(-99_999, 99_999)
  furrow = sin((if random(seed + 1) < 0.5 { on_grid.x } else { on_grid.y }) * 42)
  crop = pasture.mix(stubble, random(seed).powi(2)) * (1 + furrow * random(seed + 2) * 0.09)

  to_edge = (vec2(0.5, 0.5) - (patch.map(fract) - 0.5).abs()) * vec2(3, 2)
  bushiness = noise(on_grid * 9)
  crop.mix(hedge, stage.cover(min(to_edge.x, to_edge.y) - bushiness * 0.05) * 0.7)
    * (0.85 + noise(on_grid * 0.6) * 0.3)
}

// Tints the land around the houses by when their children wake, in bands like a map's contours.
// `shade` is from the texture that the houses were summed in. The tint has a light of its own, so
// that it reads the same all morning.
pub fn add_waking(under: Rgb, shade: Rgba, stage: Stage) -> Rgb {
  bands = shade.r / max(shade.g, 0.0001) * colors.bands_per_hour
  band = floor(bands) + smoothstep(0.88, 1, fract(bands))
  tint = colors.of_band(band)
  strength = smoothstep(0.1, 0.17, shade.g) * 0.7 + smoothstep(0.17, 0.9, shade.g) * 0.24
  under.mix(tint * (0.85 - stage.darkness * 0.5), strength)
}

// Here and below, `under` is already lit, and `light` is what falls on this place.
pub fn add_river(under: Rgb, on_grid: Vec2, light: Rgb, stage: Stage) -> Rgb {
  shore = stage.land.river.distance(on_grid) + (noise(on_grid * 2.5) - 0.5) * 0.09
  if shore > 0.3 { return under }

  flow = on_grid * vec2(9, 3) - vec2(0, stage.beat * 0.7)
  glint = smoothstep(0.45, 0.8, noise(flow) * noise(flow * 1.7 + stage.beat * 0.3))
  water = shallows.mix(deep_water, smoothstep(0, -0.3, shore)) * (1 + stage.darkness) + glint * 0.25
  under
    .mix(pasture * light, smoothstep(0.3, 0.15, shore))
    .mix(sand * light, stage.cover(shore - 0.06))
    .mix(water * light, stage.cover(shore))
}

// `curb` is the distance to the edge of the road. Over the river, the sidewalk is a white parapet.
pub fn add_road(under: Rgb, curb: F32, on_grid: Vec2, light: Rgb, stage: Stage) -> Rgb {
  bridge = smoothstep(0.2, 0.1, stage.land.river.distance(on_grid))
  shaded = under * (1 - smoothstep(0.17, 0.03, curb) * bridge * 0.6)
  shaded
    .mix(sidewalk * light * (1 + bridge * 0.6), stage.cover(curb - 0.028 - bridge * 0.02))
    .mix(asphalt * light, stage.cover(curb))
}
