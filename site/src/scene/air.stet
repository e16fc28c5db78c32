// The morning air: mist off the river, dark corners to the picture, and the first rays of the sun.
import shading { Rgb, Rgba, Vec2, noise, rgb, saturate, smoothstep, vec2 }
import ../rules/grid { columns }
import ./stage { Stage }

const sun_glow = rgb(1.7, 0.62, 0.02)
const dusk_blue = rgb(0.01, 0.02, 0.09)

// This color is premultiplied. `uv` is the place in the window.
pub fn color_at(on_map: Vec2, uv: Vec2, stage: Stage) -> Rgba {
  corners = smoothstep(0.35, 0.85, (uv - 0.5).length())
  shaded = dusk_blue.opaque() * (corners * 0.35)
  shaded.mix((stage.daylight * 0.6 + 0.16).opaque(), mist_at(on_map, stage))
}

// The mist is thickest before dawn, and the sun burns it off.
fn mist_at(on_map: Vec2, stage: Stage) -> F32 {
  near_water = smoothstep(1.5, -0.4, stage.land.river.distance(stage.land.to_grid(on_map)))
  drift = on_map * vec2(0.8, 1.5) - vec2(0.05, 0.16) * stage.beat
  wisps = noise(drift + noise(drift * 2.3) * 0.7)
  near_water * wisps * wisps * (0.08 + stage.darkness * 0.3)
}

// The sun comes up in the east, in broad rays that lie along the shadows.
pub fn sunrise_at(on_map: Vec2, stage: Stage) -> Rgb {
  rising = saturate(stage.darkness * (1 - stage.darkness) * 4)
  eastward = saturate((on_map.x + 3) / F32(columns + 6))
  across = on_map.cross(stage.shadow.normalize_or_zero())
  rays = 0.25 + smoothstep(0.25, 0.8, noise(vec2(across * 0.7, stage.beat * 0.07)))
  sun_glow * (rising * eastward.powi(3) * rays)
}
