// The distance from a point to the edge of a shape, which is negative inside it.
import shading { Vec2, saturate }

// A box around the origin, with rounded corners.
pub fn box(point: Vec2, half_size: Vec2, radius: F32) -> F32 {
  outside = point.abs() - half_size + radius
  outside.max(Vec2.zero()).length() + min(max(outside.x, outside.y), 0) - radius
}

// A line with no thickness.
pub fn line(point: Vec2, from: Vec2, to: Vec2) -> F32 {
  along = saturate((point - from).dot(to - from) / max((to - from).length_squared(), 1e-9))
  (point - from.mix(to, along)).length()
}

// Two shapes together, with the corners between them filled in over this `width`.
pub fn blend(a: F32, b: F32, width: F32) -> F32 {
  overlap = saturate(1 - (a - b).abs() / width)
  min(a, b) - overlap * overlap * width / 4
}

// A soft light that fills a quad, from 1.0 in the middle to 0.0 at the edge.
pub fn glow(uv: Vec2) -> F32 { saturate(1 - (uv - 0.5).length() * 2).powi(2) }
