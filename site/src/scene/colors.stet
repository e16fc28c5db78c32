// The colors that mean something. The page's legends use these too.
import shading { Rgb, rgb, saturate, srgb }
import ../rules/town { Level }

pub const bus_yellow = srgb(0xffc520)
pub const lamplight = rgb(1, 0.62, 0.25)

pub table hex_of(level: Level) -> u32 {
  :elementary => 0x4fd69c
  :middle     => 0x4db4ff
  :high       => 0xff6b5e
}

pub fn of_level(level: Level) -> Rgb { srgb(hex_of(level)) }

// A neighborhood is the color of the sky that its children wake to, between these hours.
pub const earliest_waking: F32 = 6
pub const latest_waking: F32 = 8

const indigo = srgb(0x272a86)
const violet = srgb(0x62459f)
const rose = srgb(0xb0648f)
const peach = srgb(0xe39a8c)
const cream = srgb(0xf6dfc4)

pub fn of_waking(hours: F32) -> Rgb {
  along = (hours - earliest_waking) / (latest_waking - earliest_waking) * 4
  indigo
    .mix(violet, saturate(along))
    .mix(rose, saturate(along - 1))
    .mix(peach, saturate(along - 2))
    .mix(cream, saturate(along - 3))
}
