// The colors that mean something. The page's legends use these too.
import shading { Rgb, rgb, saturate, srgb }
import ../rules/town { Level }

pub const bus_yellow = srgb(0xffc520)
pub const lamplight = rgb(1, 0.62, 0.25)

pub table hex_of(level: Level) -> u32 {
  :elementary => 0x4fd69c
  :middle     => 0x4db4ff
  :high       => 0xff6b5e
}

pub fn of_level(level: Level) -> Rgb { srgb(hex_of(level)) }

// A neighborhood is the color of the sky that its children wake to, between these hours.
pub const earliest_waking: F32 = 5
pub const latest_waking: F32 = 9

const midnight = srgb(0x03040f)
const navy = srgb(0x0a1c48)
const indigo = srgb(0x272a86)
const violet = srgb(0x62459f)
const rose = srgb(0xb0648f)
const peach = srgb(0xe39a8c)
const cream = srgb(0xf6dfc4)
const pale_blue = srgb(0xa4dcec)
const sky_blue = srgb(0x4aa8f0)

pub fn of_waking(hours: F32) -> Rgb {
  along = (hours - earliest_waking) / (latest_waking - earliest_waking) * 8
  midnight
    .mix(navy, saturate(along))
    .mix(indigo, saturate(along - 1))
    .mix(violet, saturate(along - 2))
    .mix(rose, saturate(along - 3))
    .mix(peach, saturate(along - 4))
    .mix(cream, saturate(along - 5))
    .mix(pale_blue, saturate(along - 6))
    .mix(sky_blue, saturate(along - 7))
}

// The map and its legend show those colors in bands, which are counted from the earliest waking.
pub const bands_per_hour: F32 = 6

pub fn of_band(band: F32) -> Rgb { of_waking(earliest_waking + (band + 0.5) / bands_per_hour) }
