// How far apart two colors look, as the sum of their channels' differences, each up to 255.
fn difference(a: Rgb, b: Rgb) -> F32 {
  apart = (a.to_srgb() - b.to_srgb()).map(channel => channel.abs())
  (apart.r + apart.g + apart.b) * 255
}

test "from five to nine, any two alarms that are half an hour or more apart look different" {
  for early in 5 * 6..=9 * 6 {
    for late in early + 3..=9 * 6 {
      expect difference(of_waking(F32(early) / 6), of_waking(F32(late) / 6)) > 60
    }
  }
}

test "from six to eight the sky goes from indigo, through violet, rose and peach, to cream" {
  skies = [srgb(0x272a86), srgb(0x62459f), srgb(0xb0648f), srgb(0xe39a8c), srgb(0xf6dfc4)]
  for step in 0..4 {
    for quarters in 0..=4 {
      share = F32(quarters) / 4
      expected = skies[step].mix(skies[step + 1], share)
      expect difference(of_waking(6 + (F32(step) + share) / 2), expected) < 0.1
    }
  }
}

test "any alarm before five has five's color" { expect of_waking(each(1, 4, 4.9)) == of_waking(5) }
