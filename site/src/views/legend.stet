// What the shading of the neighborhoods means. It has the same bands as the map.
import shading { Rgb }
import ../scene/colors { bands_per_hour, earliest_waking, latest_waking }

const band_count = ((latest_waking - earliest_waking) * bands_per_hour).to_int_clamped()

pub view Legend() {
  <div
    class="waking"
    role="img"
    aria-label="A neighborhood is black if its children wake at five or earlier, indigo at six, rose at seven, cream at eight, and sky blue at nine"
  >
    <Swatch color={colors.of_waking(earliest_waking)}>"Up at 5 or earlier"</Swatch>
    <div class="bands">
      for band in 0..band_count { <Swatch color={colors.of_band(F32(band))}></Swatch> }
      <b style.left="25%">"6"</b>
      <b style.left="50%">"7"</b>
      <b style.left="75%" class="on-pale">"8"</b>
      <b class="on-pale">"9"</b>
    </div>
  </div>
}

view Swatch(color: Rgb, children: view()) {
  shown = color.to_srgb()

  <span style.background-color="rgb({channel(shown.r)} {channel(shown.g)} {channel(shown.b)})">
    children()
  </span>
}

fn channel(share: F32) -> Int { (share * 255).round().to_int_clamped(0, 255) }
