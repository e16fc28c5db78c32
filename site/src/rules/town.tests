test "a clock shows the minute that has begun, so no bus leaves before the time that's shown" {
  for time in 0..day by 7 {
    (hours, some(minutes)) = clock_text(time).cut(':') else panic("a clock has a colon")
    shown =
      (hours.to_int() else panic("hours")) * 3600 + (minutes.to_int() else panic("minutes")) * 60
    expect minutes.size == 2 and minutes < "60" and shown <= time < shown + 60
  }
}
