// A finger that stops a gliding page looks like a tap, except that the page has moved under it.

// Both events have to be from one element. The distances are in pixels.
pub fn was_stopped(landing: PointerEvent, lifting: PointerEvent) -> Bool {
  scrolled = (lifting.client_y - lifting.y) - (landing.client_y - landing.y)
  dragged = (lifting.client_x - landing.client_x).hypot(lifting.client_y - landing.client_y)
  lifting.touch and scrolled.abs() > 0.5 and dragged < 10.0
}
