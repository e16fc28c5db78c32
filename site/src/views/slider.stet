// A slider that changes the town. Each stop is tried out at once, and letting go makes one step.
import browser
import ../state/district
import ./glide

// The browser moves the thumb as soon as a finger lands, before it knows whether that will scroll
// the page. Once it has taken the touch for itself, it may still move the thumb until that ends.
type Touch = lifted | held | taken

pub view Slider(stop: Int, on.slide: Int, ...input) {
  var field: HTMLInputElement? = none
  var moves = 0
  var touch = Touch.lifted
  var landing = PointerEvent {}

  // A thumb that's being dragged doesn't follow its `value`, so it has to be put there by hand.
  task keep_thumb_at_stop {
    restart on stop, @moves

    if @field is some(field) and field.value != "{stop}" { field.value = "{stop}" }
  }

  <input
    type="range"
    value={stop}
    on.mount={@field = element}
    on.input={
      @moves += 1
      if @touch != :taken { on.slide(value) }
    }
    on.change={district.settle()}
    on.pointerdown={@landing = event}
    on.pointerup={
      if glide.was_stopped(@landing, event) { district.take_back() } else { district.settle() }
    }
    on.pointercancel={
      if @touch == :held { @touch = :taken }
      district.take_back()
    }
    on.touchstart={if @touch == :lifted { @touch = :held }}
    on.touchend={@touch = :lifted}
    on.touchcancel={@touch = :lifted}
    ...
  />
}
