// The browser's slider, made safe to scroll from. By itself it jumps to a finger as soon as that
// lands, before anyone can know whether the finger is going to scroll.
import browser

// How many pixels a finger has to go sideways before it's sliding.
const slack = 16.0

// A finger that's down, and may be scrolling. `held` is the value that it would set. A finger that
// lands on a page that's still coasting `is_braking`, so lifting it isn't a tap.
data Finger { is_braking: Bool, is_sideways: Bool = false, held: Int? = none }

// A run of `on.slide` is one movement, which `on.finish` ends.
pub view Slider(reading: Int, on.slide: Int, on.finish, ...input) {
  var landing = (0.0, 0.0)
  var finger: Finger? = none

  fn land(event: BasicEvent) {
    // The browser won't let a page cancel a touch that it's scrolling with.
    @finger = Finger { is_braking: browser.event_of(event.handle)?.cancelable == false }
  }

  fn follow(event: PointerEvent) {
    if not event.touch and not event.pen { return }
    (across, down) = (event.client_x - @landing.0, event.client_y - @landing.1)
    if edit @finger is some(finger) { finger.is_sideways = across.abs() > max(slack, down.abs()) }
  }

  fn offer(value: Int, event: TextEvent) {
    if edit @finger is some(finger) and not finger.is_sideways {
      finger.held = value
      if browser.event_of(event.handle)?.target?.as<HTMLInputElement>() is some(input) {
        input.value = "{reading}"
      }

      return
    }

    @finger = none
    on.slide(value)
  }

  fn lift() {
    last = @finger else return
    if not last.is_braking and not last.is_sideways { on.slide(last.held else return) }
  }

  fn leave() {
    @finger = none
    on.finish()
  }

  // Once the browser scrolls, a finger sends no more pointer events, and so sets nothing. Its touch
  // events go on until it's gone, and those are what move the browser's slider.
  <input
    type="range"
    value={reading}
    on.input={offer(value, event)}
    on.change={on.finish()}
    on.pointerdown={@landing = (event.client_x, event.client_y)}
    on.pointermove={follow(event)}
    on.pointerup={lift()}
    on.touchstart={land(event)}
    on.touchend={leave()}
    on.touchcancel={leave()}
    ...
  />
}
