// How far the card is open, and the slider that opens it.
import icons { Icon }
import ./slider { Slider }

pub const fully_open = 90
const swing_ms = 1400.0

pub var degrees = 0

task open_on_arrival { swing_to(fully_open) }

action swing_to(target: Int) {
  restart if running

  if not Window.matches_media("(prefers-reduced-motion: reduce)") {
    from = F64(@degrees)
    start = await Window.next_frame()
    loop {
      progress = (await Window.next_frame() - start) / swing_ms
      if progress >= 1.0 { break }
      eased = progress * progress * (3.0 - 2.0 * progress)
      @degrees = (from + (F64(target) - from) * eased).round().to_int_clamped(0, fully_open)
    }
  }

  @degrees = target
}

fn hold_at(angle: Int) {
  swing_to.stop()
  @degrees = angle
}

pub view OpeningSlider() {
  live is_open = @degrees > fully_open / 2

  <div class="opening">
    <button on.click={swing_to(if @is_open { 0 } else { fully_open })}>
      <Icon name={if @is_open { icons.book } else { icons.book_open }}/>
      if @is_open { "Shut it" } else { "Open it" }
    </button>
    <Slider
      class="slider"
      aria-label="Opening"
      min="0"
      max={fully_open}
      reading={@degrees}
      on.slide={hold_at(value)}
    />
    <span class="angle">"{@degrees}°"</span>
  </div>
}
