// The dials of the selected building. Each is a real slider, lying unseen over its drawing, so it
// works by mouse, finger, keyboard and screen reader alike.
import ./building { Building, Dial }
import ./slider { Slider }
import ./studio

// How far the needle swings to each side, in degrees.
const sweep = 70

pub view DialControl(dial: Dial, building: Building) {
  live reading = building.reading(dial)
  live caption = caption_of(dial, building)
  live is_idle = has_no_effect(dial, building)

  <div class="dial" class.idle={@is_idle} data-dial={dial.name}>
    <div class="face">
      <Slider
        class="slider"
        aria-label={label_of(dial, building)}
        aria-valuetext={@caption}
        min={dial.low}
        max={dial.high}
        step={dial.step}
        disabled={@is_idle}
        reading={@reading}
        on.slide={studio.change_building(building.turned(dial, value), part_of: :turning(dial))}
        on.pointerdown={studio.end_gesture()}
        on.finish={studio.end_gesture()}
      />
      <Gauge dial={dial} reading={@reading}/>
    </div>
    <strong aria-hidden="true">{@caption}</strong>
    <span aria-hidden="true">{label_of(dial, building)}</span>
  </div>
}

view Gauge(dial: Dial, reading: Int) {
  live needle = 2 * sweep * (reading - dial.low) / (dial.high - dial.low) - sweep
  live rest = if dial.low < 0 { 0 } else { -sweep }

  <svg viewBox="-50 -52 100 58" aria-hidden="true">
    for angle in -sweep..sweep + 1 by 7 {
      <path
        class="tick"
        class.passed={min(@rest, @needle) <= angle <= max(@rest, @needle)}
        d="M0 -49V-41"
        transform="rotate({angle})"
      />
    }
    <path class="needle" d="M-2.5 0L0 -38L2.5 0Z" transform="rotate({@needle})"/>
    <circle r="4"/>
  </svg>
}

fn has_no_effect(dial: Dial, building: Building) -> Bool {
  (dial == :lean and building.parts == 1) or (dial == :window_width and building.windows == :blank)
}

table label_of(dial: Dial, building: Building) -> Text {
  :height       | _ => "Height"
  :depth        | _ => "Depth"
  :lean         | _ => "Symmetry"
  :width        | _ => "Width"
  :position     | _ => "Position"
  :parts        | _ => building.kind.parts
  :window_width | _ => "Window size"
}

fn caption_of(dial: Dial, building: Building) -> Text {
  reading = building.reading(dial)
  side = if reading < 0 { "left" } else { "right" }
  match dial {
    :parts => "{reading}"
    :lean => if reading == 0 { "Even" } else { "{reading.abs()}% {side}" }
    :position => if reading == 0 { "Middle" } else { "{reading.abs()} mm {side}" }
    else => "{reading} mm"
  }
}
