// The choices that are about the whole card.
import ./card { Card, easy_width }
import ./design { Design, Greeting, Paper, max_greeting }
import ./direction { direction_of }
import ./notes { note_on_moon }
import ./sheet { Gap }
import ./slider { Slider }
import ./studio

pub view Stationery() {
  <label>
    "Greeting"
    <input
      dir={direction_of(studio.design.greeting)}
      maxlength={max_greeting}
      value="{studio.design.greeting}"
      on.input={write_greeting(value)}
      on.change={studio.end_gesture()}
    />
  </label>
  <Sizes/>
  <Papers/>
  <Moon/>
  <EasyToCut/>
  <label>
    "Thinnest strip: {studio.design.thinnest_strip()} mm"
    <Slider
      aria-label="Thinnest strip"
      min="2"
      max="6"
      disabled={studio.design.is_easy_to_cut}
      reading={studio.design.thinnest_strip()}
      on.slide={set_gap(value)}
      on.finish={studio.end_gesture()}
    />
    <small>
      "A window is omitted if it would leave less paper than this. Go wider for light paper, or for a first try with a knife."
    </small>
  </label>
}

fn write_greeting(text: Str) {
  greeting = Greeting.of(text) else return
  studio.change(Design { ..studio.design, greeting }, part_of: :writing)
}

fn set_gap(millimeters: Int) {
  gap = Gap.of(millimeters) else return
  studio.change(Design { ..studio.design, gap }, part_of: :setting_gap)
}

view Moon() {
  live omission = note_on_moon(studio.design)

  <div class="option">
    <label>
      <input
        type="checkbox"
        role="switch"
        aria-describedby="moon-hint"
        checked={studio.design.has_moon}
        on.change={studio.change(Design { ..studio.design, has_moon: checked })}
      />
      "Moon"
    </label>
    <small
      id="moon-hint"
      class={if @omission is none { "muted" } else { "omission" }}
      aria-live="polite"
    >
      {@omission else "Cuts a crescent out of the sky, so the cover shows through."}
    </small>
  </div>
}

view EasyToCut() {
  <div class="option">
    <label>
      <input
        type="checkbox"
        role="switch"
        aria-describedby="easy-hint"
        checked={studio.design.is_easy_to_cut}
        on.change={studio.set_easy_to_cut(checked)}
      />
      "Easy to cut"
    </label>
    <small id="easy-hint" class="muted">
      "Leaves no strip or fold under {easy_width} mm, by evening out the buildings. Your dials stay as they are."
    </small>
  </div>
}

view Sizes() {
  <fieldset class="sizes">
    <legend>"Size when shut"</legend>
    for card in Card.all {
      <button
        aria-label={card.label}
        aria-pressed={studio.design.card == card}
        on.click={studio.change(Design { ..studio.design, card })}
      >
        {card.label}
        <small>"{card.width()} × {card.leaf} mm"</small>
      </button>
    }
  </fieldset>
}

view Papers() {
  <fieldset class="papers">
    <legend>"Paper: {studio.design.paper.label}"</legend>
    for paper in Paper.all {
      <button
        class="paper-{paper.name}"
        aria-label={paper.label}
        data-tip={paper.label}
        aria-pressed={studio.design.paper == paper}
        on.click={studio.change(Design { ..studio.design, paper })}
      ></button>
    }
  </fieldset>
}
