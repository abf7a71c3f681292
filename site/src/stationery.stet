// The choices that are about the whole card.
import ./card { Card, easy_width }
import ./design { Paper, Switch, max_greeting }
import ./direction { direction_of }
import ./notes { note_on_moon }
import ./slider { Slider }
import ./studio

pub view Stationery() {
  <label>
    "Greeting"
    <input
      dir={direction_of(studio.design.greeting)}
      maxlength={max_greeting}
      value="{studio.design.greeting}"
      on.input={studio.set_greeting(value)}
      on.change={studio.end_gesture()}
    />
  </label>
  <Sizes/>
  <Papers/>
  <Toggle
    switch={:moon}
    hint_id="moon-hint"
    hint="Cuts a crescent out of the sky, so the cover shows through."
    omission={note_on_moon(studio.design)}
    aria-live="polite"
  />
  <Toggle
    switch={:easy_to_cut}
    hint_id="easy-hint"
    hint="Leaves no strip or fold under {easy_width} mm, by evening out the buildings. Your dials stay as they are."
  />
  <label>
    "Thinnest strip: {studio.design.thinnest_strip()} mm"
    <Slider
      aria-label="Thinnest strip"
      min="2"
      max="6"
      disabled={studio.design.is_easy_to_cut}
      reading={studio.design.thinnest_strip()}
      on.slide={studio.set_gap(value)}
      on.finish={studio.end_gesture()}
    />
    <small>
      "A window is omitted if it would leave less paper than this. Go wider for light paper, or for a first try with a knife."
    </small>
  </label>
}

// If the card can't have what the switch asks for, `omission` says why in place of the hint.
view Toggle(switch: Switch, hint_id: Literal, hint: Str, omission: Text? = none, ...small) {
  <div class="option">
    <label>
      <input
        type="checkbox"
        role="switch"
        aria-describedby={hint_id}
        checked={studio.design.is_on(switch)}
        on.change={studio.set_switch(switch, checked)}
      />
      {switch.label}
    </label>
    <small id={hint_id} class={if omission is none { "muted" } else { "omission" }} ...>
      {omission else hint}
    </small>
  </div>
}

view Sizes() {
  <fieldset class="sizes">
    <legend>"Size when shut"</legend>
    for card in Card.all {
      <button
        aria-label={card.label}
        aria-pressed={studio.design.card == card}
        on.click={studio.set_card(card)}
      >
        {card.label}
        <small>"{card.width()} × {card.leaf} mm"</small>
      </button>
    }
  </fieldset>
}

view Papers() {
  <fieldset class="papers">
    <legend>"Paper: {studio.design.paper.label}"</legend>
    for paper in Paper.all {
      <button
        class="paper-{paper.name}"
        aria-label={paper.label}
        data-tip={paper.label}
        aria-pressed={studio.design.paper == paper}
        on.click={studio.set_paper(paper)}
      ></button>
    }
  </fieldset>
}
