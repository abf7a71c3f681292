// The template, on the screen and on paper.
import browser
import icons { Icon }
import extra/zoomable { Zoomable }
import ./card { easy_width }
import ./greeting { Lettering }
import ./narrows { Patch, narrow_places }
import ./outline { outline }
import ./pattern { Side, Stroke }
import ./studio
import ./template { fold_lines }

// The room below the sheet for its key. With this, the largest sheet still fits US Letter.
const key_height = 10
const ruler_length = 50

var is_on_back = false
live side = if @is_on_back { Side.back } else { Side.front }

pub view TemplatePanel() {
  live narrow = narrow_places(studio.plan.sheet)

  <div class="workbench">
    <div class="proof">
      <Zoomable label="Template" fills={true} wheel_zooms={true}>
        <Template shows_omitted={true} tinted={@narrow}/>
      </Zoomable>
    </div>
    <Instructions is_tinted={not @narrow.is_empty()}/>
  </div>
}

// This is always in the page, so that the browser's own Print works from any view.
pub view Printout() {
  <div class="printout"><Template shows_omitted={false} tinted={[]}/></div>
}

view Template(shows_omitted: Bool, tinted: [Patch]) {
  live card = studio.design.card
  live width = @card.width() + 2
  live height = 2 * @card.leaf + key_height + 1

  <svg
    width="{@width}mm"
    height="{@height}mm"
    viewBox="-1 -1 {@width} {@height}"
    role="img"
    aria-label="The lines to cut and fold"
  >
    if not tinted.is_empty() {
      <path
        class="tint"
        d={tinted.map(patch => pattern.line(patch.bounds().corners(), @card, @side)).join("Z")}
      />
    }
    if shows_omitted {
      <path
        class="omitted"
        d={studio.plan.omitted.map(cutout => pattern.line(outline(cutout), @card, @side)).join("Z")}
      />
    }
    for stroke in Stroke.all {
      <path
        data-lines={stroke.name}
        stroke={stroke.color}
        stroke-dasharray={stroke.dashes}
        d={pattern.lines(studio.plan.sheet, stroke, @side)}
      />
    }
    if not @is_on_back {
      <Lettering
        class="greeting"
        x={@card.half_width}
        y={@card.leaf + studio.design.greeting_line()}
      />
    }
    <g transform="translate(0 {2 * @card.leaf})"><Key/></g>
  </svg>
}

view Key() {
  for i, stroke in Stroke.all key i {
    <path stroke={stroke.color} stroke-dasharray={stroke.dashes} d="M{i * 40} 3.5h12"/>
    <text class="key" x={i * 40 + 14} y="4.5">{stroke.label}</text>
  }
  <path class="ruler" d="M0 7v1.5h{ruler_length}v-1.5"/>
  <text class="key" x={ruler_length + 4} y="9">
    "This bar is {ruler_length} mm long at full size."
  </text>
}

view Instructions(is_tinted: Bool) {
  live sheet = studio.plan.sheet

  // The focus comes here from a button that has gone.
  <div class="leaflet" tabindex="-1">
    <h2>"Make it"</h2>
    <p class="tally">
      "{@sheet.card.width()} × {2 * @sheet.card.leaf} mm · "
      "{@sheet.slits.size.with_noun("slit", "slits")} · "
      "{@sheet.cutouts.size.with_noun("shape", "shapes")} · "
      {fold_lines(@sheet).size.with_noun("fold", "folds")}
    </p>
    if is_tinted { <TintNotice/> }
    <ol>
      <li>"Print at 100% on stiff A4 or Letter paper."</li>
      <li>"Score both kinds of fold, by drawing a blunt point along the broken lines."</li>
      <li><Sample stroke={:cut}/>" along the solid lines with a craft knife."</li>
      <li>
        <Sample stroke={:outward}/>
        " so that the crease points at you, like a mountain."
      </li>
      <li><Sample stroke={:inward}/>" so that the crease points away, like a valley."</li>
      <li>"Ease the sheet shut, and glue its two flat halves inside a colored card."</li>
    </ol>
    if not studio.plan.omitted.is_empty() {
      <p class="muted">"The pale shapes were omitted, and won't be printed."</p>
    }
    <label>
      <input type="checkbox" role="switch" checked={edit @is_on_back}/>
      "Print on the back"
    </label>
    <p class="muted">
      "That hides the ink, and leaves you to write the greeting. Either way, fold with the printed side toward you."
    </p>
    <button on.click={Files.download(File([pattern.svg_file(@sheet, @side)], "pop-up-city.svg"))}>
      <Icon name={icons.download}/>
      "SVG for a cutting machine"
    </button>
  </div>
}

view TintNotice() {
  <div class="tint-notice">
    <p>
      "The green tint marks paper under {easy_width} mm wide, which is hard to cut and fold. It won't be printed."
    </p>
    <button class="small" on.click={studio.set_switch(:easy_to_cut, true)}>
      "Turn on Easy to cut"
    </button>
  </div>
}

view Sample(stroke: Stroke) {
  <svg class="sample" viewBox="0 0 12 4" aria-hidden="true">
    <path stroke={stroke.color} stroke-dasharray={stroke.dashes} d="M0.6 2h10.8"/>
  </svg>
  <strong>{stroke.label}</strong>
}
