// One strip seen edge on, which shows why the card shuts flat.
import extra/data_table
import ./camera { Camera }
import ./opening
import ./polygon { Point, closed_path, open_path }
import ./section
import ./strip { Block }
import ./studio

const columns = [
  data_table.column("block", "Block", sortable: false),
  data_table.column("height", "Height", sortable: false, numeric: true),
  data_table.column("depth", "+ Depth", sortable: false, numeric: true),
  data_table.column("paper", "= Paper", sortable: false, numeric: true),
]

live strip = section.strip_through(studio.selected, studio.plan.sheet)

live crowns = studio.plan.sheet.cutouts.filter(cutout => {
  cutout.role == :crown and cutout.is_near(@strip.left, @strip.right, 0)
})

live camera = Camera { turn: -90.0, tilt: 0.0, opening: F64(opening.degrees) }

fn at(up: Int, forward: Int) -> Point { @camera.project(0.0, F64(up), F64(forward)) }

pub view SideView() {
  <div class="workbench">
    <Profile/>
    <Measures/>
  </div>
}

view Profile() {
  live leaf = studio.design.card.leaf

  <svg
    viewBox="-6 {-@leaf - 4} {@leaf + 12} {@leaf + 16}"
    role="img"
    aria-label="One strip, from the side"
  >
    <path class="limit" d={open_path([at(@leaf, 0), at(0, @leaf)])}/>
    for i, block in @strip.blocks key i { <Step block={block} number={i + 1}/> }
    for i, crown in @crowns key i {
      foot = at(crown.low + crown.front, crown.front)
      <path class="paper crown" d={open_path([foot, at(crown.top(), crown.front)])}/>
    }
    <path class="leaves" d={open_path([at(@leaf, 0), at(0, 0), at(0, @leaf)])}/>
    <text y="7">"Spine"</text>
    <text x={@leaf} y="7" text-anchor="end">"Edge"</text>
  </svg>
}

view Step(block: Block, number: Int) {
  live ridge = at(block.top, block.front)
  live paper = [at(block.base, block.front), @ridge, at(block.top, block.back)]

  <g class.selected={block.owner == studio.selected}>
    <path class="room" d={closed_path([@paper + [at(block.base, block.back)]])}/>
    <path class="paper" d={open_path(@paper)}/>
    <text x={@ridge.x + 1.2} y={@ridge.y - 1.6}>"{number}"</text>
  </g>
}

view Measures() {
  live table = data_table.table(
    section.measures(@strip, studio.design),
    row => row.block,
    columns,
    query: data_table.Query { page_size: 50 },
  )
  live reach =
    (@strip.blocks.map(block => block.reach()) + @crowns.map(crown => crown.reach())).max()

  <div class="leaflet">
    <h2>"Why it shuts"</h2>
    <p>
      "Each block stands on the one before it, and leans on the next. Its paper is exactly as long as its height plus its depth, so it can lie flat."
    </p>
    <data_table.Table
      table={@table}
      label="Blocks, in millimeters"
      empty="There are no blocks yet."
      cards={false}
    />
    if @reach is some(reach) {
      <p class="spare">
        "Shut, these blocks stop {studio.design.card.leaf - reach} mm short of the edge."
      </p>
    }
    <p class="muted">
      "Anything past the dashed line would poke out, so it's trimmed before it gets there."
    </p>
  </div>
}
