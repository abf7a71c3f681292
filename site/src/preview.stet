// The folded card, standing on a table.
import ./folds { Plane }
import ./greeting { Lettering }
import ./grip
import ./scene { Face, Scene }
import ./studio

live sees_inside = grip.camera.sees_inside()
live is_from_right = grip.camera.turn >= 0.0
live scene = Scene(studio.plan.sheet)
live faces = @scene.back_to_front(@is_from_right, @sees_inside)

// The viewpoint is always above the ground, so all other paper is in front of the greeting.
live ground_faces = @faces.filter(face => face.plane == :level(0))
live raised_faces = @faces.filter(face => face.plane != :level(0))

pub view Preview() {
  // If another view was chosen in the middle of a drag, the end of that drag was never heard.
  task start_empty_handed { grip.release() }

  <svg
    class="preview"
    viewBox="{grip.frame.left} {grip.frame.low} {grip.frame.width()} {grip.frame.height()}"
    role="img"
    aria-label="The folded card"
    tabindex="0"
    on.keydown={grip.walk(event)}
    on.pointerdown={grip.press(event)}
    on.pointermove={grip.follow(event)}
    on.pointerup={grip.release()}
    on.pointercancel={grip.release()}
  >
    <Cover plane={:level(0)}/>
    if @sees_inside { <Cover plane={:upright(0)}/> }
    for i, face in @ground_faces key i { <PaperFace face={face} number={i}/> }
    <Lettering
      class="greeting"
      transform="{grip.camera.transform(:level(0))} scale(1 -1)"
      y={studio.design.greeting_line()}
    />
    for i, face in @raised_faces key i { <PaperFace face={face} number={@ground_faces.size + i}/> }
    if not @sees_inside { <Cover plane={:upright(0)}/> }
  </svg>
}

view PaperFace(face: Face, number: Int) {
  <g
    class="face"
    class.built={face.owner is not none}
    class.selected={face.owner is not none and face.owner == studio.selected}
    transform={grip.camera.transform(face.plane)}
    style.--light="{brightness(face.plane)}%"
    on.pointerdown={grip.touch(face)}
  >
    <path class="paper" d={face.paper}/>
    if face.has_moon {
      // Strips overlap, so a shadow that fell through the moon would be darker at each seam.
      <clipPath id="paper-{number}"><path d={face.paper}/></clipPath>
      <path class="shadows" d={face.shadows} clip-path="url(#paper-{number})"/>
    } else {
      <path class="shadows" d={face.shadows}/>
    }
    <path class="edges" d={face.edges}/>
  </g>
}

// Roofs catch the most light, and walls get less the further back they are.
fn brightness(plane: Plane) -> Int {
  match plane {
    :level(0) => 88
    :level(_) => 100
    :upright(0) => 62
    :upright(front) => min(86, 80 + front / 6)
  }
}

// One leaf of the colored card that the sheet is glued into.
view Cover(plane: Plane) {
  live side = studio.design.card.half_width + 2
  live leaf = studio.design.card.leaf + 2

  <rect
    class="cover"
    class.ground={plane is :level(_)}
    transform={grip.camera.transform(plane)}
    x={-@side}
    y={if plane is :level(_) { -@leaf } else { 0 }}
    width={2 * @side}
    height={@leaf}
  />
}
