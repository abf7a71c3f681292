// A building as its maker asks for it, before the sheet has had its say.
import json { Json }

pub table Kind | label: Str | parts: Str {
  tower        | "Tower"    | "Tiers"
  terrace      | "Terrace"  | "Levels"
  stairs       | "Stairs"   | "Steps"
  arch         | "Arch"     | "Arches"
}

pub table Roof | label: Str {
  flat         | "Flat"
  spire        | "Spire"
  dome         | "Dome"
  gables       | "Gables"
  battlements  | "Battlements"
}

pub table Windows | label: Str {
  blank           | "None"
  square          | "Square"
  tall            | "Tall"
  arched          | "Arched"
  pointed         | "Pointed"
  round           | "Round"
}

type Height = Int where 6 <= it <= 120 and it % 3 == 0
type Depth = Int where 6 <= it <= 78 and it % 3 == 0
type Width = Int where 12 <= it <= 162 and it % 6 == 0
type Position = Int where -81 <= it <= 81 and it % 3 == 0
type Parts = Int where 1 <= it <= 9
type Lean = Int where -100 <= it <= 100 and it % 25 == 0
type WindowWidth = Int where 4 <= it <= 12 and it % 2 == 0

// `parts` counts its tiers, steps or arches. `lean` is how far they crowd to the right, in percent.
pub data Building {
  kind: Kind,
  position: Position = 0,
  width: Width,
  height: Height,
  depth: Depth,
  parts: Parts = 1,
  lean: Lean = 0,
  has_twin: Bool = false,
  roof: Roof = :flat,
  windows: Windows = :blank,
  window_width: WindowWidth = 4,
}

pub Kind is Json
pub Roof is Json
pub Windows is Json
pub Building is Json

pub table Dial | low: Int | high: Int | step: Int {
  height       | 6        | 120       | 3
  depth        | 6        | 78        | 3
  lean         | -100     | 100       | 25
  width        | 12       | 162       | 6
  position     | -81      | 81        | 3
  parts        | 1        | 9         | 1
  window_width | 4        | 12        | 2
}

// The dial's closest notch to `value`.
pub fn Dial.nearest(self, value: Int) -> Int {
  @low + (value.clamp(@low, @high) - @low + @step / 2) / @step * @step
}

pub fn Building.reading(self, dial: Dial) -> Int {
  match dial {
    :height => @height
    :depth => @depth
    :lean => @lean
    :width => @width
    :position => @position
    :parts => @parts
    :window_width => @window_width
  }
}

pub fn Building.turned(self, dial: Dial, value: Int) -> Building {
  notch = dial.nearest(value)
  match dial {
    :height => Building { ..self, height: notch }
    :depth => Building { ..self, depth: notch }
    :lean => Building { ..self, lean: notch }
    :width => Building { ..self, width: notch }
    :position => Building { ..self, position: notch }
    :parts => Building { ..self, parts: notch }
    :window_width => Building { ..self, window_width: notch }
  }
}
