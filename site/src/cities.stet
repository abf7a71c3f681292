// Cities to start from.
import ./building { Building, Kind, Roof, Windows }
import ./design { Design }

pub table City | label: Str {
  old_town     | "Old town"
  downtown     | "Downtown"
  castle       | "Castle"
  hill_village | "Hill village"
  palace       | "Palace"
  blank        | "Blank sheet"
}

pub fn City.design(self) -> Design {
  match self {
    :old_town => Design { greeting: "Wish you were here", buildings: old_town }
    :downtown => Design { paper: :lamplight, buildings: downtown }
    :castle => Design { paper: :pine, buildings: castle }
    :hill_village => Design { paper: :terracotta, buildings: hill_village }
    :palace => Design { paper: :berry, buildings: palace }
    :blank => Design { buildings: [] }
  }
}

const old_town: List<Building> = [
  at(0, :tower, (36, 90, 24), 3, :spire, :pointed),
  at(33, :tower, (18, 66, 15), 1, :dome, :arched, has_twin: true),
  at(63, :terrace, (36, 45, 21), 1, :gables, :square, has_twin: true),
  at(54, :arch, (54, 21, 36), 4, :flat, :blank, has_twin: true),
  at(0, :stairs, (54, 24, 57), 4, :flat, :blank),
]

const downtown: List<Building> = [
  at(-12, :tower, (42, 102, 18), 4, :spire, :tall),
  at(27, :tower, (30, 78, 12), 2, :flat, :square, lean: -100),
  at(-54, :tower, (30, 69, 21), 3, :flat, :square),
  at(60, :tower, (24, 54, 24), 1, :gables, :tall),
  at(-27, :terrace, (84, 27, 33), 1, :flat, :square),
  at(0, :arch, (162, 15, 48), 9, :flat, :blank),
]

const castle: List<Building> = [
  at(0, :tower, (18, 93, 15), 1, :spire, :pointed),
  at(0, :terrace, (54, 63, 24), 1, :battlements, :arched),
  at(39, :tower, (18, 72, 18), 1, :spire, :pointed, has_twin: true),
  at(69, :tower, (24, 45, 45), 1, :battlements, :tall, has_twin: true),
  at(39, :terrace, (36, 24, 36), 1, :battlements, :blank, has_twin: true),
  at(0, :arch, (42, 36, 48), 1, :battlements, :blank),
]

const hill_village: List<Building> = [
  at(-57, :tower, (24, 93, 18), 2, :dome, :arched),
  at(-24, :terrace, (36, 66, 15), 1, :gables, :square),
  at(18, :terrace, (36, 48, 18), 1, :gables, :arched),
  at(63, :tower, (18, 45, 12), 1, :spire, :round),
  at(-33, :terrace, (96, 42, 48), 3, :flat, :arched, lean: -100),
  at(48, :arch, (66, 21, 30), 4, :flat, :blank),
  at(-33, :stairs, (36, 12, 66), 2, :flat, :blank),
]

const palace: List<Building> = [
  at(0, :tower, (36, 75, 24), 1, :dome, :arched),
  at(33, :tower, (18, 57, 18), 1, :dome, :pointed, has_twin: true),
  at(69, :tower, (18, 81, 15), 2, :spire, :pointed, has_twin: true),
  at(0, :arch, (96, 42, 33), 5, :flat, :blank),
  at(0, :terrace, (162, 12, 45), 1, :flat, :round),
  at(0, :stairs, (48, 12, 63), 2, :flat, :blank),
]

// `size` is the width, the height and the depth.
fn at(
  position: Int,
  kind: Kind,
  size: (Int, Int, Int),
  parts: Int,
  roof: Roof,
  windows: Windows,
  lean: Int = 0,
  has_twin: Bool = false,
) -> Building {
  (width, height, depth) = size
  Building { kind, position, width, height, depth, parts, lean, has_twin, roof, windows }
}
