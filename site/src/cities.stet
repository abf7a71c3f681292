// Cities to start from.
import ./building { Building }
import ./design { Design }

pub fn old_town() -> Design {
  Design {
    greeting: "Wish you were here",
    buildings: [
      Building {
        kind: :tower,
        width: 36,
        height: 87,
        depth: 24,
        parts: 3,
        roof: :spire,
        windows: :pointed,
      },
      Building {
        kind: :tower,
        position: 33,
        width: 18,
        height: 60,
        depth: 15,
        has_twin: true,
        roof: :dome,
        windows: :arched,
      },
      Building {
        kind: :terrace,
        position: 63,
        width: 36,
        height: 42,
        depth: 21,
        parts: 2,
        lean: -100,
        has_twin: true,
        roof: :gables,
        windows: :square,
      },
      Building {
        kind: :arch,
        position: 48,
        width: 54,
        height: 18,
        depth: 39,
        parts: 4,
        has_twin: true,
      },
      Building { kind: :stairs, width: 48, height: 24, depth: 60, parts: 4 },
    ],
  }
}
