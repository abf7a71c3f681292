// The crowns that a facade would like. The page calls them roof ornaments.
import ./cutout { Cutout, Shape }
import ./facade { Facade, even, smallest }

const lowest_crown = 3

data Style { shape: Shape, width: Int, height: Int }

// The crowns along the ridge, cut down to the roof that they come from and to the shut card.
pub fn crowns_on(facade: Facade) -> List<Cutout> {
  claim every cutout in result { cutout.front == facade.box.front }
  claim facade.is_crowned or result.is_empty()

  style = style_of(facade) else return []
  places(facade, style).map(x => {
    height = max(lowest_crown, min(height_at(facade, style, x), headroom(facade)))
    facade.cutout(:crown, style.shape, x, style.width, facade.box.top, height)
  })
}

pub fn would_crown_poke_out(facade: Facade) -> Bool {
  style = style_of(facade) else return false
  places(facade, style).any(x => height_at(facade, style, x) > headroom(facade))
}

// Returns none if the facade is to have no crowns.
fn style_of(facade: Facade) -> Style? {
  if not facade.is_crowned { return none }
  widest = max(smallest, even(facade.box.width() - 2 * facade.sheet.gap))
  match facade.building.roof {
    :flat => none
    :spire => Style { shape: :spire, width: min(widest, 12), height: 18 }
    :dome => Style { shape: :dome, width: min(widest, 24), height: min(widest, 24) * 5 / 6 }
    :gables => Style { shape: :gable, width: min(widest, 12), height: 7 }
    :battlements => Style { shape: :square, width: smallest, height: lowest_crown }
  }
}

fn places(facade: Facade, style: Style) -> List<Int> {
  facade.columns(style.width).filter(x => facade.shows(x, facade.box.top))
}

fn height_at(facade: Facade, style: Style, x: Int) -> Int {
  roof = facade.blocks_around(x, style.width).map(block => block.depth()).min() else 0
  max(lowest_crown, min(style.height, roof - facade.sheet.gap))
}

fn headroom(facade: Facade) -> Int { facade.sheet.reach - facade.box.top - facade.box.front }
