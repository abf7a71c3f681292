// Tells a city that someone has worked on from one that the page made.
import fnv
import json { Json }
import ./building { Building }
import ./cities { City }
import ./design { Design }
import ./link

// The fingerprints of what Surprise me has made. Undo, a link or an earlier city can bring back any
// of them, so none is forgotten.
pub type Surprises { fingerprints: List<Text> = [] }

pub Surprises is Json

pub fn Surprises.new() -> Surprises { Surprises {} }

pub fn Surprises.add(edit self, buildings: [Building]) {
  @fingerprints.push(fingerprint(buildings))
}

// Links never change their format, so this is the same in every release.
fn fingerprint(buildings: [Building]) -> Text {
  fnv.hash_64(link.encode(Design { buildings })).hex(16)
}

// A surprise that was never recorded counts as someone's own, so that it's kept.
pub fn is_own(city: Design, surprises: Surprises) -> Bool {
  not city.buildings.is_empty()
    and not City.all.any(sample => sample.design().buildings == city.buildings)
    and not surprises.fingerprints.has(fingerprint(city.buildings))
}
