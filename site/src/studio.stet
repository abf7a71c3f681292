// The design that's being worked on, and every way of changing it.
import router
import storage
import extra/undo
import widgets/toasts
import ./building { Building, Dial, Kind }
import ./card { Card }
import ./cities { City }
import ./design { Design, Greeting, Paper, Switch, max_buildings }
import ./link
import ./ownership { Surprises, is_own }
import ./plan { Plan }
import ./sheet { Gap }
import ./shelf { Shelf }
import ./siting { new_building }
import ./surprise { invent_city }

// A run of changes that Undo takes back all at once.
pub type Gesture = turning(Dial) | dragging | writing | setting_gap

var picked = 0
var history = undo.History<Design>.new()
var gesture: Gesture? = none

live saved = storage.slot("city", City.old_town.design(), on.outside_change: forget_history())

// Undo doesn't outlast a tab, so a city that gives way to another is also kept here.
live kept = storage.slot("earlier_cities", Shelf())
pub live earlier_cities = @kept.value

live surprises = storage.slot("surprises", Surprises())

// A city that's in the address is shown in place of the saved one, until it's changed.
pub live linked = link.decode(router.fragment())
pub live design = @linked else @saved.value
pub live plan = Plan(@design)

pub live selected: Int? = if @design.buildings.is_empty() {
  none
} else {
  min(@picked, @design.buildings.size - 1)
}

pub live is_full = @design.buildings.size == max_buildings
pub live can_undo = @linked is none and @history.can_undo()
pub live can_redo = @linked is none and @history.can_redo()

fn change(next: Design, part_of: Gesture? = none) {
  if next == @design { return }
  if @linked is not none {
    if not shelve_saved_city() { return }
    @history.record(@saved.value)
  }

  if part_of is none or part_of != @gesture { @history.record(@design) }
  @gesture = part_of
  @saved.set(next)
  leave_link()
}

fn shelve_saved_city() -> Bool { shelve(@saved.found else return true) }

// Returns false, and says why, if replacing the city would now lose someone's work.
fn shelve(city: Design) -> Bool {
  @kept.change(cities => shelf.keep(edit cities, city))
  if not @kept.has_failed or not is_own(city, @surprises.value) { return true }

  // A browser that stores nothing has nothing to be written over.
  if Storage.get(:local, "city") is none { return true }
  toasts.show("There's no room to keep your city, so it hasn't been replaced.")
  false
}

pub fn leave_link() {
  if not router.fragment().is_empty() { router.replace("/") }
}

pub fn end_gesture() { @gesture = none }

pub fn select(index: Int) {
  end_gesture()
  @picked = index
}

pub fn change_building(building: Building, part_of: Gesture? = none) {
  index = @selected else return
  var next = copy @design
  next.buildings[index] = building
  change(next, part_of: part_of)
}

pub fn add(kind: Kind) {
  if @is_full { return }
  select(@design.buildings.size)
  change(Design { ..@design, buildings: @design.buildings + [new_building(kind, @design)] })
}

pub fn remove_selected() {
  index = @selected else return
  var next = copy @design
  _ = next.buildings.remove(index)
  change(next)
}

pub fn set_card(card: Card) { change(Design { ..@design, card }) }
pub fn set_paper(paper: Paper) { change(Design { ..@design, paper }) }
pub fn set_switch(switch: Switch, is_on: Bool) { change(@design.switched(switch, is_on)) }

pub fn set_greeting(text: Str) {
  greeting = Greeting.of(text) else return
  change(Design { ..@design, greeting }, part_of: :writing)
}

pub fn set_gap(millimeters: Int) {
  gap = Gap.of(millimeters) else return
  change(Design { ..@design, gap }, part_of: :setting_gap)
}

// Puts a whole city in place of the one on the screen.
fn replace_city(next: Design) {
  if is_own(@design, @surprises.value) {
    // Behind a link, the saved city is the earlier of the two, so it's listed first.
    if @linked is not none and not shelve_saved_city() { return }
    if not shelve(@design) { return }
  }

  select(0)
  change(next)
}

// A sample brings its own size and paper, and leaves the other settings as they are.
pub fn start_from(city: City) {
  sample = city.design()
  replace_city(Design {
    ..@design,
    card: sample.card,
    paper: sample.paper,
    buildings: sample.buildings,
  })
}

pub fn bring_back(city: Design) {
  if shelve_saved_city() { replace_city(city) }
}

pub fn remove_earlier_city(place: Int) -> Design? {
  @kept.change(cities => shelf.remove(edit cities, place))
}

pub fn put_back(place: Int, city: Design) {
  @kept.change(cities => shelf.put_back(edit cities, place, city))
}

pub fn surprise_me() {
  buildings = invent_city(Random.below(1_000_000_000), @design.card)
  replace_city(Design { ..@design, buildings })
  @surprises.change(known => known.add(buildings))
}

pub fn step_back() {
  end_gesture()
  var restored = copy @design
  if @can_undo and @history.undo(edit restored) { @saved.set(restored) }
}

pub fn step_forward() {
  end_gesture()
  var restored = copy @design
  if @can_redo and @history.redo(edit restored) { @saved.set(restored) }
}

// Once another tab has changed the design, Undo here would erase that tab's work.
fn forget_history() {
  end_gesture()
  @history.clear()
}
