// The earlier cities that are kept under Start from.
import ./design { Design }

// A city is numbered by its place. One that's removed leaves its place empty, so that the others
// keep their numbers, and no number is ever given to another city.
pub type Shelf = List<Design?>

spec fn lists_none_twice(shelf: [Design?]) -> Bool {
  every later in 0..shelf.size {
    every earlier in 0..later { shelf[earlier] is none or shelf[earlier] != shelf[later] }
  }
}

// Every city that was listed is still in its place, and only `added` is new.
spec fn only_adds(before: [Design?], after: [Design?], added: Design) -> Bool {
  after.size >= before.size
    and (every place, city in before { city is none or after[place] == city })
    and every place, city in after {
      city is none or city == added or (place < before.size and before[place] == city)
    }
}

pub fn keep(edit shelf: Shelf, city: Design) {
  claim shelf.has(city) and only_adds(old shelf, shelf, city)
  claim shelf[..(old shelf).size] == old shelf
  claim if lists_none_twice(old shelf) { lists_none_twice(shelf) }

  if not shelf.any(kept => kept == city) { shelf.push(city) }
}

// Returns the city that was there, unless it had gone already.
pub fn remove(edit shelf: Shelf, place: Int) -> Design? {
  claim shelf.size == (old shelf).size
  claim every other, city in old shelf {
    if other == place { result == city and shelf[other] is none } else { shelf[other] == city }
  }

  if not (0 <= place < shelf.size) { return none }
  shelf[place].take()
}

// A city that has been kept again since it was removed stays where it is now.
pub fn put_back(edit shelf: Shelf, place: Int, city: Design) {
  claim shelf.has(city) and only_adds(old shelf, shelf, city)
  claim if lists_none_twice(old shelf) { lists_none_twice(shelf) }
  claim if 0 <= place < (old shelf).size and (old shelf)[place] is none {
    shelf[place] == city or (old shelf).has(city)
  }

  if shelf.any(kept => kept == city) { return }

  // The place is taken or missing only if the browser's storage was cleared meanwhile.
  is_free = 0 <= place < shelf.size and shelf[place] is none
  if is_free { shelf[place] = city } else { shelf.push(city) }
}
