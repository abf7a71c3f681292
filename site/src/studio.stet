// The design that's being worked on.
import ./cities
import ./plan { Plan }

pub var design = cities.old_town()
pub live plan = Plan(@design)
