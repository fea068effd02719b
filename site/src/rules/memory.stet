// A memory is one time that the child got hold of one thing.
import ./combinations { Combination }
import ./growth { Age, stage_at }
import ./house { Furniture, Shelf }
import ./meaning { Interest, meaning_of }
import ./prose { Passage }
import ./things { Thing }

pub data Memory {
  age: Age,
  thing: Thing,
  shelf: Shelf,
  step: Furniture?,
  is_discovery: Bool,
  story: Passage,
  // What came of putting this thing together with an earlier one, if anything did.
  combination: Combination?,
  sequel: Passage,
}

pub fn Memory.interest(self) -> Interest { meaning_of(@thing, stage_at(@age)).interest }

// The age at which a thing was first found, if it has been.
pub fn found_at(past: [Memory], thing: Thing) -> Age? {
  past.first_where(memory => memory.thing == thing)?.age
}
