// A memory is one time that the child got hold of one thing.
import ./combinations { Combination }
import ./growth { Age, stage_at }
import ./house { Furniture, Shelf }
import ./meaning { Interest, meaning_of }
import ./prose { Passage }
import ./rulebook { is_found }
import ./things { Thing }
import ./worries { Worry }

pub data Memory {
  age: Age,
  thing: Thing,
  shelf: Shelf,
  step: Furniture?,
  is_discovery: Bool,
  story: Passage,
  // What came of putting this thing together with an earlier one, if anything did.
  combination: Combination?,
  sequel: Passage,
}

pub fn Memory.interest(self) -> Interest { meaning_of(@thing, stage_at(@age)).interest }

// The worry that began with this memory, if one did.
pub fn Memory.worry(self) -> Worry? {
  if @combination?.outcome is some(:raises(worry)) { worry } else { none }
}

// The age at which a thing was first found, if it has been.
pub fn found_at(past: [Memory], thing: Thing) -> Age? {
  claim (result is none) == not is_found(past, thing)
  claim if result is some(first) {
    any memory in past { memory.thing == thing and memory.age == first }
  }

  past.first_where(memory => memory.thing == thing)?.age
}

// The things that had been found before this memory.
pub fn found_before(past: [Memory], memory: Memory) -> List<Thing> {
  position = past.find(memory) else return []
  past[..position].filter(earlier => earlier.is_discovery).map(earlier => earlier.thing)
}
