import ./mind { memory_of }
import ./vocabulary { named_in }

test "the calling comes from the two strongest interests, in either order" {
  (seeds, atlas) = (memory_of(8, :seeds), memory_of(8, :atlas))
  expect calling([seeds, seeds, atlas]).starts_with("count puffins")
  expect calling([seeds, atlas, atlas]).starts_with("count puffins")
}

test "a thing grows dearer by being combined, too" {
  past = [
    memory_of(4, :seeds),
    memory_of(5, :radio),
    memory_of(6, :fiddle, combination: :playing_along),
  ]
  expect keepsake(past) == Thing.radio
}

test "the postscript has only the worries that are still open" {
  var past: List<Memory> = [memory_of(5, :clock, combination: :claws)]
  expect postscript(past) == "I still skip the fourth stair."
  past.push(memory_of(6, :paints, combination: :wolf_in_slippers))
  expect postscript(past).starts_with("Nothing is keeping me awake.")
}

test "no calling or postscript names a thing, since it might not have been found" {
  for one in Interest.all {
    for other in Interest.all { expect named_in(calling_for(one, other)).is_empty() }
  }

  for worry in Worry.all { expect named_in(what_lingers(worry)).is_empty() }
}

pub fn lingers_in(note: Str, worry: Worry) -> Bool { note.contains(what_lingers(worry)) }
