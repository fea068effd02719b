import ./samples { raised_by }

test "a year that only one of them has lived isn't a parting" {
  (short, long) = (raised_by([[]]), raised_by([[], [:shelve(:fiddle, :bed)]]))
  expect parting_age(short, long) is none and parting_age(long, short) is none
  expect parting_age(raised_by([[], []]), long) == 2
}

test "the same thing from another shelf isn't a parting" {
  expect parting_age(raised_by([[]]), raised_by([[:shelve(:toolbox, :bed)]])) is none
}

test "the same things in another order are a parting" {
  (one, other) = (raised_by([[], [], [], []]), raised_by([[], [], [], [:shelve(:paints, :bed)]]))
  expect one.memories_at(4).map(memory => memory.thing) == [:shell, :paints]
  expect other.memories_at(4).map(memory => memory.thing) == [:paints, :shell]
  expect parting_age(one, other) == 4
}

test "the same things with another combination are a parting" {
  (one, other) = (raised_by([[], [], [], []]), raised_by([[], [], [], [:shelve(:radio, :ledge)]]))
  expect one.memories.map(memory => memory.thing) == other.memories.map(memory => memory.thing)
  expect parting_age(one, other) == 4
}
