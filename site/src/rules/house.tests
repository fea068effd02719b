test "a thing moves to an empty shelf" {
  var home = Home()
  home.apply(:shelve(:fiddle, :crate))
  expect home.thing_on(:crate) == Thing.fiddle and home.thing_on(:wardrobe) is none
  expect home.changes_since(Home()) == 1
}

test "two things change places, and both count as moved" {
  var home = Home()
  home.apply(:shelve(:fiddle, :mantel))
  expect home.shelf_of(:fiddle) == :mantel and home.shelf_of(:clock) == :wardrobe
  expect home.changes_since(Home()) == 2
}

test "furniture that's carried back hasn't moved" {
  var home = Home()
  home.apply(:carry(:stool, :study))
  expect home.changes_since(Home()) == 1
  home.apply(:carry(:stool, :kitchen))
  expect home.changes_since(Home()) == 0
}

test "nothing is ever lost" (moves: List<Move>) {
  var home = Home()
  for move in moves { home.apply(move) }
  expect Thing.all.all(thing => home.thing_on(home.shelf_of(thing)) == thing)
}
