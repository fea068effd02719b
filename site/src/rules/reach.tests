test "the stool helps only in its own room, and only from the age of two" {
  expect reach_in(Home(), 1, :kitchen) == 90
  expect reach_in(Home(), 2, :kitchen) == 133
  expect reach_in(Home(), 2, :study) == 103
}

test "the stepladder waits until seven, and isn't stacked on the stool" {
  var home = Home()
  home.apply(:carry(:ladder, :kitchen))
  expect reach_in(home, 6, :kitchen) == 169
  expect reach_in(home, 7, :kitchen) == 206
  expect step_for(home, 7, :kitchen_sill) is none
  expect step_for(home, 7, :dresser) == Furniture.stool
}

test "a shelf that's level with the fingertips is within reach" {
  var home = Home()
  home.apply(:carry(:ladder, :kitchen))
  expect not can_reach(home, 8, :dresser_top)
  expect reach_in(home, 9, :kitchen) == Shelf.dresser_top.height
  expect step_for(home, 9, :dresser_top) == Furniture.ladder
}

test "two shelves are never reached from the floor" {
  expect Shelf.all.filter(shelf => shelf.height > stretch_at(18)) == [:bookcase_top, :dresser_top]
}
