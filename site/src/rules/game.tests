test "three things can be moved in a year, as often as you like" {
  var game = Game()
  expect game.rearrange(:shelve(:fiddle, :bed)) and game.rearrange(:carry(:stool, :study))
  expect game.rearrange(:shelve(:seeds, :crate)) and game.moves_left() == 0
  expect not game.rearrange(:shelve(:letters, :armchair))
  expect game.rearrange(:shelve(:fiddle, :armchair))
  expect game.rearrange(:shelve(:fiddle, :wardrobe)) and game.moves_left() == 1
}

test "a swap needs two moves" {
  var game = Game()
  expect game.rearrange(:shelve(:fiddle, :mantel)) and game.moves_left() == 1
  expect not game.rearrange(:shelve(:seeds, :desk))
}

test "a new year brings new moves, and putting back goes only as far as its start" {
  var game = Game()
  expect game.rearrange(:shelve(:fiddle, :bed))
  game.pass_a_year()
  expect game.age() == 2 and game.moves_left() == 3
  expect game.rearrange(:shelve(:fiddle, :crate))
  game.put_everything_back()
  expect game.home.shelf_of(:fiddle) == :bed
}

test "nothing changes after eighteen years" {
  var game = Game()
  for _ in 0..20 { game.pass_a_year() }
  expect game.years.size == 18 and not game.rearrange(:shelve(:fiddle, :bed))
}

test "a saved game reads back, unless it has two things on one shelf" {
  saved = json.encode(Game())
  expect json.try_decode<Game>(saved) == Game()
  expect json.try_decode<Game>(saved.replace("wardrobe", "mantel")) is none
}
