import ./house { Shelf }
import ./samples { save_of }

test "three things can be moved in a year, as often as you like" {
  var game = Game()
  expect game.rearrange(:shelve(:fiddle, :bed)) and game.rearrange(:carry(:stool, :study))
  expect game.rearrange(:shelve(:seeds, :crate)) and game.moves_left() == 0
  expect not game.rearrange(:shelve(:letters, :armchair))
  expect game.rearrange(:shelve(:fiddle, :armchair))
  expect game.rearrange(:shelve(:fiddle, :wardrobe)) and game.moves_left() == 1
}

test "a swap needs two moves" {
  var game = Game()
  expect game.rearrange(:shelve(:fiddle, :mantel)) and game.moves_left() == 1
  expect not game.rearrange(:shelve(:seeds, :desk))
}

test "any swap that can be dragged can also be made by way of a free shelf" (
  earlier: [Move; 3],
  one: Thing,
  other: Thing,
) {
  var game = Game()
  for move in earlier { _ = game.rearrange(move) }
  (from, to) = (game.home.shelf_of(one), game.home.shelf_of(other))
  var dragged = copy game
  if one == other or not dragged.rearrange(:shelve(one, to)) { return }

  free =
    Shelf.all.first_where(shelf => game.home.thing_on(shelf) is none) else panic("six are free")
  expect game.rearrange(:shelve(one, free)) and game.rearrange(:shelve(other, from))
  expect game.rearrange(:shelve(one, to)) and game == dragged
}

test "a new year brings new moves, and putting back goes only as far as its start" {
  var game = Game()
  expect game.rearrange(:shelve(:fiddle, :bed))
  game.pass_a_year()
  expect game.age() == 2 and game.moves_left() == 3
  expect game.rearrange(:shelve(:fiddle, :crate))
  game.put_everything_back()
  expect game.home.shelf_of(:fiddle) == :bed
}

test "nothing changes after eighteen years" {
  var game = Game()
  for _ in 0..20 { game.pass_a_year() }
  expect game.years.size == 18 and not game.rearrange(:shelve(:fiddle, :bed))
}

test "a saved game reads back, unless it has two things on one shelf" {
  saved = json.encode(Game())
  expect json.try_decode<Game>(saved) == Game()
  expect json.try_decode<Game>(saved.replace("wardrobe", "mantel")) is none
}

test "a save is refused if any one of its years moved four things" {
  year = each(0, 1, 9, 17)
  var years = List.filled(18, List<Move>())
  years[year] = [:shelve(:fiddle, :bed), :shelve(:seeds, :crate), :carry(:stool, :study)]
  expect json.try_decode<Game>(save_of(years)) is not none
  years[year].push(each(Move.shelve(:letters, :armchair), Move.carry(:ladder, :bedroom)))
  expect json.try_decode<Game>(save_of(years)) is none
}

test "a save is refused if it has a nineteenth year" {
  expect json.try_decode<Game>(save_of(List.filled(19, List<Move>()))) is none
}

test "every game that can be played reads back" (years: [[Move; 4]; 18]) {
  var game = Game()
  for moves in years {
    for move in moves { _ = game.rearrange(move) }
    expect json.try_decode<Game>(json.encode(game)) == game
    game.pass_a_year()
  }

  expect json.try_decode<Game>(json.encode(game)) == game
}
