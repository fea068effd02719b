import ./hallway { Upbringing }
import ./house { Shelf }
import ./lives { lives_in, parting_age }
import ./samples { copied_at, game_lived, moves_from }

test "last time's moves are in the notebook's order, then the stool, then the stepladder" {
  age = each(1, 2, 18)
  listed: List<Move> = each([
    [:shelve(:fiddle, :bed), :shelve(:clock, :crate), :shelve(:matches, :ledge)],
    [:shelve(:matches, :bed), :carry(:stool, :study), :carry(:ladder, :bedroom)],
  ])
  expect moves_last_time(copied_at(age, listed.reversed().map(move => (age, move)))) == listed
}

test "only where a thing ended up is listed, against the year before" {
  hallway = copied_at(3, [
    (2, :shelve(:fiddle, :bed)), (2, :shelve(:atlas, :ledge)), (3, :shelve(:clock, :crate)),
    (3, :shelve(:clock, :mantel)), (3, :shelve(:fiddle, :wardrobe)),
  ])
  expect moves_last_time(hallway) == some([Move.shelve(:fiddle, :wardrobe)])
}

test "a copy that's over has no last time" {
  var hallway = copied_at(18, [(18, :shelve(:fiddle, :bed))])
  hallway.change_open(open => open.game.pass_a_year())
  expect moves_last_time(hallway) is none
}

fn arrange(edit hallway: Hallway, moves: [Move]) {
  hallway.change_open(open => {
    open.game.put_everything_back()
    for move in moves { _ = open.game.rearrange(move) }
  })
}

test "one of last time's things may take the shelf that another leaves" {
  // The first of these goes round in a ring, and the others are a chain in each order.
  moves: List<Move> = each([
    [:shelve(:fiddle, :mantel), :shelve(:clock, :cabinet)],
    [:shelve(:clock, :bed), :shelve(:fiddle, :mantel), :carry(:stool, :study)],
    [:shelve(:fiddle, :bed), :shelve(:clock, :wardrobe), :carry(:stool, :study)],
  ])
  var hallway = copied_at(1, moves.map(move => (1, move)))
  before = copy hallway
  expect hallway.opened().game.moves_left() == 0
  arrange(edit hallway, [])
  do_as_last_time(edit hallway)
  expect hallway == before
}

test "a listed thing goes to its place from wherever I've put it, even another's place" {
  var hallway = copied_at(1, [(1, :shelve(:fiddle, :bed)), (1, :shelve(:clock, :crate))])
  before = copy hallway
  arrange(edit hallway, [:shelve(:fiddle, each(Shelf.crate, Shelf.ledge)), :shelve(:clock, :bed)])
  do_as_last_time(edit hallway)
  expect hallway == before
}

test "a move that gives one back makes room for the rest" {
  var hallway = copied_at(1, [
    (1, :shelve(:clock, :bed)), (2, :shelve(:fiddle, :crate)), (2, :shelve(:clock, :mantel)),
  ])
  arrange(edit hallway, [])
  hallway.change_open(open => open.game.pass_a_year())
  arrange(edit hallway, [:shelve(:clock, :bed), :carry(:stool, :study), :carry(:ladder, :study)])
  expect hallway.opened().game.moves_left() == 0
  do_as_last_time(edit hallway)
  game = hallway.opened().game
  expect (game.home.shelf_of(:fiddle), game.home.shelf_of(:clock)) == (:crate, :mantel)
  expect game.home.room_of(:stool) == :study and game.moves_left() == 0
}

test "a copy that only follows its original has its house in every year" (seed: u16) {
  var hallway = Hallway(first: Upbringing { ..Upbringing(), game: game_lived(moves_from(seed)) })
  expect hallway.do_differently(seed % 18 + 1)
  while not hallway.opened().game.is_over() {
    do_as_last_time(edit hallway)
    hallway.change_open(open => open.game.pass_a_year())
  }

  expect hallway.opened() == hallway.kept[0].upbringing
}

test "a copy that has got ahead isn't changed by what its original does later, so they may part" {
  var hallway = Hallway()
  hallway.change_open(open => open.game.pass_a_year())
  expect hallway.do_differently(1)
  hallway.change_open(open => open.game.pass_a_year())
  expect moves_last_time(hallway) is none
  hallway.change_open(open => open.game.pass_a_year())
  hallway.choose(1)
  arrange(edit hallway, [:shelve(:fiddle, :bed)])
  hallway.change_open(open => open.game.pass_a_year())
  lives = lives_in(hallway)
  expect parting_age(lives[0].childhood, lives[1].childhood) == 2
}
