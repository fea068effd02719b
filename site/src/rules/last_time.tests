import ./game { game_after }
import ./hallway { Upbringing }

// No. 1 made these moves at these ages, and is over. No. 2 is its copy from this age, and is open.
pub fn copied_at(age: Int, moves: [(Int, Move)]) -> Hallway {
  var hallway = Hallway(first: Upbringing { ..Upbringing(), game: game_after(moves) })
  expect hallway.do_differently(age)
  hallway
}

test "last time's moves are in the notebook's order, then the stool, then the stepladder" {
  age = each(1, 2, 18)
  listed: List<Move> = each([
    [:shelve(:fiddle, :bed), :shelve(:clock, :crate), :shelve(:matches, :ledge)],
    [:shelve(:matches, :bed), :carry(:stool, :study), :carry(:ladder, :bedroom)],
  ])
  expect moves_last_time(copied_at(age, listed.reversed().map(move => (age, move)))) == listed
}

test "only where a thing ended up is listed, against the year before" {
  hallway = copied_at(3, [
    (2, :shelve(:fiddle, :bed)), (2, :shelve(:atlas, :ledge)), (3, :shelve(:clock, :crate)),
    (3, :shelve(:clock, :mantel)), (3, :shelve(:fiddle, :wardrobe)),
  ])
  expect moves_last_time(hallway) == some([Move.shelve(:fiddle, :wardrobe)])
}

test "a copy that's over has no last time" {
  var hallway = copied_at(18, [(18, :shelve(:fiddle, :bed))])
  hallway.change_open(open => open.game.pass_a_year())
  expect moves_last_time(hallway) is none
}
