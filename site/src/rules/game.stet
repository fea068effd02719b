// The parent's side of things: the years that have gone by, and the one that's being arranged.
import json { Json }
import ./growth { Age, last_age }
import ./house { Furniture, Home, Movable, Move, Shelf }
import ./things { Thing }

pub const moves_a_year = 3

fn latest(years: [Home]) -> Home { years.last() else Home() }

// A save that breaks one of these claims isn't loaded.
pub type Game { pub readonly years: List<Home>, pub readonly home: Home }
  claim @years.size <= last_age
  claim @home.changes_since(latest(@years)) <= moves_a_year
  claim every i, year in @years { year.changes_since(latest(@years[..i])) <= moves_a_year }

pub Game is Json

pub fn Game.new() -> Game { Game { years: [], home: Home() } }

pub fn Game.is_over(self) -> Bool { @years.size == last_age }

// The age that the house is being arranged for.
pub fn Game.age(self) -> Age { min(@years.size + 1, last_age) }

// Only where things end up counts, so putting one back returns its move.
pub fn Game.moves_left(self) -> Int { moves_a_year - @home.changes_since(latest(@years)) }

fn moved(home: Home, move: Move) -> Home {
  var after = copy home
  after.apply(move)
  after
}

pub fn Game.allows(self, move: Move) -> Bool {
  not @is_over() and moved(@home, move).changes_since(latest(@years)) <= moves_a_year
}

pub fn Game.rearrange(edit self, move: Move) -> Bool {
  claim @years == old @years
  claim @home == if result { moved(old @home, move) } else { old @home }
  claim result == (@years.size < 18 and moved(old @home, move).changes_since(latest(@years)) <= 3)

  if not @allows(move) { return false }
  @home.apply(move)
  true
}

pub type Obstacle = in_the_way(Thing, Shelf) | too_many_moves

// Whether there's a house in which all of these moves have been made.
pub spec fn agree(moves: [Move]) -> Bool {
  every one in moves {
    every other in moves {
      match (one, other) {
        (:shelve(a, here), :shelve(b, there)) => (a == b) == (here == there)
        (:carry(a, here), :carry(b, there)) => a != b or here == there
        else => true
      }
    }
  }
}

pub spec fn leaves_alone(moves: [Move], home: Home, thing: Thing) -> Bool {
  every move in moves {
    if move is :shelve(other, shelf) { other != thing and shelf != home.shelf_of(thing) }
  }
}

pub fn all_moved(home: Home, moves: [Move]) -> Home {
  claim if agree(moves) {
    every move in moves { result.is_in_place(move) }
  }

  claim every thing: Thing {
    if leaves_alone(moves, home, thing) { result.shelf_of(thing) == home.shelf_of(thing) }
  }

  claim every piece: Furniture {
    result.room_of(piece) == home.room_of(piece) or moves.has(:carry(piece, result.room_of(piece)))
  }

  var after = copy home
  for move in moves { after.apply(move) }

  after
}

// Why these moves can't be made together. Only where things end up counts, so one of them may take
// a shelf that another leaves.
pub fn Game.obstacle_to(self, moves: [Move]) -> Obstacle? {
  if @home.in_the_way_of(moves) is some(thing) { return :in_the_way(thing, @home.shelf_of(thing)) }
  if all_moved(@home, moves).changes_since(latest(@years)) > moves_a_year { return :too_many_moves }
  none
}

// Makes all of these moves, or none of them.
pub fn Game.rearrange_all(edit self, moves: [Move]) {
  require not @is_over()

  if @obstacle_to(moves) is none { @home = all_moved(@home, moves) }
}

pub fn Game.put_everything_back(edit self) {
  claim @years == old @years and @moves_left() == 3

  @home = latest(@years)
}

pub fn Game.pass_a_year(edit self) {
  claim @years == if (old self).is_over() { old @years } else { old @years + [old @home] }
  claim @home == old @home

  if not @is_over() { @years.push(@home) }
}

// For claims, which can't edit a game.
pub fn a_year_later(game: Game) -> Game {
  var later = copy game
  later.pass_a_year()
  later
}

// The game as it was just before the year at this age went by.
pub fn Game.back_at(self, age: Age) -> Game {
  require age <= @years.size
  claim result.years == @years[..age - 1] and result.home == @years[age - 1]

  Game { years: @years[..age - 1], home: @years[age - 1] }
}

// What was moved for the year at this age.
pub fn Game.moves_at(self, age: Age) -> List<Move> {
  require age <= @years.size

  @years[age - 1].moves_since(latest(@years[..age - 1]))
}

spec fn has_moved(movable: Movable, before: Home, after: Home) -> Bool {
  match movable {
    :thing(thing) => before.shelf_of(thing) != after.shelf_of(thing)
    :furniture(furniture) => before.room_of(furniture) != after.room_of(furniture)
  }
}

// The limit in a player's words, without the code that counts. The last year is the one that's
// being arranged.
pub proof fn no_year_moves_four_things(game: Game, year: Int, movables: [Movable]) {
  spec homes = [Home()] + game.years + [game.home]

  require 1 <= year < homes.size and movables.all_distinct(movable => movable)
  require every movable in movables { has_moved(movable, homes[year - 1], homes[year]) }

  claim movables.size <= 3

  every_move_counts(homes[year - 1], homes[year], movables)
}

// The limit is no tighter than that, either. The movables are all that would have moved this year.
pub proof fn three_moves_are_allowed(game: Game, move: Move, movables: [Movable]) {
  spec start = ([Home()] + game.years)[game.years.size]

  require game.years.size < 18 and movables.size <= 3
  require every movable: Movable {
    if has_moved(movable, start, moved(game.home, move)) { movables.has(movable) }
  }

  claim game.allows(move)

  only_moves_count(start, moved(game.home, move), movables)
}

pub proof fn the_moves_left_are_right(game: Game, movables: [Movable]) {
  spec start = ([Home()] + game.years)[game.years.size]

  require movables.all_distinct(movable => movable)
  require every movable: Movable {
    movables.has(movable) == has_moved(movable, start, game.home)
  }

  claim game.moves_left() == 3 - movables.size

  every_move_counts(start, game.home, movables)
  only_moves_count(start, game.home, movables)
}

// What `changes_since` counts, as a list.
spec fn counted(before: Home, after: Home) -> [Movable] {
  claim result.size == after.changes_since(before)
  claim result.all_distinct(movable => movable)
  claim every movable: Movable { result.has(movable) == has_moved(movable, before, after) }

  things = Thing.all.filter(thing => after.shelf_of(thing) != before.shelf_of(thing))
  pieces = Furniture.all.filter(piece => after.room_of(piece) != before.room_of(piece))
  prove things.all_distinct(thing => thing)
  all = things.map(thing => Movable.thing(thing)) + pieces.map(piece => Movable.furniture(piece))
  prove every movable: Movable { all.has(movable) == has_moved(movable, before, after) } by {
    match movable {
      :thing(thing) => {
        prove Thing.all.has(thing)
        prove things.has(thing) == has_moved(movable, before, after)
      }
      :furniture(piece) => {
        prove Furniture.all.has(piece)
        prove pieces.has(piece) == has_moved(movable, before, after)
      }
    }
  }

  all
}

proof fn only_moves_count(before: Home, after: Home, movables: [Movable]) {
  require every movable: Movable {
    if has_moved(movable, before, after) { movables.has(movable) }
  }

  claim after.changes_since(before) <= movables.size

  pigeonhole(counted(before, after), movable => movable, movables)
}

proof fn every_move_counts(before: Home, after: Home, movables: [Movable]) {
  require movables.all_distinct(movable => movable)
  require every movable in movables { has_moved(movable, before, after) }
  claim movables.size <= after.changes_since(before)

  pigeonhole(movables, movable => movable, counted(before, after))
}
