// Childhoods, games and hallways for tests to start from. This file has no tests of its own.
import json
import random
import ./childhood { Childhood }
import ./combinations { Combination }
import ./game { Game }
import ./growth { Age, last_age }
import ./hallway { Hallway, Upbringing }
import ./house { Furniture, Home, Move, Room, Shelf }
import ./memory { Memory }
import ./things { Thing }

// Three moves a year, which are the same for the same seed.
pub fn moves_from(seed: Int) -> List<List<Move>> {
  var rng = random.new(seed)
  List.filled_by(last_age, _ => List.filled_by(3, _ => {
    if rng.below(6) == 0 {
      Move.carry(Furniture.all[rng.below(Furniture.all.size)], Room.all[rng.below(Room.all.size)])
    } else {
      Move.shelve(Thing.all[rng.below(Thing.all.size)], Shelf.all[rng.below(Shelf.all.size)])
    }
  }))
}

// Makes each year's moves, and then lives that year.
pub fn raised_by(years: [List<Move>]) -> Childhood {
  var home = Home(), childhood = Childhood()
  for moves in years {
    for move in moves { home.apply(move) }
    childhood.live_a_year(home)
  }

  childhood
}

pub fn memory_of(age: Age, thing: Thing, combination: Combination? = none) -> Memory {
  Memory {
    age,
    thing,
    shelf: :bed,
    step: none,
    is_discovery: true,
    story: [],
    combination,
    sequel: [],
  }
}

// Tries each year's moves, and lets every year go by but the last, which is left half arranged.
pub fn game_arranged(years: [List<Move>]) -> Game {
  var game = Game()
  for year, moves in years {
    if year > 0 { game.pass_a_year() }
    for move in moves { _ = game.rearrange(move) }
  }

  game
}

// The same, once the last year has gone by too.
pub fn game_lived(years: [List<Move>]) -> Game {
  var game = game_arranged(years)
  game.pass_a_year()
  game
}

// A finished game, in which each of these moves was made at its age, and no others.
pub fn game_after(moves: [(Int, Move)]) -> Game {
  var game = Game()
  while not game.is_over() {
    for (age, move) in moves {
      if age == game.age() { expect game.rearrange(move) }
    }

    game.pass_a_year()
  }

  game
}

// A save as it might be written by hand. Each year's moves are made, however many there are.
pub fn save_of(years: [List<Move>]) -> Text {
  var home = Home(), homes = List<Home>()
  for moves in years {
    for move in moves { home.apply(move) }
    homes.push(home)
  }

  "\{\"years\":{json.encode(homes)},\"home\":{json.encode(home)}}"
}

// Each child has lived one year more than the last, and the last is open.
pub fn hallway_of(names: [Str]) -> Hallway {
  var hallway = Hallway()
  for i, name in names {
    if i > 0 { expect hallway.start_another() }
    hallway.change_open(open => {
      open.name = name
      for _ in 0..=i { open.game.pass_a_year() }
    })
  }

  hallway
}

// No. 1 made these moves at these ages, and is over. No. 2 is its copy from this age, and is open.
pub fn copied_at(age: Int, moves: [(Int, Move)]) -> Hallway {
  var hallway = Hallway(first: Upbringing { ..Upbringing(), game: game_after(moves) })
  expect hallway.do_differently(age)
  hallway
}

pub fn numbers_in(hallway: Hallway) -> List<Int> { hallway.kept.map(one => Int(one.number)) }

// The hallway's text, in which two of this childhood's things share a shelf.
pub fn with_damage_to(number: Int, whole: Hallway) -> Text {
  own = json.encode(whole.kept.first_where(one => one.number == number) else panic("it's kept"))
  json.encode(whole).replace(own, own.replace("alcove", "desk"))
}
