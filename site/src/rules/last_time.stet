// The moves that a copy's original made in the year that's being arranged, and making them again.
import ./childhood { raised_in }
import ./game { Game, a_year_later, agree, all_moved, leaves_alone }
import ./growth { Age }
import ./hallway { Hallway, Kept }
import ./house {
  Furniture, Home, Move, Room, Shelf, lists_the_changes, the_same_places_are_the_same_house,
}
import ./lives { parting_age, the_same_houses_never_part }
import ./things { Thing }

part following

// Whether the open childhood was copied from this one, and its year has gone by here.
spec fn is_last_time(hallway: Hallway, one: Kept) -> Bool {
  one.upbringing.game.years.size > hallway.opened().game.years.size and any twin in hallway.kept {
    twin.number == hallway.open and twin.copied_from == one.number
  }
}

// The house after this many years.
spec fn home_after(game: Game, years: Int) -> Home {
  if 1 <= years <= game.years.size { game.years[years - 1] } else { Home() }
}

// There's no last time unless the original is kept, and that year has gone by in it.
pub fn moves_last_time(hallway: Hallway) -> List<Move>? {
  spec lived = hallway.opened().game.years.size

  claim (result is none) == every one in hallway.kept { not is_last_time(hallway, one) }
  claim every one in hallway.kept {
    theirs = one.upbringing.game
    if is_last_time(hallway, one) {
      result is some(moves)
        and lists_the_changes(moves, home_after(theirs, lived), home_after(theirs, lived + 1))
    }
  }

  twin = hallway.kept[hallway.place_of_open()]
  original = hallway.kept[try hallway.place_of_original(twin)].upbringing.game
  age = hallway.opened().game.years.size + 1
  if age > original.years.size { return none }
  original.moves_at(age)
}

// Where a thing belongs once the button has been pressed, if the original went from `before` to
// `after` that year.
spec fn shelf_for(thing: Thing, ours: Home, before: Home, after: Home) -> Shelf {
  if after.shelf_of(thing) == before.shelf_of(thing) {
    ours.shelf_of(thing)
  } else {
    after.shelf_of(thing)
  }
}

spec fn room_for(piece: Furniture, ours: Home, before: Home, after: Home) -> Room {
  if after.room_of(piece) == before.room_of(piece) {
    ours.room_of(piece)
  } else {
    after.room_of(piece)
  }
}

spec fn has_both_changes(home: Home, ours: Home, before: Home, after: Home) -> Bool {
  (every thing: Thing {
    home.shelf_of(thing) == shelf_for(thing, ours, before, after)
  }) and every piece: Furniture { home.room_of(piece) == room_for(piece, ours, before, after) }
}

spec fn would_share_a_shelf(ours: Home, before: Home, after: Home) -> Bool {
  any one: Thing, other: Thing {
    one != other and shelf_for(one, ours, before, after) == shelf_for(other, ours, before, after)
  }
}

spec fn would_be_moved(game: Game, before: Home, after: Home) -> Int {
  start = home_after(game, game.years.size)
  Thing.all.count(thing => shelf_for(thing, game.home, before, after) != start.shelf_of(thing))
    + Furniture.all.count(
      piece => room_for(piece, game.home, before, after) != start.room_of(piece)
    )
}

spec fn can_be_repeated(game: Game, before: Home, after: Home) -> Bool {
  not would_share_a_shelf(game.home, before, after) and would_be_moved(game, before, after) <= 3
}

pub fn do_as_last_time(edit hallway: Hallway) {
  spec ours = (old hallway).opened().game

  // Nothing changes but the house that's being arranged.
  claim hallway.open == old hallway.open and hallway.kept.size == old hallway.kept.size
  claim every i, was in old hallway.kept {
    now = hallway.kept[i]
    (now == was or was.number == hallway.open)
      and (now.number, now.copied_from) == (was.number, was.copied_from)
      and (now.upbringing.name, now.upbringing.look) == (was.upbringing.name, was.upbringing.look)
      and now.upbringing.game.years == was.upbringing.game.years
  }

  claim if moves_last_time(old hallway) is none { identical(hallway, old hallway) }

  // What's listed goes to its place and everything else stays, or else nothing moves at all.
  claim every one in old hallway.kept {
    before = home_after(one.upbringing.game, ours.years.size)
    after = home_after(one.upbringing.game, ours.years.size + 1)
    home = hallway.opened().game.home
    if is_last_time(old hallway, one) {
      if can_be_repeated(ours, before, after) {
        has_both_changes(home, ours.home, before, after)
      } else {
        home == ours.home
      }
    }
  }

  moves = moves_last_time(hallway) else return
  proof if hallway.kept.first_where(one => is_last_time(hallway, one)) is some(original) {
    theirs = original.upbringing.game
    the_listed_moves_are_made(
      ours,
      moves,
      home_after(theirs, ours.years.size),
      home_after(theirs, ours.years.size + 1),
    )
  }

  hallway.change_open(open => open.game.rearrange_all(moves))
}

proof fn the_listed_moves_are_made(game: Game, moves: [Move], before: Home, after: Home) {
  require lists_the_changes(moves, before, after)
  claim (game.obstacle_to(moves) is none) == can_be_repeated(game, before, after)
  claim if game.obstacle_to(moves) is none {
    has_both_changes(all_moved(game.home, moves), game.home, before, after)
  }

  if game.home.in_the_way_of(moves) is some(thing) {
    a_thing_in_the_way_would_share(game.home, moves, before, after, thing)
  } else {
    home = all_moved(game.home, moves)
    with_room_nothing_else_moves(game.home, moves, before, after)
    prove home.changes_since(home_after(game, game.years.size))
      == would_be_moved(game, before, after)
  }
}

proof fn a_thing_in_the_way_would_share(
  ours: Home,
  moves: [Move],
  before: Home,
  after: Home,
  thing: Thing,
) {
  require lists_the_changes(moves, before, after) and ours.in_the_way_of(moves) == thing
  claim would_share_a_shelf(ours, before, after)

  prove not moves.has(:shelve(thing, after.shelf_of(thing)))
  prove shelf_for(thing, ours, before, after) == ours.shelf_of(thing)

  if moves.first_where(move => move is :shelve(_, shelf) and shelf == ours.shelf_of(thing))
      is some(:shelve(other, shelf)) {
    prove other != thing and shelf_for(other, ours, before, after) == ours.shelf_of(thing)
  }
}

proof fn with_room_nothing_else_moves(ours: Home, moves: [Move], before: Home, after: Home) {
  require lists_the_changes(moves, before, after) and ours.in_the_way_of(moves) is none
  claim has_both_changes(all_moved(ours, moves), ours, before, after)

  home = all_moved(ours, moves)
  prove every move in moves { after.is_in_place(move) and not before.is_in_place(move) } by {
    if move is :carry(piece, room) { prove moves.has(:carry(piece, room)) }
  }

  // The original's house had them all, so no move undoes another.
  prove agree(moves)
  prove every thing: Thing {
    home.shelf_of(thing) == shelf_for(thing, ours, before, after)
  } by {
    if after.shelf_of(thing) == before.shelf_of(thing) {
      prove Thing.all.has(thing)

      // It isn't listed, and it would have been in the way if a move needed its shelf.
      prove leaves_alone(moves, ours, thing)
    } else {
      prove moves.has(:shelve(thing, after.shelf_of(thing)))
    }
  }

  prove every piece: Furniture { home.room_of(piece) == room_for(piece, ours, before, after) } by {
    if after.room_of(piece) != before.room_of(piece) {
      prove moves.has(:carry(piece, after.room_of(piece)))
    }
  }
}
