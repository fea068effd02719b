// A copy that only follows its original never parts from it. That takes three steps: it begins in
// step, it stays in step through each year that has the button, and while it's in step it hasn't
// parted.
part of last_time

// The copy has lived in the original's houses, and is in the one for this year or the year before.
spec fn is_in_step(ours: Game, theirs: Game) -> Bool {
  lived = ours.years.size
  lived <= theirs.years.size
    and ours.years == theirs.years[..lived]
    and (ours.home == home_after(theirs, lived)
      or (lived < theirs.years.size and ours.home == theirs.years[lived]))
}

pub proof fn a_copy_begins_in_step(theirs: Game, age: Age) {
  require age <= theirs.years.size
  claim is_in_step(theirs.back_at(age), theirs)
}

fn pressed_if_enabled(hallway: Hallway) -> Hallway {
  var after = copy hallway
  if moves_last_time(hallway) is some(moves)
      and not moves.all(move => hallway.opened().game.home.is_in_place(move)) {
    do_as_last_time(edit after)
  }

  after
}

pub proof fn a_copy_that_follows_stays_in_step(hallway: Hallway, original: Kept) {
  spec ours = hallway.opened().game
  spec theirs = original.upbringing.game

  require hallway.kept.has(original) and is_last_time(hallway, original)
  require is_in_step(ours, theirs)

  claim is_in_step(a_year_later(pressed_if_enabled(hallway).opened().game), theirs)

  (before, after) = (home_after(theirs, ours.years.size), theirs.years[ours.years.size])
  pressed = pressed_if_enabled(hallway).opened().game
  prove home_after(ours, ours.years.size) == before
  prove has_both_changes(after, ours.home, before, after)
  prove would_be_moved(ours, before, after) == after.changes_since(before)
  prove can_be_repeated(ours, before, after)
  if moves_last_time(hallway) is some(moves) {
    prove lists_the_changes(moves, before, after)
    if moves.all(move => ours.home.is_in_place(move)) {
      prove every thing: Thing { ours.home.shelf_of(thing) == after.shelf_of(thing) } by {
        prove moves.has(:shelve(thing, after.shelf_of(thing)))
          or before.shelf_of(thing) == after.shelf_of(thing)
      }

      prove every piece: Furniture { ours.home.room_of(piece) == after.room_of(piece) } by {
        prove moves.has(:carry(piece, after.room_of(piece)))
          or before.room_of(piece) == after.room_of(piece)
      }
    } else {
      prove has_both_changes(pressed.home, ours.home, before, after)
    }
  }

  the_same_places_are_the_same_house(pressed.home, after)
}

pub proof fn a_copy_in_step_has_not_parted(ours: Game, theirs: Game) {
  require is_in_step(ours, theirs)
  claim if raised_in(theirs.years) returns original and raised_in(ours.years) returns twin {
    parting_age(original, twin) is none
  }

  the_same_houses_never_part(theirs.years, ours.years.size)
}
