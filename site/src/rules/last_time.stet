// The moves that a copy's original made in the year that's being arranged, and making them again.
import ./hallway { Hallway }
import ./house { Move }

// There's no last time unless the original is kept, and that year has gone by in it.
pub fn moves_last_time(hallway: Hallway) -> List<Move>? {
  original = (try hallway.original()).upbringing.game
  age = hallway.opened().game.years.size + 1
  if age > original.years.size { return none }
  original.moves_at(age)
}

pub fn do_as_last_time(edit hallway: Hallway) {
  moves = moves_last_time(hallway) else return
  hallway.change_open(open => open.game.rearrange_all(moves))
}
