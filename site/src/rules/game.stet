// The parent's side of things: the years that have gone by, and the one that's being arranged.
import json { Json }
import ./growth { Age, last_age }
import ./house { Home, Move }

pub const moves_a_year = 3

fn latest(years: [Home]) -> Home { years.last() else Home() }

pub type Game { pub readonly years: List<Home>, pub readonly home: Home }
  claim @years.size <= last_age
  claim @home.changes_since(latest(@years)) <= moves_a_year

pub Game is Json

pub fn Game.new() -> Game { Game { years: [], home: Home() } }

pub fn Game.is_over(self) -> Bool { @years.size == last_age }

// The age that the house is being arranged for.
pub fn Game.age(self) -> Age { min(@years.size + 1, last_age) }

// Only where things end up counts, so putting one back returns its move.
pub fn Game.moves_left(self) -> Int { moves_a_year - @home.changes_since(latest(@years)) }

pub fn Game.allows(self, move: Move) -> Bool {
  var home = copy @home
  home.apply(move)
  not @is_over() and home.changes_since(latest(@years)) <= moves_a_year
}

pub fn Game.rearrange(edit self, move: Move) -> Bool {
  claim @years == old @years
  claim result or @home == old @home

  if not @allows(move) { return false }
  @home.apply(move)
  true
}

pub fn Game.put_everything_back(edit self) { @home = latest(@years) }

pub fn Game.pass_a_year(edit self) {
  claim @years == if (old self).is_over() { old @years } else { old @years + [old @home] }

  if not @is_over() { @years.push(@home) }
}
