// The childhoods in the hallway, as they were lived, and how a copy compares with its original.
import ./childhood { Childhood, later_years_change_nothing, raised_in }
import ./combinations { Combination }
import ./game { Game }
import ./growth { Age }
import ./hallway { Hallway, Kept }
import ./house { Home }
import ./memory { Memory, found_at }
import ./things { Thing }

pub data Life { kept: Kept, childhood: Childhood }

pub spec fn is_in_order(lives: [Life]) -> Bool {
  every i, later in lives {
    every earlier in lives[..i] { earlier.kept.number < later.kept.number }
  }
}

// Each life has its place in `hallway.kept`. Only the years gone by count, and not the one that's
// being arranged.
pub fn lives_in(hallway: Hallway) -> List<Life> {
  claim result.size == hallway.kept.size and is_in_order(result)
  claim every i, life in result {
    life.kept == hallway.kept[i] and life.childhood.homes == hallway.kept[i].upbringing.game.years
  }

  hallway.kept.map(kept => Life { kept, childhood: raised_in(kept.upbringing.game.years) })
}

// A copy begins with exactly the original's earlier memories and first discoveries, and nothing
// from that year or later.
pub proof fn a_copy_has_only_the_earlier_years(game: Game, age: Age, thing: Thing) {
  require age <= game.years.size
  claim if raised_in(game.years) returns original
      and raised_in(game.back_at(age).years) returns twin {
    first = found_at(original.memories, thing)
    twin.memories == original.memories.filter(memory => memory.age < age)
      and found_at(twin.memories, thing)
        == if first is some(found) and found < age { first } else { none }
  }

  later_years_change_nothing(game.years, age - 1)
}

fn events_at(childhood: Childhood, age: Age) -> List<(Thing, Combination?)> {
  childhood.memories_at(age).map(memory => (memory.thing, memory.combination))
}

spec fn differ_at(one: Childhood, other: Childhood, age: Int) -> Bool {
  ours = one.memories.filter(memory => memory.age == age)
  theirs = other.memories.filter(memory => memory.age == age)
  ours.size != theirs.size or any i in 0..ours.size {
    ours[i].thing != theirs[i].thing or ours[i].combination != theirs[i].combination
  }
}

// The first year that both have lived in which the things picked up, their order or their
// combinations differ. Where a thing was, and how it was got at, don't count.
pub fn parting_age(one: Childhood, other: Childhood) -> Age? {
  spec shared = min(one.homes.size, other.homes.size)

  claim if result is some(age) { age <= shared and differ_at(one, other, age) }
  claim every age in 1..=shared {
    if differ_at(one, other, age) { result is some(first) and first <= age }
  }

  for age in 1..=min(one.homes.size, other.homes.size) {
    if events_at(one, age) != events_at(other, age) { return age }
  }

  none
}

// A childhood that has had only the first houses of another hasn't parted from it.
pub proof fn the_same_houses_never_part(homes: [Home], count: Int) {
  require 0 <= count <= homes.size <= 18
  claim if raised_in(homes) returns whole and raised_in(homes[..count]) returns early {
    parting_age(whole, early) is none
  }

  later_years_change_nothing(homes, count)
  if raised_in(homes) returns whole and raised_in(homes[..count]) returns early {
    prove every age in 1..=count { not differ_at(whole, early, age) } by {
      the_first_years_have_all_of_each(whole.memories, count, age)
    }
  }
}

proof fn the_first_years_have_all_of_each(memories: [Memory], count: Int, age: Int) {
  require age <= count
  claim memories.filter(memory => memory.age <= count).filter(memory => memory.age == age)
    == memories.filter(memory => memory.age == age)

  if memories.size > 0 {
    the_first_years_have_all_of_each(memories[..memories.size - 1], count, age)
  }
}
