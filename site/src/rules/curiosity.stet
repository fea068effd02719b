// How the child chooses what to investigate.
import ./growth { Age, stage_at }
import ./house { Home, Shelf }
import ./meaning { Interest, meaning_of }
import ./memory { Memory, found_at }
import ./mind { is_afraid_of, strength }
import ./reach { can_reach }
import ./rulebook {
  appeal_of, has_nothing_to_pick_up, is_the_choice, is_used_up, may_pick_up, wins_over,
}
import ./things { Thing }

const pull_of_the_new = 2

// Leaving a thing on the bed is how you steer someone who can reach everything.
const pull_of_a_hint = 5

// How much the child now cares about what this thing would mean.
fn interest_in(past: [Memory], age: Age, thing: Thing) -> Int {
  strength(past, meaning_of(thing, stage_at(age)).interest)
}

fn appeal(past: [Memory], home: Home, age: Age, thing: Thing) -> Int {
  claim result == appeal_of(past, home, age, thing)

  novelty = if found_at(past, thing) is none { pull_of_the_new } else { 0 }
  hint = if home.shelf_of(thing) == :bed { pull_of_a_hint } else { 0 }
  interest_in(past, age, thing) + novelty + hint
}

// A thing has nothing more to say until the next stage.
pub fn is_done_with(past: [Memory], age: Age, thing: Thing) -> Bool {
  claim result == is_used_up(past, age, thing)

  past.any(memory => memory.thing == thing and stage_at(memory.age) == stage_at(age))
}

// Whether the child would pick a thing up, if they could get to it.
pub fn wants(past: [Memory], age: Age, thing: Thing) -> Bool {
  not is_done_with(past, age, thing) and not is_afraid_of(past, thing)
}

fn is_open(past: [Memory], home: Home, age: Age, thing: Thing) -> Bool {
  claim result == may_pick_up(past, home, age, thing)

  can_reach(home, age, home.shelf_of(thing)) and wants(past, age, thing)
}

pub fn choose(past: [Memory], home: Home, age: Age) -> Thing? {
  claim (result is none) == has_nothing_to_pick_up(past, home, age)
  claim if result is some(chosen) { is_the_choice(past, home, age, chosen) }

  favorite(Thing.all.filter(thing => is_open(past, home, age, thing)), past, home, age)
}

// A tie goes to the higher shelf, since that's the one that has been out of reach the longest.
fn favorite(things: [Thing], past: [Memory], home: Home, age: Age) -> Thing? {
  claim (result is none) == things.is_empty()
  claim if result is some(best) {
    things.has(best)
      and every other in things { other == best or wins_over(past, home, age, best, other) }
  }

  // No two shelves are level, so the higher one settles every tie.
  proof no_two_things_are_level(home)
  things.max_by(thing => (appeal(past, home, age, thing), home.shelf_of(thing).height))
}

proof fn no_two_things_are_level(home: Home) {
  claim every a: Thing {
    every b: Thing { a == b or home.shelf_of(a).height != home.shelf_of(b).height }
  }

  // Things are on different shelves, and every shelf has its own height.
  prove every a: Shelf {
    every b: Shelf { a == b or a.height != b.height }
  }
}
