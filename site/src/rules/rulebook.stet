// README.md's rules for the child, with its own numbers, for claims to use. They read the tables of
// shelves, heights, meanings and combinations, but they must never call the code that they judge,
// or one slip would change both.
import ./combinations { Combination, Outcome }
import ./growth { Age, Stage, height_at }
import ./house { Furniture, Home, Shelf }
import ./meaning { Interest, meaning_of }
import ./memory { Memory }
import ./things { Thing }
import ./worries { Worry }

// Standing on `step`, or else on the floor, gets a hand to the shelf. An arm adds a fifth.
pub spec fn gets_to(home: Home, age: Age, shelf: Shelf, step: Furniture?) -> Bool {
  (lift, from_age) = match step {
    none => (0, 1)
    some(:stool) => (30, 2)
    some(:ladder) => (60, 7)
  }

  is_there = if step is some(furniture) { home.room_of(furniture) == shelf.room } else { true }
  is_there and age >= from_age and 10 * (shelf.height - lift) <= 12 * height_at(age)
}

pub spec fn is_in_reach(home: Home, age: Age, shelf: Shelf) -> Bool {
  gets_to(home, age, shelf, none) or any step: Furniture { gets_to(home, age, shelf, step) }
}

pub spec fn stage_of(age: Age) -> Stage {
  if age <= 3 { :toddler } else if age <= 7 { :little } else if age <= 12 { :middle } else { :teen }
}

pub spec fn things_a_year(age: Age) -> Int {
  if 4 <= age <= 12 { 2 } else { 1 }
}

pub spec fn is_found(past: [Memory], thing: Thing) -> Bool {
  any memory in past { memory.thing == thing }
}

pub spec fn came_to(memory: Memory, outcome: Outcome) -> Bool {
  memory.combination is some(made) and made.outcome == outcome
}

pub spec fn is_worried(past: [Memory], worry: Worry) -> Bool {
  began = any memory in past { came_to(memory, :raises(worry)) }
  lifted = any memory in past { came_to(memory, :settles(worry)) }
  began and not lifted
}

// The fear that keeps the child from each thing, if there is one.
pub spec fn fear_of(thing: Thing) -> Worry? {
  match thing {
    :tales | :clock => :wolf
    :shell | :radio => :sea
    :matches | :paints => :fire
    :photograph | :recipes => :loss
    :telescope | :atlas => :sky
    :fiddle | :seeds | :letters | :toolbox => none
  }
}

pub spec fn is_feared(past: [Memory], thing: Thing) -> Bool {
  fear_of(thing) is some(fear) and is_worried(past, fear)
}

pub spec fn interest_fed_by(thing: Thing, age: Age) -> Interest {
  opaque

  meaning_of(thing, stage_of(age)).interest
}

pub spec fn points_for(past: [Memory], interest: Interest) -> Int {
  opaque

  past.count(memory => interest_fed_by(memory.thing, memory.age) == interest)
    + 2 * past.count(memory => came_to(memory, :kindles(interest)))
}

pub spec fn is_used_up(past: [Memory], age: Age, thing: Thing) -> Bool {
  any memory in past {
    memory.thing == thing and stage_of(memory.age) == stage_of(age)
  }
}

pub spec fn may_pick_up(past: [Memory], home: Home, age: Age, thing: Thing) -> Bool {
  opaque

  is_in_reach(home, age, home.shelf_of(thing))
    and not is_feared(past, thing)
    and not is_used_up(past, age, thing)
}

pub spec fn appeal_of(past: [Memory], home: Home, age: Age, thing: Thing) -> Int {
  points_for(past, interest_fed_by(thing, age))
    + (if is_found(past, thing) { 0 } else { 2 })
    + (if home.shelf_of(thing) == :bed { 5 } else { 0 })
}

pub spec fn wins_over(past: [Memory], home: Home, age: Age, thing: Thing, other: Thing) -> Bool {
  lead = appeal_of(past, home, age, thing) - appeal_of(past, home, age, other)
  lead > 0 or (lead == 0 and home.shelf_of(thing).height > home.shelf_of(other).height)
}

// Only one thing can win over all the others, so this leaves nothing to chance.
pub spec fn is_the_choice(past: [Memory], home: Home, age: Age, thing: Thing) -> Bool {
  may_pick_up(past, home, age, thing) and every other: Thing {
    other == thing
      or not may_pick_up(past, home, age, other)
      or wins_over(past, home, age, thing, other)
  }
}

pub spec fn has_nothing_to_pick_up(past: [Memory], home: Home, age: Age) -> Bool {
  every thing: Thing { not may_pick_up(past, home, age, thing) }
}

// The things that have been found, counting the one in hand, and are within reach.
pub spec fn found_and_in_reach(past: [Memory], home: Home, age: Age, in_hand: Thing) -> [Thing] {
  Thing.all.filter(
    thing => (thing == in_hand or is_found(past, thing))
      and is_in_reach(home, age, home.shelf_of(thing))
  )
}

// What a grown child may take from this home.
pub spec fn may_take(past: [Memory], home: Home, thing: Thing) -> Bool {
  is_found(past, thing)
    and not is_feared(past, thing)
    and is_in_reach(home, 18, home.shelf_of(thing))
}

// The two things that a worry's riddle points to, and the age from which they help.
pub spec fn remedy_for(worry: Worry) -> (Thing, Thing, Int) {
  match worry {
    :wolf => (:tales, :paints, 5)
    :sea => (:shell, :atlas, 5)
    :fire => (:matches, :recipes, 5)
    :loss => (:photograph, :seeds, 5)
    :sky => (:telescope, :tales, 5)
    :babies => (:seeds, :telescope, 9)
    :other_child => (:photograph, :letters, 8)
    :money => (:toolbox, :recipes, 10)
    :silence => (:letters, :recipes, 13)
    :regret => (:paints, :shell, 13)
  }
}

pub spec fn is_a_fear(worry: Worry) -> Bool { worry is :wolf | :sea | :fire | :loss | :sky }

// Each of the riddle's things has been investigated at this stage, or is feared for this very
// worry.
pub spec fn is_stalled(past: [Memory], age: Age, worry: Worry) -> Bool {
  (one, other, _) = remedy_for(worry)
  (is_used_up(past, age, one) or fear_of(one) == worry)
    and (is_used_up(past, age, other) or fear_of(other) == worry)
}

pub spec fn came_before(past: [Memory], age: Age, outcome: Outcome) -> Bool {
  any memory in past { memory.age < age and came_to(memory, outcome) }
}

pub spec fn can_lift(
  past: [Memory],
  age: Age,
  in_hand: Thing,
  at_hand: [Thing],
  worry: Worry,
) -> Bool {
  (one, other, from_age) = remedy_for(worry)
  (in_hand == one or in_hand == other)
    and at_hand.has(one)
    and at_hand.has(other)
    and is_worried(past, worry)
    and came_before(past, age, :raises(worry))
    and age >= from_age
    and (is_a_fear(worry) or not (is_feared(past, one) or is_feared(past, other)))
}

pub spec fn can_make(
  past: [Memory],
  age: Age,
  in_hand: Thing,
  at_hand: [Thing],
  row: Combination,
) -> Bool {
  opaque

  if row.outcome is :settles(worry) { return can_lift(past, age, in_hand, at_hand, worry) }
  (in_hand == row.first or in_hand == row.second)
    and at_hand.has(row.first)
    and at_hand.has(row.second)
    and not (is_feared(past, row.first) or is_feared(past, row.second))
    and row.from <= age <= row.until
    and (row != :june_comes or came_before(past, age, :settles(:silence)))
    and every memory in past { memory.combination != row }
}

// It's the first in the table that can be made, and it's none only if none can.
pub spec fn is_the_combination(
  past: [Memory],
  age: Age,
  in_hand: Thing,
  at_hand: [Thing],
  made: Combination?,
) -> Bool {
  opaque

  match made {
    none => every row: Combination { not can_make(past, age, in_hand, at_hand, row) }
    some(first) => can_make(past, age, in_hand, at_hand, first) and every row: Combination {
      Int(row) >= Int(first) or not can_make(past, age, in_hand, at_hand, row)
    }
  }
}
