// What's on the child's mind. None of it is stored: it all follows from the memories so far.
import ./combinations { Combination, Outcome, makes_frightening }
import ./growth { Age }
import ./meaning { Interest }
import ./memory { Memory }
import ./rulebook { can_make, is_feared, is_the_combination, is_worried, points_for }
import ./things { Thing }
import ./worries { Worry }

fn led_to(memory: Memory, outcome: Outcome) -> Bool { memory.combination?.outcome == outcome }

// An interest grows by one for each thing that feeds it, and by two for each combination.
pub fn strength(past: [Memory], interest: Interest) -> Int {
  claim result == points_for(past, interest)

  past.count(memory => memory.interest() == interest)
    + 2 * past.count(memory => led_to(memory, :kindles(interest)))
}

pub fn open_worries(past: [Memory]) -> List<Worry> {
  claim every worry: Worry { result.has(worry) == is_worried(past, worry) }

  Worry.all.filter(
    worry => past.any(memory => led_to(memory, :raises(worry))) and not is_settled(past, worry)
  )
}

pub fn is_settled(past: [Memory], worry: Worry) -> Bool {
  past.any(memory => led_to(memory, :settles(worry)))
}

// While a fear lasts, the child keeps away from both of the things that caused it.
pub fn is_afraid_of(past: [Memory], thing: Thing) -> Bool {
  claim result == is_feared(past, thing)

  past.any(memory => {
    worry = memory.worry() else return false
    makes_frightening(worry, thing) and not is_settled(past, worry)
  })
}

// What comes of investigating `thing`, given the things that are both found and within reach.
pub fn combine(past: [Memory], age: Age, thing: Thing, at_hand: [Thing]) -> Combination? {
  claim is_the_combination(past, age, thing, at_hand, result)

  // The search goes through every row, in the table's order.
  prove every row: Combination { Combination.all[Int(row)] == row }
  Combination.all.first_where(combination => can_combine(past, age, thing, at_hand, combination))
}

fn can_combine(
  past: [Memory],
  age: Age,
  thing: Thing,
  at_hand: [Thing],
  combination: Combination,
) -> Bool {
  claim result == can_make(past, age, thing, at_hand, combination)

  combination.involves(thing)
    and at_hand.has(combination.first)
    and at_hand.has(combination.second)
    and is_due(past, age, combination)
    and dares(past, combination)
}

fn is_due(past: [Memory], age: Age, combination: Combination) -> Bool {
  if age < combination.from or age > combination.until { return false }
  if past.any(memory => memory.combination == combination) { return false }
  needed = combination.follows() else return true
  past.any(memory => memory.age < age and led_to(memory, needed))
}

// A frightening thing is only picked up again to get over the fear.
fn dares(past: [Memory], combination: Combination) -> Bool {
  if combination.outcome is :settles(worry) and worry.kind == :fear { return true }
  not is_afraid_of(past, combination.first) and not is_afraid_of(past, combination.second)
}
