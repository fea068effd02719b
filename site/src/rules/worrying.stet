// What follows for worries, in every childhood.
part of childhood

// A memory lifts a worry if, and only if, it can, and can lift none that's higher in the notebook.
pub proof fn a_thing_lifts_the_first_worry_that_it_can(
  childhood: Childhood,
  at: Int,
  worry: Worry,
) {
  require 0 <= at < childhood.memories.size

  spec past = childhood.memories[..at]
  spec memory = childhood.memories[at]
  spec at_hand = found_and_in_reach(past, childhood.homes[memory.age - 1], memory.age, memory.thing)
  claim came_to(memory, :settles(worry))
    == (can_lift(past, memory.age, memory.thing, at_hand, worry) and every higher: Worry {
      Int(higher) >= Int(worry) or not can_lift(past, memory.age, memory.thing, at_hand, higher)
    })

  the_first_cure_wins(past, memory, at_hand, worry)
}

// A scene draws both of a combination's things, so neither may be one that hadn't been found.
pub proof fn only_finds_combine(childhood: Childhood, at: Int, thing: Thing) {
  require 0 <= at < childhood.memories.size
  require childhood.memories[at].combination is some(made)
    and (thing == made.first or thing == made.second)
  claim is_found(childhood.memories[..=at], thing)

  (past, memory) = (childhood.memories[..at], childhood.memories[at])
  at_hand = found_and_in_reach(past, childhood.homes[memory.age - 1], memory.age, memory.thing)
  some(made) = memory.combination else return
  both_are_at_hand(past, memory, at_hand, made)
  prove thing == memory.thing or is_found(past, thing)
}

// A riddle that has been solved stays solved: no worry begins twice, or after it has lifted.
pub proof fn a_worry_never_comes_back(childhood: Childhood, at: Int, worry: Worry) {
  require 0 <= at < childhood.memories.size and came_to(childhood.memories[at], :raises(worry))
  claim is_worried(childhood.memories[..=at], worry)
    and not is_worried(childhood.memories[..at], worry)

  (past, memory) = (childhood.memories[..at], childhood.memories[at])
  some(made) = memory.combination else return

  // A worry has one cause, which happens once, and it can't lift before it has begun.
  prove every row: Combination { row == made or row.outcome != :raises(worry) }
  prove every earlier in past { not came_to(earlier, :raises(worry)) }
  prove every i in 0..at { not came_to(childhood.memories[i], :settles(worry)) }
}

// Fears can hold each other up, but never in a ring. If there are any, the child is willing to
// pick up a thing that one of their riddles points to.
pub proof fn fears_never_lock_each_other_in(past: [Memory], fear: Worry) {
  require is_a_fear(fear) and is_worried(past, fear)
  claim any first: Worry {
    (one, other, _) = remedy_for(first)
    is_a_fear(first)
      and is_worried(past, first)
      and not (is_feared(past, one) and is_feared(past, other))
  }
}

// A grown child has found something that they don't fear, and that's still within reach.
pub proof fn something_may_be_taken(childhood: Childhood) {
  require childhood.homes.size == last_age
  claim any memory in childhood.memories {
    may_take(childhood.memories, childhood.homes[last_age - 1], memory.thing)
  }

  (memories, home) = (childhood.memories, childhood.homes[last_age - 1])
  prove is_a_full_year(memories, home, last_age)

  // A thing that's picked up in the last year is in reach and isn't feared, and no fear begins that
  // late.
  if memories.last() is some(last) and last.age == last_age { return }

  something_harmless_is_used_up(memories, home)
}

// Nobody fears these three things, and by now only two shelves are too high.
proof fn something_harmless_is_used_up(past: [Memory], home: Home) {
  require has_nothing_to_pick_up(past, home, last_age)
  claim may_take(past, home, :fiddle)
    or may_take(past, home, :seeds)
    or may_take(past, home, :letters)
}

// The table begins with the cures, in the notebook's order.
proof fn the_first_cure_wins(past: [Memory], memory: Memory, at_hand: [Thing], worry: Worry) {
  require is_the_combination(past, memory.age, memory.thing, at_hand, memory.combination)
  claim came_to(memory, :settles(worry))
    == (can_lift(past, memory.age, memory.thing, at_hand, worry) and every higher: Worry {
      Int(higher) >= Int(worry) or not can_lift(past, memory.age, memory.thing, at_hand, higher)
    })

  prove every other: Worry {
    can_lift(past, memory.age, memory.thing, at_hand, other)
      == can_make(past, memory.age, memory.thing, at_hand, Combination.all[Int(other)])
  }

  if memory.combination is some(made) {
    prove (made.outcome == :settles(worry)) == (Int(made) == Int(worry))
  }
}

proof fn both_are_at_hand(past: [Memory], memory: Memory, at_hand: [Thing], row: Combination) {
  require can_make(past, memory.age, memory.thing, at_hand, row)
  claim at_hand.has(row.first) and at_hand.has(row.second)
}
