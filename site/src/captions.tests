import ./rules/growth { last_age }
import ./rules/house { Move }
import ./rules/samples { raised_by }

test "what's said of each thing is borne out by what the child then does" (years: [[Move; 3]; 18]) {
  whole = raised_by(years.map(moves => moves.map(move => move)))
  for age in 1..=last_age {
    home = whole.homes[age - 1]
    past = whole.memories.filter(memory => memory.age < age)
    for thing in Thing.all {
      status = thing_status(past, whole.memories_at(age), home, age, thing)
      next = whole.memories[past.size..].first_where(memory => memory.thing == thing)
      if next is some(memory) and memory.age == age {
        expect status.ends_with("it's about {memory.interest().label.lower_ascii()}.")
        continue
      }

      is_in_reach = gap_to(home, age, thing) <= 0
      expect status.contains("Out of reach") == not is_in_reach
      expect status.contains("Too frightening") == (is_in_reach and is_afraid_of(past, thing))
      if next is some(memory) {
        expect not status.contains("said all that it has to say")
        for later in memory.age + 1..=last_age { expect not status.contains("new at {later}.") }
      }
    }
  }
}
