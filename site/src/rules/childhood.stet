// A childhood is the house as it stood each year, and what the child made of it. The brief's rules
// are claims on this type, so no code can make a childhood that breaks them.
import ./curiosity { choose }
import ./growth { Age, last_age, stage_at }
import ./house { Home }
import ./meaning { meaning_of }
import ./memory { Memory }
import ./prose { Piece, tell }
import ./reach { can_reach, gets_to, step_for }
import ./things { Thing }

spec fn is_found(memories: [Memory], thing: Thing) -> Bool {
  any memory in memories { memory.thing == thing }
}

spec fn mentions_only_finds(passage: [Piece], memories: [Memory]) -> Bool {
  every piece in passage {
    if piece.thing is some(thing) { is_found(memories, thing) }
  }
}

pub type Childhood { pub readonly homes: List<Home>, pub readonly memories: List<Memory> }
  claim @homes.size <= last_age
  // Each thing was where the parent had put it that year, and the child could get to it.
  claim every memory in @memories {
    memory.age <= @homes.size
      and memory.shelf == @homes[memory.age - 1].shelf_of(memory.thing)
      and gets_to(@homes[memory.age - 1], memory.age, memory.shelf, memory.step)
  }
  // Memories are in order of age.
  claim every i, later in @memories {
    every earlier in @memories[..i] { earlier.age <= later.age }
  }
  // A thing's first memory is its discovery, and no other is.
  claim every i, later in @memories {
    later.is_discovery == every earlier in @memories[..i] { earlier.thing != later.thing }
  }
  // A memory mentions only what had been found by then.
  claim every i, memory in @memories { mentions_only_finds(memory.story, @memories[..i + 1]) }

pub fn Childhood.new() -> Childhood { Childhood { homes: [], memories: [] } }

pub fn Childhood.memories_at(self, age: Age) -> List<Memory> {
  @memories.filter(memory => memory.age == age)
}

pub fn Childhood.live_a_year(edit self, home: Home) {
  require @homes.size < last_age
  claim @homes == old @homes + [home]

  // The past is never rewritten.
  claim @memories.size >= old @memories.size and @memories[..old @memories.size] == old @memories

  @homes.push(home)
  age: Age = @homes.size
  for _ in 0..stage_at(age).attention {
    thing = choose(@memories, home, age) else break
    @memories.push(investigate(@memories, home, age, thing))
  }
}

fn investigate(past: [Memory], home: Home, age: Age, thing: Thing) -> Memory {
  proved require can_reach(home, age, home.shelf_of(thing))

  shelf = home.shelf_of(thing)
  meaning = meaning_of(thing, stage_at(age))
  known = past.map(memory => memory.thing) + [thing]
  Memory {
    age,
    thing,
    shelf,
    step: step_for(home, age, shelf),
    is_discovery: past.all(memory => memory.thing != thing),
    story: tell([meaning.story, meaning.echo], known),
  }
}

// The childhood that these homes give, one for each year.
pub fn raised_in(homes: [Home]) -> Childhood {
  require homes.size <= last_age
  claim result.homes == homes

  var childhood = Childhood()
  for home in homes { childhood.live_a_year(home) }

  childhood
}
