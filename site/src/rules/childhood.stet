// A childhood is the house as it stood each year, and what the child made of it. The brief's rules
// are claims on this type, so no code can make a childhood that breaks them.
import ./combinations { Combination }
import ./curiosity { choose }
import ./growth { Age, height_at, last_age, stage_at }
import ./house { Furniture, Home }
import ./meaning { meaning_of }
import ./memory { Memory, found_at, found_before }
import ./mind { combine, is_afraid_of }
import ./prose { Piece, tell }
import ./reach { can_reach, step_for }
import ./rulebook {
  came_to, can_lift, can_make, found_and_in_reach, gets_to, has_nothing_to_pick_up, is_a_fear,
  is_feared, is_found, is_the_choice, is_the_combination, is_worried, may_pick_up, may_take,
  remedy_for, things_a_year,
}
import ./sequels { sequel_of }
import ./things { Thing }
import ./worries { Worry }

part worrying

spec fn mentions_only_finds(passage: [Piece], past: [Memory], in_hand: Thing) -> Bool {
  every piece in passage {
    if piece.thing is some(thing) { thing == in_hand or is_found(past, thing) }
  }
}

spec fn combines_by_the_rules(past: [Memory], home: Home, memory: Memory) -> Bool {
  opaque

  at_hand = found_and_in_reach(past, home, memory.age, memory.thing)
  is_the_combination(past, memory.age, memory.thing, at_hand, memory.combination)
}

// A year has all the things that there's time for, unless nothing was left to pick up.
spec fn is_a_full_year(memories: [Memory], home: Home, age: Age) -> Bool {
  opaque

  count = memories.count(memory => memory.age == age)
  so_far = memories.filter(memory => memory.age <= age)
  count == things_a_year(age)
    or (count < things_a_year(age) and has_nothing_to_pick_up(so_far, home, age))
}

pub type Childhood { pub readonly homes: List<Home>, pub readonly memories: List<Memory> }
  claim @homes.size <= last_age
  // Each thing was where the parent had put it that year, and the child could get to it.
  claim every memory in @memories {
    memory.age <= @homes.size
      and memory.shelf == @homes[memory.age - 1].shelf_of(memory.thing)
      and gets_to(@homes[memory.age - 1], memory.age, memory.shelf, memory.step)
  }
  // Each thing was the child's own choice, given the memories before it.
  claim every i, memory in @memories {
    is_the_choice(@memories[..i], @homes[memory.age - 1], memory.age, memory.thing)
  }
  // Each thing combined just as the rules say, given the memories before it.
  claim every i, memory in @memories {
    combines_by_the_rules(@memories[..i], @homes[memory.age - 1], memory)
  }
  // Each year has one thing, or two from 4 to 12, if there were that many to pick up.
  claim every age in 1..=@homes.size { is_a_full_year(@memories, @homes[age - 1], age) }
  // Memories are in order of age.
  claim every i, later in @memories {
    every earlier in @memories[..i] { earlier.age <= later.age }
  }
  // A thing's first memory is its discovery, and no other is.
  claim every i, later in @memories {
    later.is_discovery == every earlier in @memories[..i] { earlier.thing != later.thing }
  }
  // A memory mentions only its own thing, and those of earlier memories.
  claim every i, memory in @memories {
    mentions_only_finds(memory.story, @memories[..i], memory.thing)
      and mentions_only_finds(memory.sequel, @memories[..i], memory.thing)
  }

pub fn Childhood.new() -> Childhood { Childhood { homes: [], memories: [] } }

pub fn Childhood.memories_at(self, age: Age) -> List<Memory> {
  @memories.filter(memory => memory.age == age)
}

pub fn Childhood.live_a_year(edit self, home: Home) {
  require @homes.size < last_age
  claim @homes == old @homes + [home]

  // The past is never rewritten.
  claim @memories.size >= old @memories.size and @memories[..old @memories.size] == old @memories

  // A year is empty only if there was nothing to choose.
  claim (@memories.size == old @memories.size)
    == has_nothing_to_pick_up(old @memories, home, @homes.size)
  claim every memory in @memories[old @memories.size..] { memory.age == @homes.size }

  @homes.push(home)
  age: Age = @homes.size
  for _ in 0..stage_at(age).attention {
    thing = choose(@memories, home, age) else break
    @memories.push(investigate(@memories, home, age, thing))
  }
}

// The memories that a year in this home would add. There are none once the child has grown up.
pub fn Childhood.next_year(self, home: Home) -> List<Memory> {
  if @homes.size == last_age { return [] }
  a_year_on(self, home).memories[@memories.size..]
}

pub fn a_year_on(childhood: Childhood, home: Home) -> Childhood {
  require childhood.homes.size < last_age

  var older = copy childhood
  older.live_a_year(home)
  older
}

fn investigate(past: [Memory], home: Home, age: Age, thing: Thing) -> Memory {
  proved require can_reach(home, age, home.shelf_of(thing))
  claim mentions_only_finds(result.story, past, thing)
  claim mentions_only_finds(result.sequel, past, thing)
  claim combines_by_the_rules(past, home, result)

  shelf = home.shelf_of(thing)
  meaning = meaning_of(thing, stage_at(age))
  at_hand = things_at_hand(past, home, age, thing)
  welcome = at_hand.filter(other => not is_afraid_of(past, other))
  combination = combine(past, age, thing, at_hand)
  Memory {
    age,
    thing,
    shelf,
    step: step_for(home, age, shelf),
    is_discovery: past.all(memory => memory.thing != thing),
    story: tell([meaning.story, meaning.echo], welcome),
    combination,
    sequel: if combination is some(made) { tell([sequel_of(made)], at_hand) } else { [] },
  }
}

// The things that a memory of `in_hand` may bring in. One that has been put out of reach again is
// left out, or the child would be playing with it on the top shelf.
fn things_at_hand(past: [Memory], home: Home, age: Age, in_hand: Thing) -> List<Thing> {
  claim result == found_and_in_reach(past, home, age, in_hand)

  Thing.all.filter(thing => {
    is_known = thing == in_hand or past.any(memory => memory.thing == thing)
    is_known and can_reach(home, age, home.shelf_of(thing))
  })
}

// The childhood that these homes give, one for each year.
pub fn raised_in(homes: [Home]) -> Childhood {
  require homes.size <= last_age
  claim result.homes == homes
  claim never panics except [prose.parse_mention]

  var childhood = Childhood()
  for home in homes { childhood.live_a_year(home) }

  childhood
}

// The page works the whole childhood out afresh after each year. That gives the same childhood as
// before, with that year lived.
pub proof fn one_more_year(homes: [Home], home: Home) {
  require homes.size < last_age
  claim if raised_in(homes) returns before
      and raised_in(homes + [home]) returns after
      and a_year_on(before, home) returns older {
    after == older
  }

  prove every i in 0..=homes.size {
    identical(
      raised_in.given(homes).after(i).childhood,
      raised_in.given(homes + [home]).after(i).childhood,
    )
  }
}

// The first years give the same memories, whatever comes after them.
pub proof fn later_years_change_nothing(homes: [Home], count: Int) {
  require 0 <= count <= homes.size <= last_age
  claim if raised_in(homes) returns whole and raised_in(homes[..count]) returns early {
    early.memories == whole.memories.filter(memory => memory.age <= count)
  }

  prove every i in 0..=count {
    identical(
      raised_in.given(homes).after(i).childhood,
      raised_in.given(homes[..count]).after(i).childhood,
    )
  }

  if raised_in(homes) returns _ { a_year_adds_only_its_own(homes, count, homes.size) }
}

proof fn a_year_adds_only_its_own(homes: [Home], count: Int, lived: Int) {
  require 0 <= count <= lived <= homes.size <= last_age
  require raised_in(homes) returns _
  claim raised_in.given(homes).after(lived).childhood.memories.filter(memory => memory.age <= count)
    == raised_in.given(homes).after(count).childhood.memories

  now = raised_in.given(homes).after(lived).childhood
  prove now.homes.size == lived
  if lived > count {
    a_year_adds_only_its_own(homes, count, lived - 1)
    before = raised_in.given(homes).after(lived - 1).childhood
    added = now.memories[before.memories.size..]
    prove now.memories == before.memories + added
    prove added.filter(memory => memory.age <= count).is_empty()
  }
}

// What a parent counts on, in plain numbers that don't come from the rule of reach.
pub proof fn a_high_shelf_is_safe(childhood: Childhood) {
  // No toddler gets at anything that's a meter and a half up, however the furniture is left.
  claim every memory in childhood.memories { memory.age > 3 or memory.shelf.height < 150 }

  // In a room with nothing to climb, nobody gets at anything that's 40 cm over their head.
  claim every memory in childhood.memories {
    memory.shelf.height < height_at(memory.age) + 40 or any furniture: Furniture {
      childhood.homes[memory.age - 1].room_of(furniture) == memory.shelf.room
    }
  }
}

// The age that the page gives for a thing is that of its discovery, and no memory of it is older.
pub proof fn the_recorded_age_is_right(childhood: Childhood) {
  claim every memory in childhood.memories {
    found_at(childhood.memories, memory.thing) is some(first)
      and first <= memory.age
      and (first == memory.age or not memory.is_discovery)
  }
}

// The other things that a memory's picture may show are just those of earlier memories.
pub proof fn a_picture_has_only_finds(childhood: Childhood, at: Int, thing: Thing) {
  require 0 <= at < childhood.memories.size

  spec memories = childhood.memories
  claim found_before(memories, memories[at]).has(thing) == is_found(memories[..at], thing)

  (past, memory) = (memories[..at], memories[at])

  // No memory is repeated, so the search for this one finds its own place.
  prove may_pick_up(past, childhood.homes[memory.age - 1], memory.age, memory.thing)
  prove every earlier in past { earlier != memory }
  prove memories.find(memory) == at
  if past.find_where(earlier => earlier.thing == thing) is some(first) {
    prove memories[first].is_discovery
    prove past.filter(earlier => earlier.is_discovery).has(past[first])
  }
}
