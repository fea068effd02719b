import ./house { Furniture, Move }
import ./memory { found_at }
import ./prose { plain_text }
import ./vocabulary { named_in }

// Makes each year's moves, and then lives that year.
pub fn raised_by(years: [List<Move>]) -> Childhood {
  var home = Home(), childhood = Childhood()
  for moves in years {
    for move in moves { home.apply(move) }
    childhood.live_a_year(home)
  }

  childhood
}

fn things_at(childhood: Childhood, age: Age) -> List<Thing> {
  childhood.memories_at(age).map(memory => memory.thing)
}

test "with no interests yet, a baby goes for the highest thing in reach" {
  expect things_at(raised_by([[]]), 1) == [:toolbox]
}

test "a thing that's left on the bed comes first" {
  expect things_at(raised_by([[:shelve(:fiddle, :bed)]]), 1) == [:fiddle]
}

test "the same shelves give another choice to a child with other interests" {
  musical = raised_by([[:shelve(:fiddle, :bed)], [:shelve(:fiddle, :wardrobe)]])
  dreamy = raised_by([[:shelve(:tales, :bed)], [:shelve(:tales, :toy_chest)]])
  expect musical.homes[1] == dreamy.homes[1]
  expect things_at(musical, 2) == [:seeds] and things_at(dreamy, 2) == [:paints]
  expect musical.memories[1].step == Furniture.stool
}

test "a thing is discovered once, and means something new at the next stage" {
  childhood = raised_by([[:shelve(:letters, :bed)], [], [], []])
  visits = childhood.memories.filter(memory => memory.thing == :letters)
  expect visits.map(memory => (Int(memory.age), memory.is_discovery)) == [(1, true), (4, false)]
  expect visits.map(memory => memory.interest()) == [:making, :faraway]
  expect found_at(childhood.memories, :letters) == 1
}

test "a year with nothing in reach leaves no memory" {
  moves: List<Move> = [
    :shelve(:tales, :ledge), :shelve(:paints, :over_bed), :shelve(:toolbox, :over_desk),
  ]
  expect raised_by([moves]).memories.is_empty()
}

test "the words of a memory never name a thing before it's found" (years: [[Move; 3]; 18]) {
  var seen = List<Thing>()
  for memory in raised_by(years.map(moves => moves.map(move => move))).memories {
    seen.push(memory.thing)
    named = named_in(plain_text(memory.story + memory.sequel))
    expect named.has(memory.thing) and named.all(thing => seen.has(thing))
  }
}
