import codec
import sha256 { Sha256 }
import ./forecast { forecast_for }
import ./growth { Stage }
import ./house { Move, Shelf }
import ./meaning { Interest }
import ./mind { open_worries, strength }
import ./model { Event, Model }
import ./prose { parse, plain_text }
import ./samples { moves_from, raised_by }
import ./vocabulary { marked_in, named_in }

fn things_at(childhood: Childhood, age: Age) -> List<Thing> {
  childhood.memories_at(age).map(memory => memory.thing)
}

test "with no interests yet, a baby goes for the highest thing in reach" {
  expect things_at(raised_by([[]]), 1) == [:toolbox]
}

test "a thing that's left on the bed comes first" {
  expect things_at(raised_by([[:shelve(:fiddle, :bed)]]), 1) == [:fiddle]
}

test "the same shelves give another choice to a child with other interests" {
  musical = raised_by([[:shelve(:fiddle, :bed)], [:shelve(:fiddle, :wardrobe)]])
  dreamy = raised_by([[:shelve(:tales, :bed)], [:shelve(:tales, :toy_chest)]])
  expect musical.homes[1] == dreamy.homes[1]
  expect things_at(musical, 2) == [:seeds] and things_at(dreamy, 2) == [:paints]
  expect musical.memories[1].step == Furniture.stool
}

test "a thing is discovered once, and means something new at the next stage" {
  childhood = raised_by([[:shelve(:letters, :bed)], [], [], []])
  visits = childhood.memories.filter(memory => memory.thing == :letters)
  expect visits.map(memory => (Int(memory.age), memory.is_discovery)) == [(1, true), (4, false)]
  expect visits.map(memory => memory.interest()) == [:making, :faraway]
  expect found_at(childhood.memories, :letters) == 1
}

test "a year with nothing in reach leaves no memory" {
  moves: List<Move> = [
    :shelve(:tales, :ledge), :shelve(:paints, :over_bed), :shelve(:toolbox, :over_desk),
  ]
  expect raised_by([moves]).memories.is_empty()
}

test "the words of a memory never name a thing before it's found" (years: [[Move; 3]; 18]) {
  var seen = List<Thing>()
  for memory in raised_by(years.map(moves => moves.map(move => move))).memories {
    seen.push(memory.thing)
    named = named_in(plain_text(memory.story + memory.sequel))
    expect named.has(memory.thing) and named.all(thing => seen.has(thing))
  }
}

test "leaving the letters on the bed at eleven brings June home" {
  var years = List.filled(18, List<Move>())
  expect found_at(raised_by(years).memories, :letters) is none

  years[10].push(:shelve(:letters, :bed))
  thread = raised_by(years).memories.filter_map(memory => {
    made = try memory.combination
    if made.involves(:letters) { "{memory.age} {made.name}" } else { none }
  })

  expect thread == ["11 postmarks", "13 twelfth_letter", "17 sand", "18 june_comes"]
}

test "a thing that's put back out of reach combines with nothing" {
  expect raised_by([[], [], [], []]).memories[3].worry() is some(:sea)
  spared = raised_by([[], [], [], [:shelve(:radio, :ledge)]]).memories[3]
  expect spared.thing == :shell and spared.combination is none
}

// Only the arrangements are saved, so if this digest changes, saved childhoods are being retold.
test "the same arrangements give the childhoods that they always have" {
  var events = Sha256()
  for seed in 0..200 {
    for memory in raised_by(moves_from(seed)).memories {
      events.add("{memory.age} {memory.thing.name} {memory.combination?.name else "alone"}\n")
    }
  }

  expect codec.hex(events.digest())
    == "e601f0b5f0d4f438260981dc2c0329b3fb06bd560e7b3d0deffb25f3edcb70e8"
}

// The rulebook and the model read these tables too, so nothing else would notice a slip in a figure
// that those 200 childhoods don't turn on.
test "the tables that childhoods are worked out from are as they always were" {
  var figures = Sha256()
  for age in 1..=last_age { figures.add("{height_at(age)}\n") }
  for shelf in Shelf.all {
    figures.add("{shelf.name} {shelf.room.name} {shelf.height}\n")
  }

  for thing in Thing.all {
    interests = Stage.all.map(stage => meaning_of(thing, stage).interest.name).join(" ")
    figures.add("{thing.name} {Home().shelf_of(thing).name} {interests}\n")
  }

  for row in Combination.all {
    outcome = match row.outcome {
      :kindles(interest) => "kindles {interest.name}"
      :raises(worry) => "raises {worry.name}"
      :settles(worry) => "settles {worry.name}"
    }

    figures.add("{row.name} {row.first.name} {row.second.name} {row.from} {row.until} {outcome}\n")
  }

  expect codec.hex(figures.digest())
    == "0cce031cfedc73680a56d9ec551c8ad4a5df8de4f226bee55db004899154d7fb"
}

fn expect_to_recall(memory: Memory, event: Event, stage: Stage) {
  expect (memory.thing, memory.step, memory.is_discovery, memory.combination)
    == (event.thing, event.step, event.is_discovery, event.combination)

  meaning = meaning_of(event.thing, stage)
  var story = parse(meaning.story)
  echo = parse(meaning.echo)
  if not echo.is_empty() and marked_in(echo).all(thing => event.company.has(thing)) {
    story += [Piece { words: " " }] + echo
  }

  expect memory.story == story
  expect memory.sequel == if event.combination is some(made) { parse(sequel_of(made)) } else { [] }
}

// Raises both children in the same homes, as the page does, and returns the combinations made.
fn compare_with_model(years: [List<Move>]) -> List<Combination> {
  var home = Home(), childhood = Childhood(), model = Model {}
  for moves in years {
    for move in moves { home.apply(move) }
    coming = childhood.next_year(home)
    for worry in model.worries() {
      expect forecast_for(childhood.memories, coming, model.age + 1, worry)
        == model.forecast(home, worry)
    }

    events = model.live(home)
    childhood.live_a_year(home)
    expect childhood.memories_at(model.age) == coming and coming.size == events.size
    for i, memory in coming { expect_to_recall(memory, events[i], model.stage) }

    past = childhood.memories
    expect open_worries(past) == model.worries()
    expect Interest.all.map(interest => strength(past, interest)) == model.points[..]
    for thing in Thing.all {
      expect is_afraid_of(past, thing) == model.fears(thing)
      expect found_at(past, thing) == model.found.get(thing)
    }
  }

  expect raised_in(childhood.homes) == childhood
  model.made
}

test "a drawn childhood goes as README.md says" (years: [[Move; 3]; 18]) {
  _ = compare_with_model(years.map(moves => moves.map(move => move)))
}

test "so do 200 more, which between them make every combination" {
  set_time_limit(120s)
  var made = List<Combination>()
  for seed in 0..200 { made += compare_with_model(moves_from(seed)) }
  expect Combination.all.filter(combination => not made.has(combination)) == []
}
