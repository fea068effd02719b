// A second hallway, written from README.md, which checks the real one's copies, partings, scrapbook
// and "Same as last time". It keeps each year as the model child lived it, and must never call the
// code that it checks.
import json
import random
import ./combinations { Combination }
import ./farewell { calling_of_points }
import ./hallway { Hallway }
import ./house { Furniture, Home, Move }
import ./last_time { do_as_last_time, moves_last_time }
import ./lives { lives_in, parting_age }
import ./model { Model }
import ./samples { moves_from }
import ./scrapbook { callings_seen, combinations_seen }
import ./things { Thing }

data Year { home: Home, child: Model, events: List<(Thing, Combination?)> }
data Frame { name: Text = "", from: Int? = none, years: List<Year> = [], home: Home = Home() }

// A childhood's place in the list is its number, less one. Painting over it leaves a gap.
data PlainHallway { frames: List<Frame?> = [Frame {}], open: Int = 1 }

fn PlainHallway.numbers(self) -> List<Int> {
  var numbers = List<Int>()
  for i, frame in @frames {
    if frame is not none { numbers.push(i + 1) }
  }

  numbers
}

fn PlainHallway.frame(self, number: Int) -> Frame { @frames[number - 1] else panic("it's kept") }

fn PlainHallway.add(edit self, frame: Frame) -> Bool {
  if @numbers().size >= 12 { return false }
  @frames.push(frame)
  @open = @frames.size
  true
}

fn PlainHallway.paint_over(edit self, number: Int) {
  @frames[number - 1] = none
  if number != @open { return }
  if @numbers().last() is some(highest) { @open = highest } else { _ = @add(Frame {}) }
}

fn Frame.pass_a_year(edit self) {
  if @years.size == 18 { return }
  var child = @years.last()?.child else Model {}
  events = child.live(@home).map(event => (event.thing, event.combination))
  @years.push(Year { home: @home, child, events })
}

fn differences(before: Home, after: Home) -> List<Move> {
  var moves = List<Move>()
  for thing in Thing.all {
    shelf = after.shelf_of(thing)
    if shelf != before.shelf_of(thing) { moves.push(:shelve(thing, shelf)) }
  }

  for furniture in [Furniture.stool, Furniture.ladder] {
    room = after.room_of(furniture)
    if room != before.room_of(furniture) { moves.push(:carry(furniture, room)) }
  }

  moves
}

fn PlainHallway.last_time(self) -> List<Move>? {
  frame = @frame(@open)
  original = try @frames[(try frame.from) - 1]
  homes = [Home()] + original.years.map(year => year.home)
  differences(try homes.get(frame.years.size), try homes.get(frame.years.size + 1))
}

// Writes down where everything would be. That's no house if two things would share a shelf.
fn Frame.make_together(edit self, moves: [Move]) {
  var shelves = Thing.all.map(thing => @home.shelf_of(thing))
  var rooms = Furniture.all.map(furniture => @home.room_of(furniture))
  for move in moves {
    match move {
      :shelve(thing, shelf) => shelves[Int(thing)] = shelf
      :carry(furniture, room) => rooms[Int(furniture)] = room
    }
  }

  if Set.of(shelves).size < 14 { return }
  home = json.decode<Home>("\{\"shelves\":{json.encode(shelves)},\"rooms\":{json.encode(rooms)}}")
  if differences(@years.last()?.home else Home(), home).size <= 3 { @home = home }
}

// Lives up to nine years, and leaves the next one half arranged.
fn play_on(edit hallway: Hallway, edit frame: Frame, seed: Int) {
  frame.name = "Child {seed}"
  hallway.change_open(open => open.name = "Child {seed}")
  for i, moves in moves_from(seed)[..seed % 10 + 1] {
    if i > 0 {
      hallway.change_open(open => open.game.pass_a_year())
      frame.pass_a_year()
    }

    for move in moves[..seed % 4] {
      is_allowed = hallway.opened().game.allows(move)
      hallway.change_open(open => { _ = open.game.rearrange(move) })
      if is_allowed { frame.home.apply(move) }
    }
  }
}

fn expect_alike(hallway: Hallway, plain: PlainHallway) {
  lives = lives_in(hallway)
  expect hallway.open == plain.open
  expect lives.map(life => Int(life.kept.number)) == plain.numbers()
  var combinations = Map<Combination, (Int, Int)>(), callings = Map<Text, Int>()
  for life in lives {
    (number, upbringing) = (Int(life.kept.number), life.kept.upbringing)
    frame = plain.frame(number)
    expect upbringing.name == frame.name and upbringing.game.home == frame.home
    expect upbringing.game.years == frame.years.map(year => year.home)
    for i, year in frame.years {
      for (_, made) in year.events {
        _ = combinations.get_or_insert(made else continue, (number, i + 1))
      }

      if i == 17 {
        _ = callings.get_or_insert(calling_of_points(year.child.points), number)
      }
    }

    from = if frame.from is some(from) and plain.numbers().has(from) { some(from) } else { none }
    place = hallway.place_of_original(life.kept)
    expect place.map(at => Int(lives[at].kept.number)) == from
    original = lives[place else continue]
    theirs = plain.frame(original.kept.number).years
    is_different = List.filled_by(
      min(theirs.size, frame.years.size),
      i => theirs[i].events != frame.years[i].events,
    )
    expect parting_age(original.childhood, life.childhood).map(age => age - 1)
      == is_different.find(true)
  }

  expect Map.of(combinations_seen(lives), seen => (seen.combination, (seen.number, Int(seen.age))))
    == combinations
  expect Map.of(callings_seen(lives), seen => (seen.calling, seen.number)) == callings
}

test "the hallway and its scrapbook agree with a plain list" (seed: u16) {
  var rng = random.new(seed), hallway = Hallway(), plain = PlainHallway {}

  // Some of these hallways fill up, and some are emptied.
  painting = seed % 3 * 3
  for _ in 0..50 {
    var frame = plain.frame(plain.open)
    some_number = plain.numbers()[rng.below(plain.numbers().size)]
    match rng.below(11 + painting) {
      0 => expect hallway.start_another() == plain.add(Frame {})
      1..=3 => {
        if frame.years.is_empty() { continue }
        gone_by = rng.below(frame.years.size)
        twin = Frame {
          name: frame.name,
          from: plain.open,
          years: frame.years[..gone_by],
          home: frame.years[gone_by].home,
        }

        expect hallway.do_differently(gone_by + 1) == plain.add(twin)
      }
      4 => {
        hallway.choose(some_number)
        plain.open = some_number
      }
      5..=9 => {
        play_on(edit hallway, edit frame, rng.below(100_000))
        plain.frames[plain.open - 1] = frame
      }
      else => {
        hallway.paint_over(some_number)
        plain.paint_over(some_number)
      }
    }

    expect moves_last_time(hallway) == plain.last_time()
    if rng.below(2) == 0 {
      do_as_last_time(edit hallway)
      var pressed = plain.frame(plain.open)
      if plain.last_time() is some(moves) { pressed.make_together(moves) }
      expect hallway.opened().game.home == pressed.home
      plain.frames[plain.open - 1] = pressed
    }

    if rng.below(5) == 0 { expect_alike(hallway, plain) }
  }

  expect_alike(hallway, plain)
}
