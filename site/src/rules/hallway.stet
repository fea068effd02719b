// The childhoods that are kept, and which of them is open.
import json { Json }
import ./game { Game }
import ./growth { Age }
import ./looks { Look }

pub const most_kept = 12

// All that the parent has chosen for one child. The childhood follows from it.
pub data Upbringing { name: Text, look: Look, game: Game }
pub Upbringing is Json

pub fn Upbringing.new() -> Upbringing { Upbringing { name: "", look: :mop, game: Game() } }

pub type Number = Int where it >= 1

pub data Kept { number: Number, copied_from: Int? = none, upbringing: Upbringing }
pub Kept is Json

// `begun` counts every childhood that there has been, even those that have been painted over.
pub type Hallway { pub readonly begun: Int, pub readonly open: Int, pub readonly kept: List<Kept> }
  claim @kept.size <= most_kept
  claim any one in @kept { one.number == @open }
  claim every one in @kept { one.number <= @begun }
  // allow(slow-guard): there are twelve at most.
  claim every i, later in @kept {
    every earlier in @kept[..i] { earlier.number < later.number }
  }
  // A number is never reused.
  claim every method {
    @begun >= old @begun
      and every one in @kept { one.number > old @begun or (old self).has(one.number) }
  }
  // Nothing changes a childhood but playing it, and nothing removes one but painting over it.
  claim every method except [change_open, paint_over] {
    every one in old @kept { @kept.has(one) }
  }

pub Hallway is Json

pub fn Hallway.new(first: Upbringing = Upbringing()) -> Hallway {
  claim result.open == 1 and result.kept == [Kept { number: 1, upbringing: first }]

  Hallway { begun: 1, open: 1, kept: [Kept { number: 1, upbringing: first }] }
}

// Makes a hallway from what could be read of a damaged save. One whose number is taken gets
// another.
pub fn Hallway.salvaged(readable: [Kept], begun: Int, open: Int?) -> Hallway {
  claim result.begun >= begun
  claim if readable.size <= 12 {
    every one in readable {
      any kept in result.kept { kept.upbringing == one.upbringing }
    }
  }

  var last = max(0, begun), kept = List<Kept>()
  for one in readable { last = max(last, one.number) }

  for one in readable {
    if kept.size == most_kept { break }
    if kept.any(other => other.number == one.number) {
      last += 1
      kept.push(Kept { ..one, number: last })
    } else {
      kept.insert(kept.find_where(other => other.number > one.number) else kept.size, one)
    }
  }

  if kept.is_empty() {
    last += 1
    kept.push(Kept { number: last, upbringing: Upbringing() })
  }

  opened = kept.first_where(one => open == one.number) else kept[kept.size - 1]
  Hallway { begun: last, open: opened.number, kept }
}

pub fn Hallway.has(self, number: Int) -> Bool { @kept.any(one => one.number == number) }

pub fn Hallway.is_full(self) -> Bool { @kept.size == most_kept }

pub fn Hallway.place_of_open(self) -> Int {
  @kept.find_where(one => one.number == @open) else panic("the open childhood is kept")
}

pub fn Hallway.opened(self) -> read Upbringing {
  claim any one in @kept { one.number == @open and one.upbringing == result }

  @kept[@place_of_open()].upbringing
}

// Where in `kept` the childhood is that this one was copied from, unless it has been painted over.
pub fn Hallway.place_of_original(self, twin: Kept) -> Int? {
  claim (result is none) == every other in @kept { twin.copied_from != other.number }
  claim if result is some(place) {
    0 <= place < @kept.size and twin.copied_from == @kept[place].number
  }

  @kept.find_where(other => twin.copied_from == other.number)
}

pub fn Hallway.change_open(edit self, change: pure fn(edit Upbringing)) {
  claim @open == old @open and @kept.size == old @kept.size
  claim every i, one in old @kept {
    if one.number == @open {
      @kept[i] == Kept { ..one, upbringing: @kept[i].upbringing }
    } else {
      @kept[i] == one
    }
  }

  place = @place_of_open()
  change(edit @kept[place].upbringing)
}

pub fn Hallway.choose(edit self, number: Int) {
  claim @kept == old @kept and @open == if @has(number) { number } else { old @open }

  if @has(number) { @open = number }
}

// Returns false if the hallway is full.
pub fn Hallway.start_another(edit self) -> Bool {
  claim result == (old @kept.size < 12)
  claim if result {
    @open == old @begun + 1
      and @kept == old @kept + [Kept { number: @open, upbringing: Upbringing() }]
  } else {
    identical(self, old self)
  }

  @add(Upbringing())
}

// Adds and opens a copy of the open childhood, with the year at this age still to go by. Returns
// false if the hallway is full.
pub fn Hallway.do_differently(edit self, age: Age) -> Bool {
  require age <= @opened().game.years.size

  spec original = (old self).opened()
  claim result == (old @kept.size < 12)
  claim if result {
    @open == old @begun + 1
      and @kept
        == old @kept + [Kept { number: @open, copied_from: old @open, upbringing: @opened() }]
      and (@opened().name, @opened().look) == (original.name, original.look)
      and @opened().game.years == original.game.years[..age - 1]
      and @opened().game.home == original.game.years[age - 1]
  } else {
    identical(self, old self)
  }

  @add(Upbringing { ..@opened(), game: @opened().game.back_at(age) }, copied_from: @open)
}

fn Hallway.add(edit self, upbringing: Upbringing, copied_from: Int? = none) -> Bool {
  if @is_full() { return false }
  @begun += 1
  @open = @begun
  @kept.push(Kept { number: @begun, copied_from, upbringing })
  true
}

pub fn Hallway.paint_over(edit self, number: Int) {
  spec others = (old @kept).filter(one => one.number != number)

  claim if others.is_empty() {
    @open == old @begun + 1 and @kept == [Kept { number: @open, upbringing: Upbringing() }]
  } else {
    @kept == others
  }

  claim if number == old @open {
    every one in @kept { one.number <= @open }
  } else {
    @open == old @open
  }

  @kept.retain(one => one.number != number)
  if @kept.is_empty() {
    @begun += 1
    @kept.push(Kept { number: @begun, upbringing: Upbringing() })
  }

  if number == @open { @open = @kept[@kept.size - 1].number }
}
