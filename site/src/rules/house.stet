// The house, and where everything in it has been put.
import json { Json }
import ./things { Thing }

pub table Room | label: Str {
  bedroom      | "bedroom"
  study        | "study"
  kitchen      | "kitchen"
  parlor       | "front room"
}

// A shelf is any surface that holds one thing. Its x is measured from the room's left wall.
pub table Shelf  | room: Room | height: Int | x: Int | label: Str {
  toy_chest      | :bedroom   | 34          | 138    | "toy chest"
  bed            | :bedroom   | 48          | 72     | "bed"
  bedroom_sill   | :bedroom   | 110         | 200    | "bedroom windowsill"
  over_bed       | :bedroom   | 145         | 60     | "shelf over the bed"
  wardrobe       | :bedroom   | 185         | 306    | "wardrobe"
  desk           | :study     | 78          | 104    | "desk"
  low_bookshelf  | :study     | 133         | 300    | "middle bookshelf"
  over_desk      | :study     | 152         | 92     | "shelf over the desk"
  high_bookshelf | :study     | 179         | 300    | "high bookshelf"
  bookcase_top   | :study     | 225         | 300    | "top of the bookcase"
  crate          | :kitchen   | 28          | 34     | "apple crate"
  kitchen_table  | :kitchen   | 72          | 118    | "kitchen table"
  kitchen_sill   | :kitchen   | 118         | 196    | "kitchen windowsill"
  dresser        | :kitchen   | 158         | 300    | "dresser shelf"
  dresser_top    | :kitchen   | 220         | 300    | "top of the dresser"
  armchair       | :parlor    | 42          | 48     | "armchair"
  cabinet        | :parlor    | 100         | 126    | "cabinet"
  mantel         | :parlor    | 128         | 300    | "mantelpiece"
  alcove         | :parlor    | 165         | 204    | "alcove shelf"
  ledge          | :parlor    | 198         | 116    | "picture ledge"
}

// Lift is how much higher it puts a child who is old enough to climb it.
pub table Furniture | label: Str   | lift: Int | from_age: Int {
  stool             | "stool"      | 30        | 2
  ladder            | "stepladder" | 60        | 7
}

pub Room is Json
pub Shelf is Json

pub type Movable = thing(Thing) | furniture(Furniture)

pub fn Movable.label(self) -> Text {
  match self {
    :thing(thing) => thing.label
    :furniture(furniture) => furniture.label
  }
}

pub fn Movable.name(self) -> Text {
  match self {
    :thing(thing) => thing.name
    :furniture(furniture) => furniture.name
  }
}

pub type Move = shelve(Thing, Shelf) | carry(Furniture, Room)

pub fn Move.movable(self) -> Movable {
  match self {
    :shelve(thing, _) => :thing(thing)
    :carry(furniture, _) => :furniture(furniture)
  }
}

// The arrays are in the order of Thing's and Furniture's cases.
pub type Home { shelves: [Shelf; 14], rooms: [Room; 2] }
  // No two things share a shelf.
  claim every a in 0..14 {
    every b in 0..14 { a == b or @shelves[a] != @shelves[b] }
  }

pub Home is Json

// The house as it is before the first year.
pub fn Home.new() -> Home {
  Home {
    shelves: [
      :wardrobe, :kitchen_sill, :bookcase_top, :alcove, :dresser, :low_bookshelf, :high_bookshelf,
      :bedroom_sill, :cabinet, :desk, :mantel, :kitchen_table, :toy_chest, :dresser_top,
    ],
    rooms: [:kitchen, :parlor],
  }
}

pub fn Home.shelf_of(self, thing: Thing) -> Shelf { @shelves[Int(thing)] }

pub fn Home.room_of(self, furniture: Furniture) -> Room { @rooms[Int(furniture)] }

pub fn Home.thing_on(self, shelf: Shelf) -> Thing? {
  Thing.all.first_where(thing => @shelf_of(thing) == shelf)
}

pub fn Home.is_in_place(self, move: Move) -> Bool {
  match move {
    :shelve(thing, shelf) => @shelf_of(thing) == shelf
    :carry(furniture, room) => @room_of(furniture) == room
  }
}

// A thing that has none of these moves, but is on a shelf that one of them needs.
pub fn Home.in_the_way_of(self, moves: [Move]) -> Thing? {
  Thing.all.first_where(thing => {
    moves.all(move => move.movable() != :thing(thing))
      and moves.any(move => move is :shelve(_, shelf) and shelf == @shelf_of(thing))
  })
}

// A thing that's put on a full shelf changes places with what was there.
pub fn Home.apply(edit self, move: Move) {
  claim match move {
    :shelve(thing, shelf) => @shelf_of(thing) == shelf
    :carry(furniture, room) => @room_of(furniture) == room
  }

  // Nothing else moves.
  claim every other: Thing {
    was_on = (old self).shelf_of(other)
    @shelf_of(other) == match move {
      :shelve(thing, shelf) if other == thing => shelf
      :shelve(thing, shelf) if was_on == shelf => (old self).shelf_of(thing)
      else => was_on
    }
  }

  claim every other: Furniture {
    @room_of(other) == (old self).room_of(other) or move == :carry(other, @room_of(other))
  }

  match move {
    :shelve(thing, shelf) => match @shelves.find(shelf) {
      some(other) => @shelves.swap(Int(thing), other)
      none => @shelves[Int(thing)] = shelf
    }
    :carry(furniture, room) => @rooms[Int(furniture)] = room
  }
}

// Counts the things and the furniture that aren't where they were.
pub fn Home.changes_since(self, earlier: Home) -> Int {
  Thing.all.count(thing => @shelf_of(thing) != earlier.shelf_of(thing))
    + Furniture.all.count(furniture => @room_of(furniture) != earlier.room_of(furniture))
}

pub spec fn lists_the_changes(moves: [Move], before: Home, after: Home) -> Bool {
  (every thing: Thing, shelf: Shelf {
    moves.has(:shelve(thing, shelf))
      == (after.shelf_of(thing) == shelf and before.shelf_of(thing) != shelf)
  })
    and every piece: Furniture, room: Room {
      moves.has(:carry(piece, room))
        == (after.room_of(piece) == room and before.room_of(piece) != room)
    }
}

// Each thing and piece of furniture that isn't where it was, with the place that it has gone to.
pub fn Home.moves_since(self, earlier: Home) -> List<Move> {
  claim lists_the_changes(result, earlier, self)

  things = Thing.all.filter(thing => @shelf_of(thing) != earlier.shelf_of(thing))
  pieces = Furniture.all.filter(piece => @room_of(piece) != earlier.room_of(piece))
  shelved = things.map(thing => Move.shelve(thing, @shelf_of(thing)))
  carried = pieces.map(piece => Move.carry(piece, @room_of(piece)))
  prove every thing: Thing {
    things.has(thing) == (@shelf_of(thing) != earlier.shelf_of(thing))
  } by {
    prove Thing.all.has(thing)
  }

  shelved + carried
}

pub proof fn the_same_places_are_the_same_house(one: Home, other: Home) {
  require every thing: Thing { one.shelf_of(thing) == other.shelf_of(thing) }
  require every piece: Furniture { one.room_of(piece) == other.room_of(piece) }
  claim one == other
}
