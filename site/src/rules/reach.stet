// What height and furniture allow.
import ./growth { Age, stretch_at }
import ./house { Furniture, Home, Room, Shelf }
import ./rulebook { gets_to, is_in_reach }
import ./things { Thing }

// What this furniture adds in a room, which is nothing if it's elsewhere or too hard to climb.
fn lift_from(furniture: Furniture, home: Home, age: Age, room: Room) -> Int {
  if home.room_of(furniture) == room and age >= furniture.from_age { furniture.lift } else { 0 }
}

// The highest that the child can get in a room. Furniture can't be stacked.
pub fn reach_in(home: Home, age: Age, room: Room) -> Int {
  claim result - stretch_at(age)
    == if age >= 7 and home.room_of(:ladder) == room {
      60
    } else if age >= 2 and home.room_of(:stool) == room {
      30
    } else {
      0
    }

  stretch_at(age) + max(lift_from(:stool, home, age, room), lift_from(:ladder, home, age, room))
}

pub fn can_reach(home: Home, age: Age, shelf: Shelf) -> Bool {
  claim result == is_in_reach(home, age, shelf)

  shelf.height <= reach_in(home, age, shelf.room)
}

// How far a thing is above the child's reach. It's within reach if that's zero or less.
pub fn gap_to(home: Home, age: Age, thing: Thing) -> Int {
  claim (result <= 0) == is_in_reach(home, age, home.shelf_of(thing))

  shelf = home.shelf_of(thing)
  shelf.height - reach_in(home, age, shelf.room)
}

pub fn just_out_of_reach(home: Home, age: Age) -> Thing? {
  Thing.all.filter(thing => gap_to(home, age, thing) > 0).min_by(thing => gap_to(home, age, thing))
}

// The lowest furniture that will do, or none if the floor will.
pub fn step_for(home: Home, age: Age, shelf: Shelf) -> Furniture? {
  proved require can_reach(home, age, shelf)
  claim gets_to(home, age, shelf, result)
  claim (result is none) == gets_to(home, age, shelf, none)
  claim result != Furniture.ladder or not gets_to(home, age, shelf, Furniture.stool)

  gap = shelf.height - stretch_at(age)
  if gap <= 0 { return none }
  if gap <= lift_from(:stool, home, age, shelf.room) { :stool } else { :ladder }
}
