// A room with everything that has been put in it.
import ../rules/house { Furniture, Home, Room }
import ../rules/things { Thing }
import ./movables { FurnitureArt, ThingArt }

// Each piece of furniture has its own patch of floor, which is the same in every room.
pub table spot_for(furniture: Furniture) -> Int {
  :stool  => 186
  :ladder => 230
}

pub view Contents(home: Home, room: Room) {
  for furniture in Furniture.all {
    if home.room_of(furniture) != room { continue }
    <g transform="translate({spot_for(furniture)} 0)"><FurnitureArt furniture={furniture}/></g>
  }
  for thing in Thing.all {
    shelf = home.shelf_of(thing)
    if shelf.room != room { continue }
    <g transform="translate({shelf.x} {-shelf.height})"><ThingArt thing={thing}/></g>
  }
}
