// A room with everything that has been put in it.
import ../rules/house { Furniture, Home, Room, Shelf }
import ../rules/things { Thing }
import ./movables { FurnitureArt, ThingArt }

// Each piece of furniture has its own patch of floor, which is the same in every room.
pub table spot_for(furniture: Furniture) -> Int {
  :stool  => 186
  :ladder => 230
}

pub view Contents(
  home: Home,
  room: Room,
  things: [Thing] = Thing.all,
  pieces: [Furniture] = Furniture.all,
) {
  for furniture in pieces {
    if home.room_of(furniture) != room { continue }
    <g transform="translate({spot_for(furniture)} 0)"><FurnitureArt furniture={furniture}/></g>
  }
  for thing in things {
    shelf = home.shelf_of(thing)
    if shelf.room != room { continue }
    <g transform="translate({shelf.x} {-shelf.height})"><ThingArt thing={thing}/></g>
  }
}

// Where the child stands to get at a shelf, which is beside it, toward the middle of the room.
pub fn standing_spot(shelf: Shelf) -> Int {
  if shelf.x > 190 { shelf.x - 36 } else { shelf.x + 36 }
}

pub view Sparkles(x: Int, base: Int) {
  <g class="sparkles" transform="translate({x} {-base})">
    for (across, up, size) in [(-22, 32, 1.0), (22, 38, 0.8), (26, 14, 0.6)] key across {
      <path
        transform="translate({across} {-up}) scale({size})"
        d="M 0 -8 q 1 7 8 8 q -7 1 -8 8 q -1 -7 -8 -8 q 7 -1 8 -8"
      />
    }
  </g>
}
