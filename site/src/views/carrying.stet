// Dragging a thing or a piece of furniture to its new place.
import page
import extra/sortable/dragging { Point }
import ../art/movables { FurnitureArt, ThingArt }
import ../art/rooms { room_height, room_width }
import ../play
import ../rules/house { Movable, Move, Room, Shelf }

// A thing that's let go farther than this from every shelf goes back where it was.
const catching_distance = 50.0

// The middle of a thing is about this far above its shelf.
const thing_middle = 18

pub live drag = dragging.drag<Movable>(
  on.lift: play.pick_up(value),
  on.follow: take_aim(),
  on.drop: drop(),
  on.cancel: give_up(),
)

// What letting go would do.
pub var aim: Move? = none

// What's on the shelf that's being aimed at.
pub live displaced: Movable? = if @aim is some(:shelve(_, shelf)) {
  play.home.thing_on(shelf).map(thing => Movable.thing(thing))
} else {
  none
}

fn take_aim() { @aim = move_at(@drag.pointer) }

fn drop() {
  move = move_at(@drag.pointer)
  give_up()
  play.rearrange(move else return)
}

fn give_up() {
  @aim = none
  play.put_down()
}

fn move_at(pointer: Point) -> Move? {
  held = try play.held

  // In a narrow window, the year's controls float over the house.
  if is_inside(pointer, try page.rect("#controls")) { return none }
  for room in Room.all {
    box = try page.rect("#room-{room.name}")
    if not is_inside(pointer, box) { continue }
    (x, y) = (pointer.x - box.x, pointer.y - box.y)
    scale = F64(room_width) / box.width
    return match held {
      :furniture(furniture) => :carry(furniture, room)
      :thing(thing) => :shelve(thing, try shelf_near(room, x * scale, F64(room_height) - y * scale))
    }
  }

  none
}

fn is_inside(pointer: Point, box: page.Rect) -> Bool {
  0.0 <= pointer.x - box.x < box.width and 0.0 <= pointer.y - box.y < box.height
}

fn shelf_near(room: Room, x: F64, height: F64) -> Shelf? {
  Shelf.all
    .filter(shelf => shelf.room == room and distance(shelf, x, height) <= catching_distance)
    .min_by(shelf => distance(shelf, x, height))
}

fn distance(shelf: Shelf, x: F64, height: F64) -> F64 {
  (across, up) = (x - F64(shelf.x), height - F64(shelf.height + thing_middle))
  (across * across + up * up).sqrt()
}

// Whatever is being dragged, under the pointer.
pub view Carried() {
  if not @drag.is_lifted { return }
  <svg
    class="ink carried"
    viewBox="-30 -62 60 64"
    aria-hidden="true"
    style.left="{@drag.pointer.x}px"
    style.top="{@drag.pointer.y}px"
  >
    match play.held {
      some(:thing(thing)) => <ThingArt thing={thing}/>
      some(:furniture(furniture)) => <FurnitureArt furniture={furniture}/>
      none => {}
    }
  </svg>
}
