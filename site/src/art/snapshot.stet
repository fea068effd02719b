// The picture of a memory: a close-up of the room, as it was arranged that year.
import ../rules/growth { Age, height_at }
import ../rules/house { Furniture, Home }
import ../rules/looks { Look }
import ../rules/memory { Memory }
import ../rules/things { Thing }
import ./child { Child, Mood, Pose }
import ./daydreams { Daydream, Dread }
import ./furnished { Contents, Sparkles, standing_spot }
import ./movables { FurnitureArt, ThingArt }
import ./rooms { RoomArt, floor_depth, room_height, room_width }

const full_height = room_height + floor_depth

// Enlarges the room so that the frame is `tall` centimeters high, and as near to centered on x as
// the walls allow.
fn close_up(x: Int, tall: Int) -> Text {
  scale = F64(full_height) / F64(min(tall, full_height))
  width = F64(room_width) / scale
  left = (F64(x) - width / 2.0).clamp(0.0, F64(room_width) - width)
  "translate(0 {full_height}) scale({scale}) translate({-left} {-floor_depth})"
}

fn mood_in(memory: Memory) -> Mood {
  worry = memory.worry() else return :glad
  if worry.kind == :fear { :afraid } else { :curious }
}

// The only other things in the picture are the `known` ones, which the child had found before.
pub view Snapshot(memory: Memory, home: Home, known: [Thing], look: Look) {
  shelf = memory.shelf
  top = max((memory.step?.lift else 0) + height_at(memory.age), shelf.height + 36)
  camera = close_up((standing_spot(shelf) + shelf.x) / 2, top + 52)

  <svg class="ink snapshot" viewBox="0 0 {room_width} {full_height}" aria-hidden="true">
    <g transform={camera}>
      <RoomArt room={shelf.room}/>
      <Contents
        home={home}
        room={shelf.room}
        things={known.filter(thing => thing != memory.thing)}
        pieces={Furniture.all.filter(piece => memory.step != piece)}
      />
    </g>
    <rect width={room_width} height={full_height} fill="#fffaf0" opacity="0.5" stroke="none"/>
    if memory.worry() is some(worry) {
      <Dread worry={worry}/>
    } else {
      <Daydream interest={memory.interest()}/>
    }
    <g transform={camera}><Subject memory={memory} look={look}/></g>
  </svg>
}

// The child is caught stretching for a high thing, and already has a low one in their arms.
view Subject(memory: Memory, look: Look) {
  shelf = memory.shelf
  x = standing_spot(shelf)
  lift = memory.step?.lift else 0
  is_high = shelf.height > height_at(memory.age) * 3 / 4
  pose: Pose = if is_high {
    :reaching((shelf.x - x) * 2 / 3, shelf.height - lift + 6)
  } else {
    :holding
  }

  if is_high {
    <g transform="translate({shelf.x} {-shelf.height})"><ThingArt thing={memory.thing}/></g>
    if memory.is_discovery { <Sparkles x={shelf.x} base={shelf.height}/> }
  }
  if memory.step is some(step) {
    <g class="step" transform="translate({x} 0)"><FurnitureArt furniture={step}/></g>
  }
  <g transform="translate({x} {-lift})">
    <Child age={memory.age} look={look} pose={pose} mood={mood_in(memory)}>
      if not is_high { <ThingArt thing={memory.thing}/> }
    </Child>
  </g>
}

pub view QuietSnapshot(age: Age, look: Look) {
  <svg class="ink snapshot" viewBox="0 0 {room_width} {full_height}" aria-hidden="true">
    <g transform={close_up(200, 240)}>
      <RoomArt room={:bedroom}/>
      <g transform="translate(200 0)">
        <Child age={age} look={look} pose={:standing} mood={:glad}/>
      </g>
    </g>
  </svg>
}
