// One room to arrange. It's a drawing, with a real button laid over each thing and each free place.
import ../art/child { Child }
import ../art/furnished { Contents, Sparkles, spot_for, standing_spot }
import ../art/rooms { RoomArt, floor_depth, room_height, room_width }
import ../captions { capitalized, furniture_status, thing_status }
import ../play
import ../rules/house { Furniture, Movable, Move, Room, Shelf }
import ../rules/reach { reach_in }
import ./carrying

// Part of a room, in centimeters. Its x is its middle, and its base is a height above the floor.
data Area { x: Int, base: Int, width: Int, height: Int }

fn area_above(shelf: Shelf) -> Area {
  Area { x: shelf.x, base: shelf.height - 2, width: 50, height: 44 }
}

fn area_around(furniture: Furniture) -> Area {
  Area { x: spot_for(furniture), base: -4, width: 42, height: furniture.lift + 10 }
}

pub view RoomView(room: Room) {
  <div class="room" id="room-{room.name}" role="group" aria-label={capitalized(room.label)}>
    <svg
      class="ink"
      viewBox="0 {-room_height} {room_width} {room_height + floor_depth}"
      aria-hidden="true"
    >
      <RoomArt room={room}/>
      <ReachLine reach={reach_in(play.home, play.age, room)}/>
      <Temptations room={room}/>
      <Contents home={play.home} room={room}/>
    </svg>
    <Buttons room={room}/>
  </div>
}

// Everything above the line is in a haze.
view ReachLine(reach: Int) {
  <g class="reach" style.translate="0 {-reach}px">
    <rect class="haze" y={-room_height} width={room_width} height={room_height}/>
    <path d="M 0 0 H {room_width}"/>
    <text x="4" y={if reach > 250 { 14 } else { -4 }}>
      "{reach} cm"
    </text>
  </g>
}

// The things that the child has an eye on sparkle, and the child stands by the first of them.
view Temptations(room: Room) {
  if play.coming.first()?.shelf is some(shelf) {
    if shelf.room == room {
      x = standing_spot(shelf)
      <g class="wanderer" style.translate="{x}px 0">
        <Child
          age={play.age}
          look={play.look}
          mood={:curious}
          pose={:reaching((shelf.x - x) * 2 / 3, shelf.height + 6)}
        />
      </g>
    }
  } else if room == :bedroom {
    <g transform="translate(262 0)">
      <Child age={play.age} look={play.look} mood={:glad} pose={:standing}/>
    </g>
  }
  for memory in play.coming key memory.thing {
    if memory.shelf.room == room {
      <Sparkles x={memory.shelf.x} base={memory.shelf.height}/>
    }
  }
}

view Buttons(room: Room) {
  for shelf in Shelf.all {
    if shelf.room != room { continue }
    if play.home.thing_on(shelf) is some(thing) {
      <Handle
        movable={:thing(thing)}
        area={area_above(shelf)}
        place="on the {shelf.label}"
        status={thing_status(play.past.memories, play.coming, play.home, play.age, thing)}
      />
    } else if play.held is some(:thing(thing)) {
      <Vacancy
        move={:shelve(thing, shelf)}
        area={area_above(shelf)}
        label="Put it on the {shelf.label}"
      />
    }
  }
  for furniture in Furniture.all {
    if play.home.room_of(furniture) == room {
      <Handle
        movable={:furniture(furniture)}
        area={area_around(furniture)}
        place="in the {room.label}"
        status={furniture_status(play.age, furniture)}
      />
    } else if play.held == Movable.furniture(furniture) {
      <Vacancy
        move={:carry(furniture, room)}
        area={area_around(furniture)}
        label="Carry it to the {room.label}"
      />
    }
  }
}

view Handle(movable: Movable, area: Area, place: Str, status: Str) {
  live is_held = play.held == movable
  live name = capitalized(movable.label())

  <Spot
    area={area}
    id="handle-{movable.name()}"
    class.aimed={carrying.displaced == movable}
    aria-label={@name}
    aria-pressed={@is_held}
    data-tip="{@name}, {place}. {status}"
    on.pointerdown={carrying.drag.begin(movable, event.handle)}
    on.click={if @is_held { play.put_down() } else { play.pick_up(movable) }}
  />
}

view Vacancy(move: Move, area: Area, label: Str) {
  // This button goes once it's used, so the focus follows what was moved.
  fn use() {
    moved = play.held else return
    play.rearrange(move)
    Window.focus("handle-{moved.name()}")
  }

  <Spot
    area={area}
    class="vacancy"
    class.aimed={carrying.aim == move}
    class.refused={not play.current.allows(move)}
    aria-label={label}
    data-tip={label}
    on.click={use()}
  />
}

view Spot(area: Area, ...button) {
  across = 100.0 / F64(room_width)
  up = 100.0 / F64(room_height + floor_depth)
  <button
    ...
    class="plain spot"
    style.left="{F64(area.x - area.width / 2) * across}%"
    style.bottom="{F64(area.base + floor_depth) * up}%"
    style.width="{F64(area.width) * across}%"
    style.height="{F64(area.height) * up}%"
  ></button>
}
