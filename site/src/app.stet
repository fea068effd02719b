import ./art/furnished { Contents }
import ./art/rooms { RoomArt, Wallpapers }
import ./rules/house { Home, Room }

view Page() {
  <main>
    <Wallpapers/>
    for room in Room.all {
      <svg
        class="ink"
        id="room-{room.name}"
        viewBox="0 -270 360 284"
        width="500"
        role="img"
        aria-label={room.label}
      >
        <RoomArt room={room}/>
        <Contents home={Home()} room={room}/>
      </svg>
    }
  </main>
}
