// The house, with its front taken off.
import ../play
import ../rules/house as plan { Room }
import ./carrying
import ./ending { Album }
import ./room { RoomView }

pub view House() {
  <section class="house" aria-label="The house">
    <header>
      <Roof/>
      <h1>"Just Out of Reach"</h1>
    </header>
    <div class="rooms" on.touchmove={if carrying.drag.is_lifted { event.prevent_default() }}>
      if play.is_over {
        <Album/>
      } else {
        for room in Room.all { <RoomView room={room}/> }
      }
    </div>
  </section>
}

view Roof() {
  <svg class="ink" viewBox="0 0 760 96" aria-hidden="true">
    <pattern id="tiles" width="24" height="14" patternUnits="userSpaceOnUse">
      <path d="M 0 2 q 12 16 24 0" stroke="#8f3a29"/>
    </pattern>
    <path d="M 610 40 v -30 h 40 v 30 M 605 10 v -8 h 50 v 8 z" fill="#d29a78"/>
    <path d="M 2 95 L 84 22 H 676 L 758 95 z" fill="#a94a35"/>
    <path d="M 2 95 L 84 22 H 676 L 758 95 z" fill="url(#tiles)"/>
  </svg>
}
