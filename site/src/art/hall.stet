// One stretch of the hallway's wall, with a doorway in it. Stretches join up side by side.
import ./fittings { brass, cream }

// Whatever is between the tags stands against the wall, with its feet at the origin. The wall
// runs on past the drawing's edge, so that the last stretch can fill its row.
pub view HallWall(children: view()) {
  <svg class="ink" viewBox="-100 -236 200 254" aria-hidden="true">
    <g stroke="none">
      <rect x="-101" y="-236" width="1200" height="236" fill="#f3dcb4"/>
      <rect class="paper-study" x="-101" y="-236" width="1200" height="150"/>
      <rect x="-101" y="-88" width="1200" height="88" fill="#c5d3b0"/>
      <path d="M -101 -91 h 1200 v 5 h -1200 z M -101 -10 h 1200 v 10 h -1200 z" fill={cream}/>
      <rect x="-101" width="1200" height="18" fill="#b98352"/>
    </g>
    <path d="M -101 -91 h 1200 m 0 5 h -1200 m 0 76 h 1200" stroke-opacity="0.4"/>
    <path d="M -101 0 h 1200"/>
    children()
  </svg>
}

// The left post is the wide one, which takes the pencil marks. Through it is the garden path.
pub view HallDoorway() {
  <g stroke="none">
    <rect x="-38" y="-200" width="90" height="200" fill="#cfe8ee"/>
    <path d="M 18 -178 a 6 6 0 0 1 7 -6 a 7 7 0 0 1 13 0 a 4 4 0 0 1 4 6 z" fill="white"/>
    <path d="M -38 -98 q 40 -22 90 -6 V 0 H -38 z" fill="#b7d3a0"/>
    <path d="M 10 -109 q -20 26 -14 48 t -24 61 h 72 q 0 -40 -22 -62 t -6 -47 z" fill="#eddcb4"/>
  </g>
  <path d="M -66 0 V -214 H 66 V 0 H 52 V -200 H -38 V 0 z" fill="#fffdf7"/>
  <path d="M -70 -214 v -6 h 140 v 6 z" fill={cream}/>
}

// The open childhood has its lamp lit, and the mat put out.
pub view Welcoming() {
  <circle cx="84" cy="-160" r="15" fill="#fff3b8" stroke="none"/>
  <path d="M 84 -156 v 12 m -4 0 h 8" stroke={brass} stroke-width="2.6"/>
  <path d="M 75 -155 l 4 -15 h 10 l 4 15 z" fill="#f6c64f"/>
  <path d="M -36 3 h 86 l 8 11 h -102 z" fill="#b2452f"/>
  <path d="M -32 8.5 h 78" stroke={cream} stroke-dasharray="4 4"/>
}

// Where the next doorframe would go.
pub view ChalkOutline() {
  <path d="M -56 0 V -208 H 56 V 0" fill="#fffaf088" stroke-dasharray="6 6"/>
  <path d="M -16 -120 h 32 m -16 -16 v 32" stroke="#b2452f" stroke-width="4"/>
}
