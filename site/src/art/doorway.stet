// One side of the front doorway, seen from indoors.

pub view Outdoors() {
  <g stroke="none">
    <rect x="40" y="-204" width="33" height="204" fill="#cfe8ee"/>
    <path d="M 50 -186 a 4 4 0 0 1 5 -4 a 5 5 0 0 1 9 0 a 3 3 0 0 1 3 4 z" fill="white"/>
    <path d="M 40 -104 q 16 -12 33 -6 V 0 H 40 z" fill="#b7d3a0"/>
    <path
      d="M 60 -110 q -16 24 -12 46 t -8 50 V 0 h 33 v -24 q 0 -24 -9 -44 t -2 -42 z"
      fill="#eddcb4"
    />
  </g>
}

pub view Woodwork() {
  <path d="M 0.5 0 V -215.5 H 73 V -204 H 42 V 0 z" fill="#fffdf7"/>
  <path d="M 2 -12 V -213.5 H 73 M 40.3 -12 V -206 H 73" stroke-opacity="0.25"/>
  <path
    d="M 9 -16 q 2 -12 0 -22 M 33 -20 q -2 -9 0 -16 M 31 -207 q 14 -2 26 -1"
    stroke-opacity="0.1"
  />
  <rect x="0.5" y="-12" width="41.5" height="12" fill="#fbf3e0"/>
  <rect x="-1" width="74" height="7" fill="#b98352"/>
}

pub view Cat() {
  <g fill="#9a938f">
    <path d="M 12 0 c -2 -20 30 -22 28 0 z"/>
    <path d="M 5 -8 l 0.5 -8 l 4.5 3.5 h 4 l 4.5 -3.5 l 0.5 8 q 1 8 -7 8 t -7 -8"/>
    <path d="M 40 -4 q 2 8 -16 6 q -3 -3 1 -4 q 10 1 15 -2"/>
  </g>
  <path d="M 7.5 -7 q 1.5 1.5 3 0 m 3 0 q 1.5 1.5 3 0 M 11.5 -4 h 1 M 24 -15 v 4 m 4 -4.5 v 5 m 4 -4 v 4"/>
}
