// Small pieces that the rooms share. All the art is to scale, in centimeters, with y = 0 at the
// floor, so a height is a negative y.

pub const oak: Literal = "#c8935a"
pub const walnut: Literal = "#8a5a3b"
pub const cream: Literal = "#fbf3e0"
pub const brass: Literal = "#e2b04a"
pub const red: Literal = "#c9553f"
pub const blue: Literal = "#5582a6"
pub const green: Literal = "#6b9a62"

// A rectangle that's placed by its middle and by the height of its top.
pub view Block(x: Int, top: Int, width: Int, depth: Int, color: Literal, round: Int = 1) {
  <rect x={x - width / 2} y={-top} width={width} height={depth} rx={round} fill={color}/>
}

pub view WallShelf(x: Int, top: Int, width: Int) {
  <g transform="translate({x} {-top})">
    for side in [-1, 1] {
      <path d="M {side * (width / 2 - 8)} 4 v 12 l {side * -9} -12 z" fill={walnut}/>
    }
    <Block x={0} top={0} width={width} depth={5} color={oak}/>
  </g>
}

pub view Casement(x: Int, sill: Int, curtain: Literal) {
  <g transform="translate({x} {-sill})">
    <rect x="-36" y="-96" width="72" height="96" fill="#cfe8ee"/>
    <g stroke="none">
      <path d="M -35 -1 v -20 q 20 -14 38 -3 q 16 -10 32 -4 v 27 z" fill="#b7d3a0"/>
      <path d="M -22 -66 a 7 7 0 0 1 9 -8 a 9 9 0 0 1 17 1 a 5 5 0 0 1 6 7 z" fill="white"/>
    </g>
    <path d="M -34 0 v -94 h 68 v 94 M 0 -94 v 94 M -34 -50 h 68" stroke={cream} stroke-width="4"/>
    for side in [-1, 1] {
      <path
        transform="scale({side} 1)"
        d="M 46 -102 h -26 q 2 40 18 58 q -5 16 -3 36 h 11 z"
        fill={curtain}
      />
    }
    <path d="M -51 -102 h 102" stroke-width="3"/>
    <Block x={0} top={0} width={84} depth={5} color={cream}/>
  </g>
}

// Two doors with knobs, standing on the floor.
pub view Cupboard(x: Int, top: Int, width: Int, color: Literal) {
  <Block x={x} top={top} width={width} depth={top} color={color}/>
  <Block x={x} top={top} width={width + 8} depth={6} color={color}/>
  for side in [-1, 1] {
    <Block
      x={x + side * (width / 4 - 1)}
      top={top - 13}
      width={width / 2 - 8}
      depth={top - 23}
      color="#ffffff22"
      round={3}
    />
    <circle cx={x + side * 8} cy={-top * 11 / 20} r="2" fill={brass}/>
  }
}

// A row of dull books, in faint colors so that nobody tries to pick one up.
pub view Books(left: Int, base: Int, count: Int) {
  <g stroke-opacity="0.45">
    for i in 0..count {
      tall = 22 + (i * 7 + base) % 9
      <rect
        x={left + i * 7}
        y={-base - tall}
        width="7"
        height={tall}
        fill="hsl({(i * 67 + base * 3) % 220} 18% 62%)"
      />
    }
  </g>
}

pub view CeilingLamp(x: Int, color: Literal) {
  <g transform="translate({x} -270)">
    <circle cy="42" r="24" fill="#fff6c8" opacity="0.5" stroke="none"/>
    <circle cy="39" r="5" fill="#fff3b0"/>
    <path d="M 0 0 v 22 m -17 17 a 17 17 0 0 1 34 0 z" fill={color}/>
  </g>
}
