// What the child imagines, crayoned over the room. These fill a frame of 360 by 284, with y going
// down, and keep to its edges so that the child stays in view.
import ../rules/meaning { Interest }
import ../rules/worries { Worry }

pub view Daydream(interest: Interest) {
  <g class="daydream interest-{interest.name}">
    match interest {
      :music => <Melody/>
      :nature => <Beanstalks/>
      :faraway => <Voyage/>
      :making => <Gears/>
      :stories => <Castle/>
      :family => <PaperDolls/>
    }
  </g>
}

view Crayon(path: Str, at: Str = "translate(0)") { <path d={path} transform={at} pathLength="1"/> }

view Melody() {
  <g stroke-width="1">
    for line in 0..4 {
      <Crayon path="M -5 {90 + line * 9} C 70 -10 130 20 190 {36 + line * 8} S 310 {80 + line * 9} 365 {10 + line * 9}"/>
    }
  </g>
  <g class="filled">
    for (x, y) in [(30, 76), (96, 42), (262, 66), (316, 58), (40, 170), (312, 160)] key x {
      <Crayon
        at="translate({x} {y}) rotate({x % 25 - 12})"
        path="M 0 0 a 5 4 0 1 0 0 0.1 M 18 -4 a 5 4 0 1 0 0 0.1 M 0 0 v -24 M 18 -4 v -24 M 0 -24 l 18 -4 v 4 l -18 4"
      />
    }
  </g>
}

view Beanstalks() {
  for side in [-1, 1] {
    <g transform="translate({180 + side * 146} 284) scale({side} 1)">
      <Crayon path="M 0 0 q -18 -44 0 -84 t 0 -84 t -4 -76 c 16 -28 44 -6 28 6 c -8 4 -14 -4 -8 -8"/>
      <g class="filled">
        for leaf in 1..6 {
          <Crayon
            at="translate({[0, -9, 0, 9, 0, -9][leaf]} {leaf * -42}) scale({leaf % 2 * 2 - 1} 1)"
            path="M 0 0 q 6 -24 30 -20 q -4 24 -30 20"
          />
        }
      </g>
    </g>
  }
}

view Voyage() {
  <Crayon path="M -10 256 {"q 15 16 30 0 ".repeat(13)}"/>
  <Crayon path="M 26 60 q 9 -10 16 0 q 7 -10 16 0 M 66 36 q 7 -8 12 0 q 5 -8 12 0 M 22 104 q 7 -8 12 0 q 5 -8 12 0"/>
  <g class="filled">
    <Crayon path="M 14 236 h 66 l -13 18 h -42 z M 44 236 v -66 l 32 58 h -32 M 38 186 l -20 42 h 20 z"/>
    <Crayon path="M 306 86 c -54 -50 -14 -70 8 -70 s 62 20 8 70 z M 307 98 h 14 v 11 h -14 z M 308 86 v 12 M 320 86 v 12 M 312 84 q -20 -46 2 -68 q 22 22 2 68"/>
  </g>
}

view Gears() {
  for (x, y, size) in [
    (36, 48, 1.3), (90, 28, 0.7), (30, 116, 0.8), (326, 66, 1.1), (330, 190, 1.3), (312, 124, 0.7),
  ]
      key y {
    <g transform="translate({x} {y}) scale({size})">
      <g class="turning filled">
        <circle r="20"/>
        <circle r="6"/>
        for tooth in 0..8 {
          <Crayon at="rotate({tooth * 45})" path="M -5 -20 l 1 -7 h 8 l 1 7"/>
        }
      </g>
    </g>
  }
}

view Castle() {
  <g class="filled">
    <Crayon path="M 10 268 v -130 h -5 l 21 -46 l 21 46 h -5 v 56 h 8 v -10 h 10 v 10 h 10 v -10 h 10 v 84 h -18 v -22 a 10 10 0 0 0 -20 0 v 22 z M 26 92 v -22 l 18 6 l -18 7 M 26 154 v 12"/>
    <Crayon path="M 320 22 a 26 26 0 1 0 24 38 a 23 23 0 0 1 -24 -38"/>
    <Stars/>
  </g>
}

view Stars() {
  for (x, y) in [(70, 40), (130, 18), (252, 26), (330, 112), (306, 176), (22, 28)] key x {
    <Crayon
      at="translate({x} {y}) rotate({x})"
      path="M 0 -10 l 3 7 l 7 0 l -5 5 l 1 7 l -6 -4 l -6 4 l 1 -7 l -5 -5 l 7 0 z"
    />
  }
}

view PaperDolls() {
  <g class="filled">
    for doll in -4..=4 {
      <Crayon
        at="translate({180 + doll * 40} {16 + doll * doll * 2}) rotate({doll * 5}) scale(0.8)"
        path="M -3 0 a 7 7 0 1 1 6 0 l 22 2 v 5 h -19 l 7 24 h -8 l -5 -11 l -5 11 h -8 l 7 -24 h -19 v -5 z"
      />
    }
    for (x, y) in [(34, 140), (58, 204), (326, 130), (308, 196)] key x {
      <Crayon
        at="translate({x} {y}) rotate({x % 30 - 15})"
        path="M 0 12 c -26 -16 -9 -32 0 -17 c 9 -15 26 1 0 17"
      />
    }
  </g>
}

// A fear turns the lights out. A question just hangs in the air.
pub view Dread(worry: Worry) {
  if worry.kind == :fear { <rect class="night" width="360" height="284"/> }
  <g class="daydream filled worry-{worry.name}" class.awkward={worry.kind == :question}>
    match worry {
      :wolf => {
        <Crayon path="M -5 290 V 110 l 16 -24 l -6 -2 l 18 -22 l 0 -46 l 22 30 l 14 -30 l 10 40 q 16 6 22 18 l 56 10 l -6 18 l -8 0 l -4 9 l -6 -9 l -5 9 l -6 -9 l -30 6 l 46 22 l -6 8 l -48 -4 l 8 30 l -10 -4 l 10 40 l -10 -4 l 10 94 z"/>
        <path d="M 60 72 l 17 6 l -13 5 z" fill="#ffd54d" stroke="none"/>
      }
      :sea => for swell in 0..3 {
        <Crayon path="M {swell * -22 - 10} {150 + swell * 42} {"q 34 0 44 -26 q 2 26 22 26 ".repeat(7)} V 290 H -60 z"/>
      }
      :fire => for side in [-1, 1] {
        <Crayon
          at="translate({180 + side * 150} 290) scale({side} 1)"
          path="M -50 0 q -30 -60 0 -110 q 4 30 18 34 q -20 -80 26 -150 q -6 60 20 90 q 10 -20 22 -30 V 0 z"
        />
      }
      :loss => for drop in 0..24 {
        <Crayon
          at="translate({drop * 97 % 350 + 6} {drop * 59 % 250 + 10})"
          path="M 0 0 c 12 18 -12 18 0 0"
        />
      }
      :sky => for turn in 0..2 { <g transform="rotate({turn * 180} 180 135)"><Stars/></g> }
      else => for (x, y) in [(40, 60), (318, 50), (52, 170), (320, 160)] key x {
        <g fill="none">
          <Crayon
            at="translate({x} {y}) rotate({x % 30 - 15}) scale(1.5)"
            path="M -9 -10 c 0 -14 20 -13 18 0 c -1 7 -9 6 -9 15 m 0 7 v 1"
          />
        </g>
      }
    }
  </g>
}
