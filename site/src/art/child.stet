// The child, who is drawn exactly as tall as the rules say, with their feet at the origin.
import ../rules/growth { Age, Stage, height_at, stage_at, stretch_at }
import ../rules/looks { Look }

pub type Mood = glad | curious | afraid

// A reach is toward a point that's `across` to the right of the feet, and `up` above them.
pub type Pose = standing | holding | reaching(across: Int, up: Int)

table skin(look: Look) -> Literal {
  :mop   => "#f7d5b8"
  :curls => "#a8714c"
  :bob   => "#ebc49a"
  :buns  => "#cf9a6e"
}

table hair(look: Look) -> Literal {
  :mop   => "#c4622d"
  :curls => "#2f2320"
  :bob   => "#2b2a33"
  :buns  => "#5b3823"
}

table sweater(stage: Stage) -> Literal {
  :toddler => "#f0b93f"
  :little  => "#dc5f48"
  :middle  => "#3f9a7c"
  :teen    => "#67599c"
}

data Point { x: F64, y: F64 }

// The hip and the shoulder are heights, and the head and the girth are radii.
data Figure { height: F64, head: F64, shoulder: F64, hip: F64, girth: F64, arm: F64 }

// A baby is mostly head, and a teenager is mostly leg.
fn figure_at(age: Age) -> Figure {
  height = F64(height_at(age))
  head = 10.5 + height * 0.034
  shoulder = height - 2.0 * head - 5.0
  Figure {
    height,
    head,
    shoulder,
    hip: shoulder * (0.34 + height * 0.0015),
    girth: 7.0 + height * 0.055,
    arm: F64(stretch_at(age)) - shoulder - 4.0,
  }
}

// The side is -1 for the hand on the left of the picture, and 1 for the other.
fn hand(figure: Figure, pose: Pose, side: F64) -> Point {
  match pose {
    :holding => Point { x: side * 19.0, y: -carrying_height(figure) - 7.0 }
    :reaching(across, up) if F64(across) * side > 0.0 => {
      start = side * (figure.girth - 3.0)
      (dx, dy) = (F64(across) - start, F64(up) - figure.shoulder)
      part = min(1.0, figure.arm / (dx * dx + dy * dy).sqrt())
      Point { x: start + dx * part, y: -figure.shoulder - dy * part }
    }
    else => Point { x: side * (figure.girth + 7.0), y: figure.height * 0.02 - figure.hip - 3.0 }
  }
}

fn carrying_height(figure: Figure) -> F64 { figure.shoulder - 30.0 - figure.height * 0.04 }

// Whatever is between the tags is drawn in the child's arms.
pub view Child(age: Age, look: Look, pose: Pose, mood: Mood, children: view()) {
  live figure = figure_at(age)

  <g class="child" data-height={height_at(age)}>
    <Body figure={@figure} look={look} color={sweater(stage_at(age))}/>
    for side in [-1, 1] {
      tip = hand(@figure, pose, F64(side))
      start = F64(side) * (@figure.girth - 3.0)
      <Limb
        path="M {start} {-@figure.shoulder} Q {tip.x + F64(side) * 5.0} {(tip.y - @figure.shoulder) / 2.0} {tip.x} {tip.y}"
        width={@figure.girth * 0.5}
        color={sweater(stage_at(age))}
      />
    }
    <g transform="translate(0 {@figure.head - @figure.height}) scale({@figure.head / 14.0})">
      <Head look={look} mood={mood}/>
    </g>
    <g transform="translate(0 {-carrying_height(@figure)})">children()</g>
    for side in [-1, 1] {
      tip = hand(@figure, pose, F64(side))
      <circle cx={tip.x} cy={tip.y} r={@figure.head * 0.28} fill={skin(look)}/>
    }
  </g>
}

view Body(figure: Figure, look: Look, color: Literal) {
  (girth, hip, shoulder) = (figure.girth, -figure.hip, -figure.shoulder)

  for side in [-1, 1] {
    x = F64(side) * girth * 0.5
    <Limb path="M {x} {hip} L {x * 1.1} -8" width={girth * 0.7} color="#4d6280"/>
    <path d="M {x * 1.3 - girth * 0.5} 0 a {girth * 0.5} 7 0 0 1 {girth} 0 z" fill="#fbf3e0"/>
  }
  <rect x="-4" y={shoulder - 10.0} width="8" height="10" fill={skin(look)}/>
  <path
    d="M {-girth} {hip + 3.0} L {1.0 - girth} {shoulder + 3.0} Q {1.0 - girth} {shoulder - 4.0} -4 {shoulder - 4.0} q 4 4 8 0 Q {girth - 1.0} {shoulder - 4.0} {girth - 1.0} {shoulder + 3.0} L {girth} {hip + 3.0} z"
    fill={color}
  />
  <path
    d="M {3.0 - girth} {(hip + shoulder) / 2.0} H {girth - 3.0} m 0 6 H {3.0 - girth}"
    stroke="#fbf3e0"
    stroke-width="2.2"
  />
}

// A thick line with an outline.
view Limb(path: Str, width: F64, color: Literal) {
  <path d={path} stroke-width={width + 2.4}/>
  <path d={path} stroke-width={width} stroke={color}/>
}

// A head of radius 14, around the origin.
pub view Head(look: Look, mood: Mood) {
  <g fill={hair(look)}><HairBehind look={look}/></g>
  <circle cx="-13" cy="3" r="2.8" fill={skin(look)}/>
  <circle cx="13" cy="3" r="2.8" fill={skin(look)}/>
  <circle cy="1" r="13" fill={skin(look)}/>
  <path d="M -13.5 0 a 13.5 14 0 0 1 27 0 {fringe(look)} z" fill={hair(look)}/>
  for side in [-1, 1] {
    <circle cx={side * 8} cy="6.5" r="2.4" fill="#e2665044" stroke="none"/>
    <circle cx={side * 5} cy="2" r="1.5" fill="#2f2320" stroke="none"/>
  }
  match mood {
    :glad => <path d="M -3.5 7.5 q 3.5 3.5 7 0"/>
    :curious => <ellipse cy="9" rx="1.5" ry="1.9" fill="#7a3b30" stroke="none"/>
    :afraid => <path d="M -3.5 10 q 3.5 -3.5 7 0 M -8 -0.5 l 4.5 -2 M 8 -0.5 l -4.5 -2"/>
  }
}

// The hairline, from the right temple back to the left one.
table fringe(look: Look) -> Str {
  :mop   => "l -4 -6 l -3 2 l -4 -4 l -3 3 l -5 -3 l -3 4"
  :curls => "q -4 -1 -4 -6 q -4 2 -6 -2 q -4 3 -7 0 q -2 4 -6 2 q 0 5 -4 6"
  :bob   => "l -2 -4 h -15 l -1 -3 l -1 3 h -6"
  :buns  => "q -10 -2 -13.5 -9 q -3.5 7 -13.5 9"
}

view HairBehind(look: Look) {
  match look {
    :mop => <path d="M -3 -13 l -2 -4 l 5 2 l 3 -3 l 1 5 z"/>
    :curls => for turn in -3..=3 { <circle transform="rotate({turn * 31})" cy="-11.5" r="5.5"/> }
    :bob => <path d="M -16 13 v -12 a 16 15 0 0 1 32 0 v 12 z"/>
    :buns => for side in [-1, 1] { <circle cx={side * 13} cy="-9" r="6"/> }
  }
}
