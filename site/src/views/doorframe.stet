// The doorframe, with a pencil mark for each year. A mark opens that year's scene.
import ../art/child { Child }
import ../art/movables { ThingIcon }
import ../play
import ../rules/growth { Age, height_at }

// The drawing's extent above and below the floor, in centimeters.
const above = 216
const below = 6

pub view Doorframe() {
  <nav class="doorframe" aria-label="The doorframe">
    <svg class="ink" viewBox="0 {-above} 66 {above + below}" aria-hidden="true">
      <rect x="40" y="-204" width="26" height="204" fill="#e4d5b7" stroke="none"/>
      <g transform="translate(52 0)">
        <Child age={play.age} look={play.look} pose={:standing} mood={:glad}/>
      </g>
      <Woodwork/>
      for age in 1..=play.age {
        <path class="pencil" class.faint={age > play.past.homes.size} d={stroke(age)}/>
      }
      <Cat/>
    </svg>
    <p class="name">{play.name}</p>
    for age in 1..=play.past.homes.size { <Mark age={age}/> }
    <p class="invitation">
      if play.past.homes.is_empty() {
        "One mark for every birthday"
      } else {
        "Touch a mark to remember"
      }
    </p>
  </nav>
}

// Marks go on alternate sides, since the last few are too close to share one. None is quite level.
fn stroke(age: Age) -> Text {
  "M {if age % 2 == 1 { 3 } else { 18 }} {-height_at(age)} q 10 {F64(age * 7 % 5 - 2) * 0.3} 21 0"
}

view Mark(age: Age) {
  live things = play.past.memories_at(age).map(memory => memory.thing)
  live summary = if @things.is_empty() {
    "a quiet year"
  } else {
    @things.map(thing => thing.label).join(" and ")
  }

  <button
    class="plain mark"
    class.right={age % 2 == 0}
    style.bottom="{F64(height_at(age) + below) * 100.0 / F64(above + below)}%"
    aria-label="Age {age}"
    data-tip="{height_at(age)} cm: {@summary}"
    on.click={play.open_scene(age)}
  >
    <span>{age}</span>
    for thing in @things { <ThingIcon thing={thing}/> }
  </button>
}

view Woodwork() {
  <path d="M 0.5 0 V -215.5 H 67 V -204 H 42 V 0 z" fill="#fffdf7"/>
  <path d="M 2 -12 V -213.5 H 67 M 40.3 -12 V -206 H 67" stroke-opacity="0.25"/>
  <path
    d="M 9 -16 q 2 -12 0 -22 M 33 -20 q -2 -9 0 -16 M 31 -207 q 14 -2 26 -1"
    stroke-opacity="0.1"
  />
  <rect x="0.5" y="-12" width="41.5" height="12" fill="#fbf3e0"/>
  <rect x="-1" width="68" height="7" fill="#b98352"/>
}

view Cat() {
  <g fill="#9a938f">
    <path d="M 12 0 c -2 -20 30 -22 28 0 z"/>
    <path d="M 5 -8 l 0.5 -8 l 4.5 3.5 h 4 l 4.5 -3.5 l 0.5 8 q 1 8 -7 8 t -7 -8"/>
    <path d="M 40 -4 q 2 8 -16 6 q -3 -3 1 -4 q 10 1 15 -2"/>
  </g>
  <path d="M 7.5 -7 q 1.5 1.5 3 0 m 3 0 q 1.5 1.5 3 0 M 11.5 -4 h 1 M 24 -15 v 4 m 4 -4.5 v 5 m 4 -4 v 4"/>
}
