// The doorframe, with a pencil mark for each year. A mark opens that year's scene.
import page
import viewport
import ../art/child { Child }
import ../art/doorway { Cat, Outdoors, Woodwork }
import ../art/movables { ThingIcon }
import ../play
import ../rules/growth { Age, height_at }

// The drawing's extent above and below the floor, in centimeters.
const above = 216
const below = 6

pub view Doorframe() {
  <nav class="doorframe" aria-label="The doorframe">
    <svg class="ink" viewBox="0 {-above} 72 {above + below}" aria-hidden="true">
      <Outdoors/>
      if play.is_over { <Leaving/> } else { <Peeking/> }
      <Woodwork/>
      for age in 1..=play.age {
        <path class="pencil" class.faint={age > play.past.homes.size} d={stroke(age)}/>
      }
      <Cat/>
    </svg>
    <Name/>
    for age in 1..=play.past.homes.size { <Mark age={age}/> }
    <p class="invitation">
      if play.past.homes.is_empty() {
        "One mark for every birthday"
      } else {
        "Touch a mark to remember"
      }
    </p>
  </nav>
}

// The name's usual size, and the height that it has above the mark for 18, in hundredths of the
// doorframe's width.
const full_size = 12.0
const room_for_name = 30.0

// How many lines a name takes depends on the reader's fonts, so it's measured.
view Name() {
  var size = full_size

  task shrink_to_fit {
    restart on play.name, viewport.width, viewport.height

    @size = full_size
    if fits_in_any_font(play.name) { return }
    await next_draw()
    while @size > 1.0 and is_name_too_large() {
      @size -= 0.5
      await next_draw()
    }
  }

  <p class="name" style.font-size="{@size}cqw"><span>{play.name}</span></p>
}

// Four ASCII characters always fit, though a few wide ones such as "‱" might not. Such a name isn't
// measured, so a test of Wren or Ada can run in the simulated browser, which has no layout.
fn fits_in_any_font(name: Str) -> Bool { name.is_ascii() and name.size <= 4 }

fn is_name_too_large() -> Bool {
  frame = page.rect(".doorframe") else return false
  lines = page.rect(".doorframe .name") else return false
  letters = page.rect(".doorframe .name span") else return false
  lines.height > frame.width * room_for_name / 100.0 or letters.width > lines.width + 1.0
}

// Marks go on alternate sides, since the last few are too close to share one. None is quite level.
fn stroke(age: Age) -> Text {
  "M {if age % 2 == 1 { 3 } else { 21 }} {-height_at(age)} q 10 {F64(age * 7 % 5 - 2) * 0.3} 18 0"
}

view Mark(age: Age) {
  live things = play.past.memories_at(age).map(memory => memory.thing)
  live summary = if @things.is_empty() {
    "a quiet year"
  } else {
    @things.map(thing => thing.label).join(" and ")
  }

  <button
    class="plain mark"
    class.right={age % 2 == 0}
    style.bottom="{F64(height_at(age) + below) * 100.0 / F64(above + below)}%"
    aria-label="Age {age}"
    data-tip="{height_at(age)} cm: {@summary}"
    on.click={play.open_scene(age)}
  >
    <span>{age}</span>
    for thing in @things { <ThingIcon thing={thing}/> }
  </button>
}

// The child leans round the frame, with their feet far enough back to put their head in the gap.
view Peeking() {
  <g transform="translate({53 - height_at(play.age) * 12 / 100} 0) skewX(-7)" stroke-width="0.8">
    <Child age={play.age} look={play.look} pose={:standing} mood={:glad}/>
  </g>
}

view Leaving() {
  <g transform="translate(56 -78) scale(0.24)" stroke-width="1.4">
    <Child age={play.age} look={play.look} pose={:reaching(36, 200)} mood={:glad}/>
  </g>
}
