// After eighteen years, the child leaves a note, and the house is full of pictures.
import ../art/movables { ThingIcon }
import ../art/snapshot { QuietSnapshot }
import ../play
import ../rules/farewell { calling, keepsake, postscript }
import ../rules/growth { Age, last_age }
import ./scene { Picture }

pub view Farewell() {
  live memories = play.past.memories

  // The note takes the focus once, when the last scene closes, which brings it into view on a
  // phone.
  var is_unread = true

  <section class="farewell" aria-labelledby="farewell-title">
    <h2
      id="farewell-title"
      class="eyebrow"
      tabindex="-1"
      autofocus={(@is_unread or play.is_arriving) and not play.is_covered}
      on.focus={
        @is_unread = false
        play.arrive()
      }
    >
      "Left on the kitchen table"
    </h2>
    <p id="calling">"I didn't want to wake you. I'm off to {calling(@memories)}."</p>
    if keepsake(play.past) is some(thing) {
      <p id="keepsake">
        <ThingIcon thing={thing}/>
        "I've taken the {thing.label}. I hope that's all right. Thank you for everything that you left where I could reach it."
      </p>
    }
    <p class="signature">"Love, {play.name}"</p>
    <p id="postscript">"P.S. {postscript(@memories)}"</p>
  </section>
}

pub view Album() {
  <div class="album">
    for age in 1..=last_age { <Print age={age}/> }
    <p>"The house is very quiet. You leave the stool where it is."</p>
  </div>
}

// A year's picture is its most eventful memory.
view Print(age: Age) {
  live best = play.past.memories_at(age)
    .max_by(memory => (memory.worry() is not none, memory.step is not none, memory.is_discovery))

  <button class="plain" aria-label="Picture at {age}" on.click={play.open_scene(age)}>
    if @best is some(memory) {
      <Picture memory={memory}/>
    } else {
      <QuietSnapshot age={age} look={play.look}/>
    }
    <span>{age}</span>
  </button>
}
