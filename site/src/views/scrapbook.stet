// The combinations and callings that have been seen, and a blank for each of the rest.
import ../art/movables { ThingIcon }
import ../captions { capitalized, headline }
import ../play
import ../rules/combinations { Combination }
import ../rules/farewell { calling_count }
import ../rules/lives { Life }
import ../rules/scrapbook as scrapbook_rules { SeenCombination, callings_seen, combinations_seen }

pub view Scrapbook(lives: [Life]) {
  live combinations = combinations_seen(lives)
  live callings = callings_seen(lives)

  <section class="scrapbook" aria-labelledby="scrapbook-title">
    <h3 id="scrapbook-title">"The scrapbook"</h3>
    <h4>"Combinations: {@combinations.size} of {Combination.all.size}"</h4>
    <ul class="combinations">
      for seen in @combinations { <Cutting seen={seen}/> }
      <Blanks count={Combination.all.size - @combinations.size}/>
    </ul>
    <h4>"Callings: {@callings.size} of {calling_count}"</h4>
    <ul class="callings">
      for seen in @callings {
        <li>
          <button class="plain" on.click={play.open_childhood(seen.number)}>
            "Off to {seen.calling}."
          </button>
        </li>
      }
      <Blanks count={calling_count - @callings.size}/>
    </ul>
  </section>
}

view Cutting(seen: SeenCombination) {
  made = seen.combination

  <li>
    <button
      class="plain"
      class.raised={made.outcome is :raises(_)}
      class.settled={made.outcome is :settles(_)}
      on.click={if play.open_childhood(seen.number) { play.open_scene(seen.age) }}
    >
      <span class="pair" aria-hidden="true">
        <ThingIcon thing={made.first}/>"+"<ThingIcon thing={made.second}/>
      </span>
      <strong>{headline(made.outcome)}</strong>
      <small>"{capitalized(made.first.label)} and {made.second.label}"</small>
    </button>
  </li>
}

// They're all alike and all come last, since a gap among its neighbors would be a hint.
view Blanks(count: Int) {
  for _ in 0..count { <li class="blank" aria-hidden="true"></li> }
}
