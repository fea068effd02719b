// What the parent has noticed so far: worries, interests and discoveries.
import ../art/movables { ThingIcon }
import ../captions { capitalized, forecast_line }
import ../play
import ../rules/forecast { forecast_for }
import ../rules/meaning { Interest }
import ../rules/memory { found_at }
import ../rules/mind { open_worries, strength }
import ../rules/things { Thing }
import ../rules/worries { hint_for }

// The bars are scaled to this until an interest outgrows it.
const full_bar = 10

pub view Notebook() {
  <aside class="notebook" aria-label="What you've noticed">
    if not play.is_over { <Worries/> }
    <Interests/>
    <Discoveries/>
    <button
      class={if play.is_over { "primary" } else { "ghost small" }}
      on.click={play.start_another()}
    >
      "Start another childhood"
    </button>
  </aside>
}

view Worries() {
  live worries = open_worries(play.past.memories)

  if @worries.is_empty() { return }
  <section>
    <h3 class="eyebrow">"Lying awake over"</h3>
    <ul class="worries">
      for worry in @worries {
        <li>
          <strong>{worry.label}</strong>
          <em>{hint_for(worry)}</em>
          if forecast_for(play.past.memories, play.coming, play.age, worry) is some(forecast) {
            <span class="forecast" class.lifting={forecast is :will_lift}>
              {forecast_line(forecast)}
            </span>
          }
        </li>
      }
    </ul>
    <small>
      "A worry can lift when the right two things have been found and are in reach, and one of them is picked up. Each thing that's picked up lifts one worry at most. A thing is picked up only once in each stage of childhood."
    </small>
  </section>
}

view Interests() {
  live strengths = Interest.all.map(interest => strength(play.past.memories, interest))
  live longest = max(full_bar, @strengths.max() else 0)

  <section>
    <h3 class="eyebrow">"Interests"</h3>
    <ul class="interests">
      for interest in Interest.all {
        points = @strengths[Int(interest)]
        <li class="interest-{interest.name}">
          <span>{interest.label}</span>
          <svg aria-hidden="true">
            <rect width="{points * 100 / @longest}%" height="100%" rx="4"/>
          </svg>
          <span class="points">{points}</span>
        </li>
      }
    </ul>
  </section>
}

view Discoveries() {
  <section>
    <h3 class="eyebrow">"First found at"</h3>
    <ul class="discoveries">
      for thing in Thing.all {
        first = found_at(play.past.memories, thing)
        note = "{capitalized(thing.label)}: {if first is some(age) { "found at {age}" } else { "not found" }}"
        <li class.unfound={first is none} data-tip={note} tabindex="0">
          <ThingIcon thing={thing}/>
          <span class="sr-only">{note}</span>
          <span class="age" aria-hidden="true">
            if first is some(age) { {age} } else { "·" }
          </span>
        </li>
      }
    </ul>
  </section>
}
