// The year that's being arranged, and its controls.
import ../captions { advice_at, capitalized, furniture_status, last_time_line, thing_status }
import ../play
import ../rules/game { moves_a_year }
import ../rules/growth { height_at, stretch_at }
import ../rules/house { Move }
import ../rules/reach { gap_to, just_out_of_reach }
import ./welcome { Welcome }

pub view Year() {
  <section class="year" aria-label="This year">
    <hgroup>
      <h2
        tabindex="-1"
        autofocus={play.is_arriving and not play.is_covered}
        on.focus={play.arrive()}
      >
        "{play.name} at {play.age}"
      </h2>
      <p>"{height_at(play.age)} cm tall, and can reach {stretch_at(play.age)} cm"</p>
    </hgroup>
    if play.past.homes.is_empty() { <Welcome/> }
    <Outlook/>
    <Controls/>
  </section>
}

view Outlook() {
  <dl class="outlook">
    <dt class="eyebrow">"Has an eye on"</dt>
    <dd id="eyeing">
      if play.coming.is_empty() {
        "Nothing that's in reach"
      } else {
        {capitalized(play.coming.map(memory => memory.thing.label).join(", "))}
      }
    </dd>
    if just_out_of_reach(play.home, play.age) is some(thing) {
      <dt class="eyebrow">"Just misses"</dt>
      <dd id="missing">"{capitalized(thing.label)}, by {gap_to(play.home, play.age, thing)} cm"</dd>
    }
  </dl>
}

view Controls() {
  live moves_left = play.current.moves_left()

  <div class="controls" id="controls">
    <div class="hand" role="status"><Hand/></div>
    if play.last_moves is some(moves) { <LastTime moves={moves}/> }
    <div class="moves">
      <span id="moves-left">"{@moves_left.with_noun("move", "moves")} left"</span>
      <button
        class="link"
        disabled={@moves_left == moves_a_year}
        on.click={play.put_everything_back()}
      >
        "Put everything back"
      </button>
    </div>
    <button class="primary" on.click={play.pass_a_year()}>"Let the year go by"</button>
  </div>
}

view LastTime(moves: List<Move>) {
  live is_done = moves.all(move => play.home.is_in_place(move))

  // The button can't keep the focus once it's disabled. The line takes it, and not the next button,
  // where a second Enter would undo the moves or let the year go by.
  fn press() {
    play.repeat_last_time()
    if @is_done { Window.focus("last-time") }
  }

  <div class="last-time">
    <p id="last-time" tabindex="-1">{last_time_line(moves)}</p>
    <button class="small" aria-describedby="last-time" disabled={@is_done} on.click={press()}>
      "Same as last time"
    </button>
  </div>
}

view Hand() {
  match play.held {
    none => <p>{advice_at(play.age)}</p>
    some(:thing(thing)) => {
      <p><strong>"{capitalized(thing.label)}. "</strong><em>{thing.note}</em></p>
      <p id="prospect">
        {thing_status(play.past.memories, play.coming, play.home, play.age, thing)}
      </p>
    }
    some(:furniture(furniture)) => {
      <p><strong>"{capitalized(furniture.label)}."</strong></p>
      <p id="prospect">{furniture_status(play.age, furniture)}</p>
    }
  }
}
