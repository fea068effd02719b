// One year, as the child remembers it.
import icons { Icon }
import widgets/dialog
import ../art/movables { ThingIcon }
import ../art/snapshot { QuietSnapshot, Snapshot }
import ../captions { capitalized, headline }
import ../play
import ../rules/combinations { Combination }
import ../rules/growth { Age, height_at }
import ../rules/memory { Memory, found_at, found_before }
import ../rules/prose { Piece }
import ../rules/quiet { quiet_story, why_quiet }

pub view Scene(age: Age) {
  live memories = play.past.memories_at(age)

  // In a short window, these buttons come at the end of the story.
  fn turn_to(year: Int) {
    play.open_scene(year)
    Window.scroll_into_view("scene-title")
  }

  <dialog.Dialog class="scene" aria-labelledby="scene-title" on.close={play.close_scene()}>
    <header>
      <h2 id="scene-title" tabindex="-1" autofocus>"When I was {age}"</h2>
      <p><bdi>{play.name}</bdi>", {height_at(age)} cm"</p>
    </header>
    <div class="memories" key={age}>
      for memory in @memories key memory.thing { <Recollection memory={memory}/> }
      if @memories.is_empty() { <QuietYear age={age}/> }
    </div>
    <footer>
      <button class="ghost" disabled={age == 1} on.click={turn_to(age - 1)}>
        <Icon name={icons.chevron_left}/>"Younger"
      </button>
      <button class="ghost" disabled={age == play.past.homes.size} on.click={turn_to(age + 1)}>
        "Older"<Icon name={icons.chevron_right}/>
      </button>
      <button class="redo" on.click={play.do_differently(age)}>
        <Icon name={icons.rotate_ccw}/>"Do this year differently"
      </button>
      <button class="primary" on.click={play.close_scene()}>"Carry on"</button>
    </footer>
  </dialog.Dialog>
}

pub view Picture(memory: Memory) {
  home = play.past.homes.get(memory.age - 1) else return

  <Snapshot
    memory={memory}
    home={home}
    known={found_before(play.past.memories, memory)}
    look={play.look}
  />
}

view Recollection(memory: Memory) {
  <article>
    <figure><Picture memory={memory}/></figure>
    <div class="words">
      <h3>
        {capitalized(memory.thing.label)}
        <span class="tag interest-{memory.interest().name}">{memory.interest().label}</span>
      </h3>
      <p class="circumstances">{circumstances(play.past.memories, memory)}</p>
      <Prose passage={memory.story}/>
      if memory.combination is some(combination) {
        <Sequel combination={combination} passage={memory.sequel}/>
      }
    </div>
  </article>
}

fn circumstances(past: [Memory], memory: Memory) -> Text {
  first = found_at(past, memory.thing) else memory.age
  when = if memory.is_discovery { "A first discovery," } else { "First found at {first}, and now" }
  climb = if memory.step is some(step) { ", by climbing the {step.label}" } else { "" }
  "{when} on the {memory.shelf.label}{climb}"
}

view Sequel(combination: Combination, passage: [Piece]) {
  <section
    class="sequel"
    class.raised={combination.outcome is :raises(_)}
    class.settled={combination.outcome is :settles(_)}
  >
    <div class="sum">
      <ThingIcon thing={combination.first}/>
      <span aria-hidden="true">"+"</span>
      <ThingIcon thing={combination.second}/>
      <h4>{headline(combination.outcome)}</h4>
    </div>
    <Prose passage={passage}/>
  </section>
}

view Prose(passage: [Piece]) {
  <p class="passage">
    for i, piece in passage key i {
      if piece.thing is none { {piece.words} } else { <b>{piece.words}</b> }
    }
  </p>
}

view QuietYear(age: Age) {
  live earlier = play.past.memories.filter(memory => memory.age < age)

  <article>
    <figure><QuietSnapshot age={age} look={play.look}/></figure>
    <div class="words">
      <h3>"A quiet year"</h3>
      <p class="passage">{quiet_story(why_quiet(@earlier, age))}</p>
    </div>
  </article>
}
