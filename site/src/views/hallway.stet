// The hallway, with a doorframe for each childhood that's kept.
import icons { Icon }
import widgets/dialog
import ../art/child { Child }
import ../art/doorway { Cat }
import ../art/hall { ChalkOutline, HallDoorway, HallWall, Welcoming }
import ../play
import ../rules/farewell { calling }
import ../rules/growth { height_at }
import ../rules/hallway as hallway_rules { Hallway, Upbringing }
import ../rules/lives { Life, lives_in, parting_age }
import ./scrapbook { Scrapbook }

pub view HallwayDoor() {
  <div class="hallway-door">
    <span class="eyebrow">"No. {play.hallway.open}"</span>
    <button class="small" on.click={play.enter_hallway()}>
      <Icon name={icons.door_open}/>"Hallway"
    </button>
  </div>
}

pub view HallwayView() {
  live lives = lives_in(play.hallway)

  <dialog.Dialog class="hallway" aria-labelledby="hallway-title" on.close={play.leave_hallway()}>
    <header>
      <h2 id="hallway-title" tabindex="-1" autofocus>"The hallway"</h2>
      <button class="primary" on.click={play.leave_hallway()}>"Back to the house"</button>
    </header>
    <div class="along">
      <ul class="doors" tabindex="-1" aria-label="Childhoods">
        for life in @lives key life.kept.number {
          <Door life={life} parting={parting_line(play.hallway, @lives, life)}/>
        }
        <li>
          <button class="plain" on.click={play.start_another()}>
            <HallWall>
              <ChalkOutline/>
              <g transform="translate(38 6) scale(1.3)" stroke-width="0.8"><Cat/></g>
            </HallWall>
            <span class="plaque"><strong>"Start another childhood"</strong></span>
          </button>
        </li>
      </ul>
      <Scrapbook lives={@lives}/>
    </div>
  </dialog.Dialog>
}

fn parting_line(hallway: Hallway, lives: [Life], life: Life) -> Text? {
  original = lives[try hallway.place_of_original(life.kept)]
  age = parting_age(original.childhood, life.childhood)
    else return "Hasn't parted from No. {original.kept.number}"
  "Parts from No. {original.kept.number} at {age}"
}

view Door(life: Life, parting: Text?) {
  live is_open = life.kept.number == play.hallway.open

  kept = life.kept
  game = kept.upbringing.game

  <li class="door">
    <button
      class="plain"
      id="door-{kept.number}"
      aria-current={if @is_open { "true" } else { "false" }}
      on.click={play.open_childhood(kept.number)}
    >
      <HallWall>
        <HallDoorway/>
        if @is_open { <Welcoming/> }
        <Growing child={kept.upbringing}/>
      </HallWall>
      <span class="plaque">
        <span class="eyebrow">
          <span>"No. {kept.number}"</span>
          if @is_open { " " <span class="open">"Open"</span> }
        </span>
        <strong><bdi>{play.name_of(kept.upbringing)}</bdi></strong>
        <em>
          if game.is_over() {
            "off to {calling(life.childhood.memories)}"
          } else {
            "at {game.age()}"
          }
        </em>
        if parting is some(line) { <small>{line}</small> }
      </span>
    </button>
    <button
      class="ghost small"
      aria-label="Paint over No. {kept.number}"
      on.click={play.paint_over(kept)}
    >
      <Icon name={icons.paint_roller}/>"Paint over"
    </button>
  </li>
}

// The child in the doorway, beside a mark for each year gone by. One who has left waves.
view Growing(child: Upbringing) {
  for age in 1..=child.game.years.size {
    <path class="pencil" d="M -62 {-height_at(age)} h {if age % 2 == 1 { 20 } else { 15 }}"/>
  }
  <g
    transform={if child.game.is_over() { "translate(4 -26) scale(0.7)" } else { "translate(7 0)" }}
  >
    <Child
      age={child.game.age()}
      look={child.look}
      pose={if child.game.is_over() { :reaching(36, 200) } else { :standing }}
      mood={:glad}
    />
  </g>
}
