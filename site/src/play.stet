// The page's state, and what each button does. Only the parent's choices are saved, and the
// childhood follows from them.
import widgets/dialog
import widgets/toasts
import ./captions { Refusal, painting_question, painting_warning, refusal_notice }
import ./rules/childhood { raised_in }
import ./rules/growth { Age }
import ./rules/hallway as hallway_rules { Hallway, Kept, Upbringing }
import ./rules/house { Movable, Move }
import ./rules/last_time { do_as_last_time, moves_last_time }
import ./rules/looks { Look }
import ./saving/saved_hallway { saved_hallway }

pub const default_name = "Wren"

live save = saved_hallway(on.outside_change: let_go())

pub live hallway = @save.hallway

pub live current = @hallway.opened().game
pub live home = @current.home
pub live age = @current.age()
pub live is_over = @current.is_over()

live years = @current.years
pub live past = raised_in(@years)

// What the year would bring if it went by now.
pub live coming = @past.next_year(@home)

// What this childhood's original moved in the same year.
pub live last_moves = moves_last_time(@hallway)

pub live look = @hallway.opened().look
pub live typed_name = @hallway.opened().name
pub live name = name_of(@hallway.opened())

pub fn name_of(child: Upbringing) -> Text {
  if child.name.is_blank() { default_name } else { child.name.trim() }
}

// What the parent has picked up. It stays on its shelf until it's put somewhere else.
pub var held: Movable? = none

// The year whose memories are open.
pub var scene: Age? = none

pub var is_in_hallway = false

pub live is_covered = @scene is not none or @is_in_hallway

// The control that opens a childhood usually goes with it, so that childhood's heading takes the
// focus. On a phone, that also brings it into view.
pub var is_arriving = false

// Makes a change that the parent decided on while looking at `seen`, or says why not. `refusal` is
// why the rules will do nothing with it, if they will. A tab that's behind is told only that, since
// the refusal may not hold in the game as it now is.
fn take_step(
  seen: Hallway,
  make_change: pure fn(edit Hallway),
  refusal: Refusal? = none,
) -> ignorable Bool {
  why_not = if @save.change(seen, make_change) { refusal } else { some(Refusal.behind_another_tab) }
  if why_not is some(reason) { toasts.show(refusal_notice(reason)) }
  why_not is none
}

fn change_open(make_change: pure fn(edit Upbringing), refusal: Refusal? = none) -> ignorable Bool {
  take_step(@hallway, saved => saved.change_open(make_change), refusal: refusal)
}

pub fn set_name(text: Str) { change_open(open => open.name = text) }

pub fn set_look(chosen: Look) { change_open(open => open.look = chosen) }

pub fn pick_up(movable: Movable) { @held = movable }

pub fn put_down() { @held = none }

pub fn rearrange(move: Move) {
  put_down()
  refusal: Refusal? = if @current.allows(move) { none } else { :no_moves_left }
  change_open(open => { _ = open.game.rearrange(move) }, refusal: refusal)
}

pub fn put_everything_back() {
  put_down()
  change_open(open => open.game.put_everything_back())
}

pub fn repeat_last_time() {
  put_down()
  moves = @last_moves else return
  refusal = @current.obstacle_to(moves).map(obstacle => Refusal.cannot_repeat(obstacle))
  take_step(@hallway, saved => do_as_last_time(edit saved), refusal: refusal)
}

pub fn pass_a_year() {
  put_down()
  if change_open(open => open.game.pass_a_year()) { open_scene(@years.size) }
}

pub fn open_scene(year: Int) {
  if year <= @years.size { @scene = Age.of(year) }
}

pub fn close_scene() { @scene = none }

// Whatever was held or open may belong to a game that has now gone.
fn let_go() {
  put_down()
  close_scene()
}

pub fn enter_hallway() {
  put_down()
  @is_in_hallway = true
}

pub fn leave_hallway() { @is_in_hallway = false }

// Shows the childhood that has just been opened.
fn go_in() {
  let_go()
  leave_hallway()
  @is_arriving = true
}

pub fn arrive() { @is_arriving = false }

pub fn open_childhood(number: Int) -> ignorable Bool {
  is_open = take_step(@hallway, saved => saved.choose(number))
  if is_open { go_in() }
  is_open
}

pub fn start_another() {
  add_childhood(saved => { _ = saved.start_another() })
}

pub fn do_differently(age: Age) {
  add_childhood(saved => { _ = saved.do_differently(age) })
}

fn add_childhood(add: pure fn(edit Hallway)) {
  refusal: Refusal? = if @hallway.is_full() { :hallway_full } else { none }
  if take_step(@hallway, add, refusal: refusal) { go_in() }
}

pub action paint_over(kept: Kept) {
  skip if running

  asked_about = @hallway
  is_sure = await dialog.confirm(
    painting_question(kept.number),
    detail: painting_warning(name_of(kept.upbringing), kept.upbringing.game),
    accept: "Paint over it",
    decline: "Keep it",
    is_destructive: true,
  )
  if is_sure {
    take_step(asked_about, saved => saved.paint_over(kept.number))
  }
}
