// The page's state. Only the parent's choices are saved, and the childhood follows from them.
import json { Json }
import storage
import widgets/dialog
import widgets/toasts
import ./art/child { Look }
import ./rules/childhood { raised_in }
import ./rules/game { Game }
import ./rules/growth { Age }
import ./rules/house { Movable, Move }

pub const default_name = "Wren"

data Saved { game: Game = Game(), name: Text = "", look: Look = :mop }
Saved is Json

live store = storage.slot("childhood", Saved {}, on.outside_change: let_go())

pub live current = @store.value.game
pub live home = @current.home
pub live age = @current.age()
pub live is_over = @current.is_over()

live years = @current.years
pub live past = raised_in(@years)

// What the year would bring if it went by now.
pub live coming = @past.next_year(@home)

pub live look = @store.value.look
pub live typed_name = @store.value.name
pub live name: Text = if @typed_name.is_blank() { default_name } else { @typed_name.trim() }

// What the parent has picked up. It stays on its shelf until it's put somewhere else.
pub var held: Movable? = none

// The year whose memories are open.
pub var scene: Age? = none

// A tab that was already open keeps its game, so it has no loss to report.
task report_an_unreadable_save {
  run while @store.is_unreadable and @store.found is none

  toasts.show(
    "The saved childhood couldn't be read, so this is a new one.",
    kind: :warning,
    duration: 0s,
  )
}

// Every change to the save goes through here. The parent decided on it while looking at `seen`, so
// it's refused if another tab has saved something else since then.
fn change(seen: Saved, make_change: pure fn(edit Saved)) -> ignorable Bool {
  is_made = @store.change(saved => {
    if saved != seen { return false }
    make_change(edit saved)
    true
  })

  if not is_made {
    toasts.show("The game has changed in another tab, so nothing was done.")
  }

  is_made
}

pub fn set_name(text: Str) { change(@store.value, saved => saved.name = text) }

pub fn set_look(chosen: Look) { change(@store.value, saved => saved.look = chosen) }

pub fn pick_up(movable: Movable) { @held = movable }

pub fn put_down() { @held = none }

pub fn rearrange(move: Move) {
  put_down()
  if @current.allows(move) {
    change(@store.value, saved => { _ = saved.game.rearrange(move) })
  } else {
    toasts.show("You can move only three things a year. Put one back to move another.")
  }
}

pub fn put_everything_back() {
  put_down()
  change(@store.value, saved => saved.game.put_everything_back())
}

pub fn pass_a_year() {
  put_down()
  if change(@store.value, saved => saved.game.pass_a_year()) { open_scene(@years.size) }
}

pub fn open_scene(year: Int) {
  if year <= @years.size { @scene = Age.of(year) }
}

pub fn close_scene() { @scene = none }

// Whatever was held or open may belong to a game that has now gone.
fn let_go() {
  put_down()
  close_scene()
}

pub action start_again() {
  skip if running

  asked_about = @store.value
  is_sure = await dialog.confirm(
    "Paint over the doorframe?",
    detail: "{@name}'s childhood will be gone for good.",
    accept: "Paint over it",
    decline: "Keep it",
    is_destructive: true,
  )
  if not is_sure { return }
  let_go()
  change(asked_about, saved => saved = Saved {})
}
