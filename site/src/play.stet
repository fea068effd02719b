// The page's state. Only the parent's choices are saved, and the childhood follows from them.
import json { Json }
import storage
import widgets/dialog
import widgets/toasts
import ./art/child { Look }
import ./captions { Refusal, loss_notice, painting_question, painting_warning, refusal_notice }
import ./rules/childhood { raised_in }
import ./rules/game { Game }
import ./rules/growth { Age }
import ./rules/hallway as hallway_rules { Hallway, Kept, Upbringing }
import ./rules/house { Movable, Move }
import ./rules/last_time { do_as_last_time, moves_last_time }
import ./rules/salvage { Remains, remains_of }

pub const default_name = "Wren"

// What the page saved before it had a hallway.
data Saved { game: Game = Game(), name: Text = "", look: Look = :mop }
Saved is Json

live old_store = storage.slot("childhood", Saved {}, on.outside_change: let_go())

live is_old_save_lost = @old_store.is_unreadable and @old_store.found is none

// What's left of the saved hallway, if it was damaged before this tab had read it.
var remains = look_for_damage()

// The hallway until one that's whole has been read or saved.
live first_hallway = match @remains {
  some(left) => left.hallway()
  none if @is_old_save_lost => remains_of("").hallway()
  none => Hallway(first: upbringing_in(@old_store.value))
}

// This has a key of its own, or a tab that still has the old page open would save over it.
live store = storage.slot("hallway", @first_hallway, on.outside_change: follow_another_tab())

// While saving fails, this is the hallway that the save holds unless another tab has played.
var before_unsaved_steps = Hallway()

fn upbringing_in(saved: Saved) -> Upbringing {
  Upbringing { name: saved.name, look: saved.look, game: saved.game }
}

fn look_for_damage() -> Remains? {
  text = try Storage.get(:local, "hallway")
  if json.try_decode<Hallway>(text) is none { remains_of(text) } else { none }
}

pub live hallway = @store.value

pub live current = @hallway.opened().game
pub live home = @current.home
pub live age = @current.age()
pub live is_over = @current.is_over()

live years = @current.years
pub live past = raised_in(@years)

// What the year would bring if it went by now.
pub live coming = @past.next_year(@home)

// What this childhood's original moved in the same year.
pub live last_moves = moves_last_time(@hallway)

pub live look = @hallway.opened().look
pub live typed_name = @hallway.opened().name
pub live name = name_of(@hallway.opened())

pub fn name_of(child: Upbringing) -> Text {
  if child.name.is_blank() { default_name } else { child.name.trim() }
}

// What the parent has picked up. It stays on its shelf until it's put somewhere else.
pub var held: Movable? = none

// The year whose memories are open.
pub var scene: Age? = none

pub var is_in_hallway = false

pub live is_covered = @scene is not none or @is_in_hallway

// The control that opens a childhood usually goes with it, so that childhood's heading takes the
// focus. On a phone, that also brings it into view.
pub var is_arriving = false

// A tab that was already open keeps its game, so it has no loss to report.
task report_an_unreadable_save {
  run while @store.found is none and (@store.is_unreadable or @is_old_save_lost)

  @remains = look_for_damage()
  let_go()
  report(@remains else remains_of(""))
}

fn report(left: Remains) {
  toasts.show(loss_notice(left.readable.size, left.lost), kind: :warning, duration: 0s)
}

// Every change to the save goes through here. The parent decided on it while looking at `seen`, so
// it's refused if another tab has saved something else since then.
fn change(seen: Hallway, make_change: pure fn(edit Hallway)) -> Bool {
  catch_up_with_the_old_save()
  catch_up_with_the_hallway()
  if @hallway != seen { return false }

  // After a failed save, the slot's own `change` never saves over a text that it hasn't read.
  var changed = copy seen
  make_change(edit changed)
  @store.set(changed)
  true
}

// The old save is only read, and only until there's a hallway.
fn catch_up_with_the_old_save() {
  if Storage.get(:local, "hallway") is not none { return }
  @old_store.read_again()
  if @old_store.is_unreadable {
    _ = Storage.set(:local, "childhood.unread", Storage.get(:local, "childhood"))
  }
}

// The slot doesn't take what another tab has saved if that's damaged, or while its own save has
// failed. Saving over it mends either, unless it has something that this tab hasn't seen.
fn catch_up_with_the_hallway() {
  @store.read_again()
  if not @store.has_failed {
    @before_unsaved_steps = @hallway
    if not @store.is_unreadable { return }
  }

  text = Storage.get(:local, "hallway") else return
  if json.try_decode<Hallway>(text) is some(saved) {
    if saved != @before_unsaved_steps { take_up(saved) }
    return
  }

  left = remains_of(text)
  if left.are_all_in(@before_unsaved_steps) or left.hallway() == @before_unsaved_steps { return }
  take_up(left.hallway())
  report(left)
}

fn take_up(saved: Hallway) {
  @before_unsaved_steps = saved
  @store.set(saved)
  follow_another_tab()
}

fn follow_another_tab() {
  @remains = none
  let_go()
}

// Makes a change that the parent decided on while looking at `seen`, or says why not. `refusal` is
// why the rules will do nothing with it, if they will. A tab that's behind is told only that, since
// the refusal may not hold in the game as it now is.
fn take_step(
  seen: Hallway,
  make_change: pure fn(edit Hallway),
  refusal: Refusal? = none,
) -> ignorable Bool {
  why_not = if change(seen, make_change) { refusal } else { some(Refusal.behind_another_tab) }
  if why_not is some(reason) { toasts.show(refusal_notice(reason)) }
  why_not is none
}

fn change_open(make_change: pure fn(edit Upbringing), refusal: Refusal? = none) -> ignorable Bool {
  take_step(@hallway, saved => saved.change_open(make_change), refusal: refusal)
}

pub fn set_name(text: Str) { change_open(open => open.name = text) }

pub fn set_look(chosen: Look) { change_open(open => open.look = chosen) }

pub fn pick_up(movable: Movable) { @held = movable }

pub fn put_down() { @held = none }

pub fn rearrange(move: Move) {
  put_down()
  refusal: Refusal? = if @current.allows(move) { none } else { :no_moves_left }
  change_open(open => { _ = open.game.rearrange(move) }, refusal: refusal)
}

pub fn put_everything_back() {
  put_down()
  change_open(open => open.game.put_everything_back())
}

pub fn repeat_last_time() {
  put_down()
  moves = @last_moves else return
  refusal = @current.obstacle_to(moves).map(obstacle => Refusal.cannot_repeat(obstacle))
  take_step(@hallway, saved => do_as_last_time(edit saved), refusal: refusal)
}

pub fn pass_a_year() {
  put_down()
  if change_open(open => open.game.pass_a_year()) { open_scene(@years.size) }
}

pub fn open_scene(year: Int) {
  if year <= @years.size { @scene = Age.of(year) }
}

pub fn close_scene() { @scene = none }

// Whatever was held or open may belong to a game that has now gone.
fn let_go() {
  put_down()
  close_scene()
}

pub fn enter_hallway() {
  put_down()
  @is_in_hallway = true
}

pub fn leave_hallway() { @is_in_hallway = false }

// Shows the childhood that has just been opened.
fn go_in() {
  let_go()
  leave_hallway()
  @is_arriving = true
}

pub fn arrive() { @is_arriving = false }

pub fn open_childhood(number: Int) -> ignorable Bool {
  is_open = take_step(@hallway, saved => saved.choose(number))
  if is_open { go_in() }
  is_open
}

pub fn start_another() {
  add_childhood(saved => { _ = saved.start_another() })
}

pub fn do_differently(age: Age) {
  add_childhood(saved => { _ = saved.do_differently(age) })
}

fn add_childhood(add: pure fn(edit Hallway)) {
  refusal: Refusal? = if @hallway.is_full() { :hallway_full } else { none }
  if take_step(@hallway, add, refusal: refusal) { go_in() }
}

pub action paint_over(kept: Kept) {
  skip if running

  asked_about = @hallway
  is_sure = await dialog.confirm(
    painting_question(kept.number),
    detail: painting_warning(name_of(kept.upbringing), kept.upbringing.game),
    accept: "Paint over it",
    decline: "Keep it",
    is_destructive: true,
  )
  if is_sure { take_step(asked_about, saved => saved.paint_over(kept.number)) }
}
