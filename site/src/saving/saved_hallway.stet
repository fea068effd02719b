// Keeps the hallway in the browser's storage. The storage may be full or damaged, and other tabs
// save there too, so a tab catches up with what's there before each change.
import json
import storage
import widgets/toasts
import ../captions { loss_notice }
import ../rules/hallway { Hallway }
import ../rules/salvage { Remains, nothing_readable, remains_of }
import ./old_save { old_save }

// The old save has another key, or a tab that still has the old page open would save over this.
const storage_key = "hallway"

type Stored = nothing | whole(Hallway) | damaged(Remains)

fn read_storage() -> Stored {
  text = Storage.get(:local, storage_key) else return :nothing
  if json.try_decode<Hallway>(text) is some(saved) { return :whole(saved) }
  :damaged(remains_of(text))
}

fn look_for_damage() -> Remains? {
  if read_storage() is :damaged(left) { left } else { none }
}

fn report_loss(left: Remains) {
  toasts.show(loss_notice(left.readable.size, left.lost), kind: :warning, duration: 0s)
}

// `on.outside_change` runs when the hallway is replaced by one that this tab didn't make.
pub helper saved_hallway(on.outside_change) {
  live earlier = old_save(on.outside_change: on.outside_change())

  // What's left of the saved hallway, if it was damaged before this tab had read it.
  var remains = look_for_damage()

  // The hallway until one that's whole has been read or saved.
  live stand_in = match @remains {
    some(left) => left.hallway()
    none if @earlier.is_lost => nothing_readable().hallway()
    none => Hallway(first: @earlier.upbringing)
  }

  live slot = storage.slot(storage_key, @stand_in, on.outside_change: follow_another_tab())

  pub live hallway = @slot.value

  // The hallway as it was before the steps that couldn't be saved, while there are any.
  var before_unsaved_steps: Hallway? = none
  tested claim (@before_unsaved_steps is not none) == @slot.has_failed

  // A tab that was already open keeps its game, so it has no loss to report.
  task report_an_unreadable_save {
    run while @slot.found is none and (@slot.is_unreadable or @earlier.is_lost)

    @remains = look_for_damage()
    on.outside_change()
    report_loss(@remains else nothing_readable())
  }

  // The parent decided on this change while looking at `seen`. Returns false, and makes no change,
  // if another tab has saved something else since then.
  pub fn change(seen: Hallway, make_change: pure fn(edit Hallway)) -> Bool {
    catch_up()
    if @hallway != seen { return false }

    // After a failed save, the slot's own `change` never saves over a text that it hasn't read.
    var changed = copy seen
    make_change(edit changed)
    save(changed, over: expected())
    true
  }

  // What the storage holds, unless another tab has played.
  fn expected() -> Hallway { @before_unsaved_steps else @hallway }

  // `over` is the hallway that the storage will still hold if this fails.
  fn save(changed: Hallway, over: Hallway) {
    @slot.set(changed)
    @before_unsaved_steps = if @slot.has_failed { over } else { none }
  }

  fn catch_up() {
    if Storage.get(:local, storage_key) is none { @earlier.catch_up() }
    @slot.read_again()

    // The slot takes what another tab has saved, unless that's damaged or its own save has failed.
    if not @slot.has_failed and not @slot.is_unreadable { return }
    match read_storage() {
      :nothing => {}
      :whole(saved) => if saved != expected() { take_up(saved) }
      :damaged(left) => catch_up_with_damage(left)
    }
  }

  // Saving over a damaged text mends it, unless it has something that this tab hasn't seen.
  fn catch_up_with_damage(left: Remains) {
    if left.are_all_in(expected()) or left.hallway() == expected() { return }
    take_up(left.hallway())
    report_loss(left)
  }

  // Gives up this tab's hallway, and any unsaved steps, for another tab's.
  fn take_up(theirs: Hallway) {
    save(theirs, over: theirs)
    follow_another_tab()
  }

  fn follow_another_tab() {
    @remains = none
    on.outside_change()
  }
}
