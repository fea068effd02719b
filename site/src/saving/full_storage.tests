// Saves that fail, because the storage is full.
import json
import random
import test_tabs { BrowserTab, css, open_tab, wait }
import ../helpers {
  doors, open_hallway, paint_over, pass_years, place_of, saved_in, shelve, toasts_in,
}
import ../play { name_of }
import ../rules/hallway { Hallway }
import ../rules/samples { game_after, with_damage_to }

with test_tabs

test "the game goes on when it can't be saved" {
  tab = open_tab("/")
  tab.set_storage_full(true)
  shelve(tab, "Fiddle", "bed")
  pass_years(tab, 2)
  expect tab.is_visible("Wren at 3") and tab.attribute("Age 1", "data-tip") == "75 cm: fiddle"
}

const unsaved_notice = "Your changes couldn't be saved on this device."
const refusal = "The game has changed in another tab, so nothing was done."

// No. 1 is finished, and No. 2 is open at 6.
fn second_at_six() -> Hallway {
  var two = Hallway()
  two.change_open(open => open.game = game_after([]))
  expect two.start_another()
  two.change_open(open => {
    for _ in 0..5 { open.game.pass_a_year() }
  })

  two
}

// The storage is left full, and the tab shows 7.
fn open_with_an_unsaved_year() -> BrowserTab {
  tab = open_hallway(second_at_six())
  tab.set_storage_full(true)
  pass_years(tab, 1)
  expect tab.is_visible(unsaved_notice)
  tab.click("Dismiss")
  expect tab.is_visible("Wren at 7") and saved_in(tab) == second_at_six()
  tab
}

test "after a failed save, a tab follows another that painted over to make room, and saves again" {
  tab = open_with_an_unsaved_year()
  other = open_tab("/")
  expect other.is_visible("Wren at 6")

  // Unlike a real one, the simulated storage wouldn't take even a shorter save.
  tab.set_storage_full(false)
  paint_over(other, 1)
  other.close()
  tab.click("Let the year go by")
  expect toasts_in(tab) == [refusal]
  expect doors(tab) == ["No. 2 Open Wren at 6"]
  pass_years(tab, 5)
  tab.reload()
  expect doors(tab) == ["No. 2 Open Wren at 11"]
}

test "after a failed save, a tab follows another's move, and saves again" {
  tab = open_with_an_unsaved_year()
  tab.set_storage_full(false)
  other = open_tab("/")
  shelve(other, "Fiddle", "bed")
  other.close()
  tab.click("Let the year go by")
  expect toasts_in(tab) == [refusal]
  expect tab.is_visible("Wren at 6") and place_of(tab, "Fiddle") == "on the bed"
  pass_years(tab, 1)
  tab.reload()
  expect tab.is_visible("Wren at 7") and place_of(tab, "Fiddle") == "on the bed"
  expect saved_in(tab).kept[0] == second_at_six().kept[0]
}

test "with no other tab, unsaved years are kept, and saved once there's room" {
  tab = open_with_an_unsaved_year()
  pass_years(tab, 3)
  tab.set_storage_full(false)
  pass_years(tab, 1)
  expect tab.count(css(".toast")) == 0 and not tab.is_visible(unsaved_notice)
  tab.reload()
  expect tab.is_visible("Wren at 11")
}

test "after a failed save, a fourth move is told of another tab's change like any other step" {
  tab = open_with_an_unsaved_year()
  for (thing, shelf) in [("Fiddle", "bed"), ("Clock", "armchair"), ("Atlas", "apple crate")] {
    shelve(tab, thing, shelf)
  }

  tab.set_storage_full(false)
  paint_over(open_tab("/"), 1)
  shelve(tab, "Seashell", "picture ledge")
  expect toasts_in(tab) == [refusal]
  expect tab.is_visible("Wren at 6") and tab.is_visible("3 moves left")
}

type Happening = step | fill | free | save_elsewhere(is_heard: Bool) | damage(is_heard: Bool)

// What a tab should be showing, and what it has yet to learn.
data Sitting {
  shown: Hallway,
  newest: Hallway,
  is_full: Bool = false,
  is_damaged: Bool = false,
  is_unsaved: Bool = false,
  is_behind: Bool = false,
}

fn Sitting.go_through(edit self, tab: BrowserTab, happening: Happening) {
  match happening {
    :step => @step(tab)
    :fill | :free => {
      @is_full = happening == :fill
      tab.set_storage_full(@is_full)
    }
    :save_elsewhere(is_heard) => {
      @newest.change_open(open => open.name += "o")
      tab.store(:local, "hallway", json.encode(@newest), is_heard: is_heard)
      @is_damaged = false
      @is_behind = @is_unsaved or not is_heard
      if not @is_behind { @shown = @newest }
    }
    :damage(is_heard) => {
      if not @newest.has(1) { return }
      tab.store(:local, "hallway", with_damage_to(1, @newest), is_heard: is_heard)
      @is_damaged = true
    }
  }
}

fn Sitting.step(edit self, tab: BrowserTab) {
  before = tab.stored(:local, "hallway")
  tab.click("Let the year go by")
  expect toasts_in(tab).has(refusal) == @is_behind
  if @is_behind {
    if @is_damaged { @newest.paint_over(1) }
    @shown = @newest
    wait(10s)
  } else {
    @shown.change_open(open => open.game.pass_a_year())
    tab.click("Carry on")
  }

  child = @shown.opened()
  expect tab.is_visible("{name_of(child)} at {child.game.age()}")
  if @is_full {
    expect tab.stored(:local, "hallway") == before
  } else {
    expect saved_in(tab) == @shown
    (@newest, @is_damaged) = (@shown, false)
  }

  @is_unsaved = @is_full and (@is_damaged or not @is_behind)
  @is_behind = false
}

// Damage is to No. 1, which is lost only if this tab is behind.
test "a step is refused just if another tab has played, and is otherwise saved if there's room" {
  set_time_limit(240s)
  var rng = random.new(each(0..80))
  choices: List<Happening> = [
    :step, :step, :step, :fill, :free, :save_elsewhere(true), :save_elsewhere(false), :damage(true),
    :damage(false),
  ]
  happenings = List.filled_by(8, _ => choices[rng.below(choices.size)]) + [:free, :step, :step]

  tab = open_with_an_unsaved_year()
  var sitting = Sitting {
    shown: second_at_six(),
    newest: second_at_six(),
    is_full: true,
    is_unsaved: true,
  }

  sitting.shown.change_open(open => open.game.pass_a_year())
  for happening in happenings { sitting.go_through(tab, happening) }
}

test "unsaved years are saved if room was made by clearing the storage" {
  tab = open_with_an_unsaved_year()
  tab.store(:local, "hallway", none, is_heard: each(true, false))
  tab.set_storage_full(false)
  pass_years(tab, 1)
  tab.reload()
  expect tab.is_visible("Wren at 8") and saved_in(tab).kept[0] == second_at_six().kept[0]
}
