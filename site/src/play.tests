import json
import random
import test_tabs { BrowserTab, css, open_tab, wait }
import ./helpers {
  doors, expect_counts, open_game, open_hallway, open_saved, pass_years, place_of, saved_in, shelve,
  toasts_in,
}
import ./rules/game { Game }
import ./rules/samples { game_after, game_arranged, game_lived, hallway_of, moves_from }

with test_tabs

// Ada is at 9. She had the letters on her bed at 7, and the fiddle has just gone to the crate.
fn save_from_before_the_hallway() -> Text {
  first = `
    {"shelves":["wardrobe","kitchen_sill","bookcase_top","alcove","dresser","low_bookshelf",
    "high_bookshelf","bedroom_sill","cabinet","desk","mantel","kitchen_table","toy_chest",
    "dresser_top"],"rooms":["kitchen","parlor"]}
    `
  seventh = first.replace("bookcase_top", "bed")
  gone_by = (List.filled(6, Text(first)) + [seventh, seventh]).join(",")
  ninth = seventh.replace("wardrobe", "crate")
  "\{\"game\":\{\"years\":[{gone_by}],\"home\":{ninth}},\"name\":\"Ada\",\"look\":\"curls\"}"
}

fn expect_ada_as_she_was(tab: BrowserTab) {
  expect tab.is_visible("Ada at 9") and tab.is_visible("2 moves left")
  expect tab.count(css(`.doorframe g[fill="#2f2320"]`)) == 1
  expect place_of(tab, "Fiddle") == "on the apple crate"
  expect place_of(tab, "Old letters") == "on the bed"
}

test "a save from before the hallway opens as No. 1, and keeps its half-arranged year" {
  tab = open_saved("childhood", save_from_before_the_hallway())
  expect_ada_as_she_was(tab)
  expect doors(tab) == ["No. 1 Open Ada at 9"]
  expect_counts(tab, 7, 0)
  tab.click("Start another childhood")
  expect tab.is_visible("Wren at 1")
  tab.reload()
  helpers.open_childhood(tab, 1)
  expect_ada_as_she_was(tab)
}

// A save from before the hallway needn't have a name or a look.
fn open_old_game(game: Game) -> BrowserTab {
  open_saved("childhood", "\{\"game\":{json.encode(game)}}")
}

test "any game from before the hallway shows just as it would in one" {
  set_time_limit(120s)
  moves = moves_from(each(0..3))
  game = each([
    game_arranged(moves[..1]),
    game_arranged(moves[..7]),
    game_arranged(moves),
    game_lived(moves),
  ])
  tab = open_old_game(game)
  shown = tab.screen()
  tab.store(:local, "childhood", none)
  expect tab.is_visible("Wren at 1") and tab.is_visible("3 moves left")
  expect open_game(game).screen() == shown
}

test "two tabs that opened a save from before the hallway both follow its first step" {
  (tab, other) = (open_old_game(game_arranged([[], [], []])), open_tab("/"))
  shelve(other, "Old letters", "bed")
  expect place_of(tab, "Old letters") == "on the bed"
  pass_years(tab, 1)
  expect tab.is_visible("Wren at 4") and other.is_visible("Wren at 4") and toasts_in(tab) == []
}

const one_lost = "A saved childhood couldn't be read, so it has been painted over."

fn three_with_the_second_open() -> Hallway {
  var three = hallway_of(["Ada", "Bo", "Cy"])
  three.choose(2)
  three
}

// The hallway's text, in which two of this childhood's things share a shelf.
fn with_damage_to(number: Int, whole: Hallway) -> Text {
  own = json.encode(whole.kept.first_where(one => one.number == number) else panic("it's kept"))
  json.encode(whole).replace(own, own.replace("alcove", "desk"))
}

test "a childhood that can't be read is painted over and set aside, and the others stay" {
  three = three_with_the_second_open()
  tab = open_hallway(three)
  damaged = with_damage_to(2, three)
  tab.store(:local, "hallway", damaged)
  tab.reload()
  expect tab.is_visible(one_lost)
  expect doors(tab) == ["No. 1 Ada at 2", "No. 3 Open Cy at 4"]
  tab.click("Start another childhood")
  expect doors(tab) == ["No. 1 Ada at 2", "No. 3 Cy at 4", "No. 4 Open Wren at 1"]
  expect saved_in(tab).kept[..2] == [three.kept[0], three.kept[2]]
  expect tab.stored(:local, "hallway.unread") == damaged
  tab.reload()
  expect tab.count(css(".toast")) == 0 and tab.is_visible("No. 4")
}

test "a tab that had read a childhood before it was damaged saves it again" {
  three = three_with_the_second_open()
  tab = open_hallway(three)
  tab.store(:local, "hallway", with_damage_to(2, three), is_heard: each(true, false))
  helpers.start_another(tab)
  expect tab.count(css(".toast")) == 0 and saved_in(tab).kept[..3] == three.kept
}

test "a tab doesn't save over what another has added to a hallway that's since been damaged" {
  three = three_with_the_second_open()
  tab = open_saved(
    "hallway",
    if each(true, false) { json.encode(three) } else { with_damage_to(2, three) },
  )
  var later = copy three
  later.choose(1)
  later.change_open(open => open.game.pass_a_year())
  damaged = with_damage_to(2, later)
  tab.store(:local, "hallway", damaged, is_heard: each(true, false))
  tab.click("Let the year go by")
  expect tab.count(css(".toast"), showing: "another tab") == 1
  expect doors(tab) == ["No. 1 Open Ada at 3", "No. 3 Cy at 4"]
  expect tab.stored(:local, "hallway.unread") == damaged
}

test "a damaged hallway doesn't bring back the save from before it" {
  tab = open_saved("childhood", save_from_before_the_hallway())
  tab.store(:local, "hallway", "?")
  tab.reload()
  expect doors(tab) == ["No. 2 Open Wren at 1"]
}

test "what's left of a damaged hallway can be played when it can't be saved" {
  damaged = with_damage_to(2, three_with_the_second_open())
  tab = open_saved("hallway", damaged)
  tab.set_storage_full(true)
  pass_years(tab, 2)
  expect tab.is_visible("Cy at 6") and tab.stored(:local, "hallway") == damaged
}

const unsaved_notice = "Your changes couldn't be saved on this device."
const refusal = "The game has changed in another tab, so nothing was done."

// No. 1 is finished, and No. 2 is open at 6.
fn second_at_six() -> Hallway {
  var two = Hallway()
  two.change_open(open => open.game = game_after([]))
  expect two.start_another()
  two.change_open(open => {
    for _ in 0..5 { open.game.pass_a_year() }
  })

  two
}

// The storage is left full, and the tab shows 7.
fn open_with_an_unsaved_year() -> BrowserTab {
  tab = open_hallway(second_at_six())
  tab.set_storage_full(true)
  pass_years(tab, 1)
  expect tab.is_visible(unsaved_notice)
  tab.click("Dismiss")
  expect tab.is_visible("Wren at 7") and saved_in(tab) == second_at_six()
  tab
}

test "after a failed save, a tab follows another that painted over to make room, and saves again" {
  tab = open_with_an_unsaved_year()
  other = open_tab("/")
  expect other.is_visible("Wren at 6")

  // Unlike a real one, the simulated storage wouldn't take even a shorter save.
  tab.set_storage_full(false)
  helpers.paint_over(other, 1)
  other.close()
  tab.click("Let the year go by")
  expect toasts_in(tab) == [refusal]
  expect doors(tab) == ["No. 2 Open Wren at 6"]
  pass_years(tab, 5)
  tab.reload()
  expect doors(tab) == ["No. 2 Open Wren at 11"]
}

test "after a failed save, a tab follows another's move, and saves again" {
  tab = open_with_an_unsaved_year()
  tab.set_storage_full(false)
  other = open_tab("/")
  shelve(other, "Fiddle", "bed")
  other.close()
  tab.click("Let the year go by")
  expect toasts_in(tab) == [refusal]
  expect tab.is_visible("Wren at 6") and place_of(tab, "Fiddle") == "on the bed"
  pass_years(tab, 1)
  tab.reload()
  expect tab.is_visible("Wren at 7") and place_of(tab, "Fiddle") == "on the bed"
  expect saved_in(tab).kept[0] == second_at_six().kept[0]
}

test "with no other tab, unsaved years are kept, and saved once there's room" {
  tab = open_with_an_unsaved_year()
  pass_years(tab, 3)
  tab.set_storage_full(false)
  pass_years(tab, 1)
  expect tab.count(css(".toast")) == 0 and not tab.is_visible(unsaved_notice)
  tab.reload()
  expect tab.is_visible("Wren at 11")
}

test "after a failed save, a fourth move is told of another tab's change like any other step" {
  tab = open_with_an_unsaved_year()
  for (thing, shelf) in [("Fiddle", "bed"), ("Clock", "armchair"), ("Atlas", "apple crate")] {
    shelve(tab, thing, shelf)
  }

  tab.set_storage_full(false)
  helpers.paint_over(open_tab("/"), 1)
  shelve(tab, "Seashell", "picture ledge")
  expect toasts_in(tab) == [refusal]
  expect tab.is_visible("Wren at 6") and tab.is_visible("3 moves left")
}

type Happening = step | fill | free | save_elsewhere(is_heard: Bool) | damage(is_heard: Bool)

// What a tab should be showing, and what it has yet to learn.
data Sitting {
  shown: Hallway,
  newest: Hallway,
  is_full: Bool = false,
  is_damaged: Bool = false,
  is_unsaved: Bool = false,
  is_behind: Bool = false,
}

fn Sitting.go_through(edit self, tab: BrowserTab, happening: Happening) {
  match happening {
    :step => @step(tab)
    :fill | :free => {
      @is_full = happening == :fill
      tab.set_storage_full(@is_full)
    }
    :save_elsewhere(is_heard) => {
      @newest.change_open(open => open.name += "o")
      tab.store(:local, "hallway", json.encode(@newest), is_heard: is_heard)
      @is_damaged = false
      @is_behind = @is_unsaved or not is_heard
      if not @is_behind { @shown = @newest }
    }
    :damage(is_heard) => {
      if not @newest.has(1) { return }
      tab.store(:local, "hallway", with_damage_to(1, @newest), is_heard: is_heard)
      @is_damaged = true
    }
  }
}

fn Sitting.step(edit self, tab: BrowserTab) {
  before = tab.stored(:local, "hallway")
  tab.click("Let the year go by")
  expect toasts_in(tab).has(refusal) == @is_behind
  if @is_behind {
    if @is_damaged { @newest.paint_over(1) }
    @shown = @newest
    wait(10s)
  } else {
    @shown.change_open(open => open.game.pass_a_year())
    tab.click("Carry on")
  }

  child = @shown.opened()
  expect tab.is_visible("{name_of(child)} at {child.game.age()}")
  if @is_full {
    expect tab.stored(:local, "hallway") == before
  } else {
    expect saved_in(tab) == @shown
    (@newest, @is_damaged) = (@shown, false)
  }

  @is_unsaved = @is_full and (@is_damaged or not @is_behind)
  @is_behind = false
}

// Damage is to No. 1, which is lost only if this tab is behind.
test "a step is refused just if another tab has played, and is otherwise saved if there's room" {
  set_time_limit(240s)
  var rng = random.new(each(0..80))
  choices: List<Happening> = [
    :step, :step, :step, :fill, :free, :save_elsewhere(true), :save_elsewhere(false), :damage(true),
    :damage(false),
  ]
  happenings = List.filled_by(8, _ => choices[rng.below(choices.size)]) + [:free, :step, :step]

  tab = open_with_an_unsaved_year()
  var sitting = Sitting {
    shown: second_at_six(),
    newest: second_at_six(),
    is_full: true,
    is_unsaved: true,
  }

  sitting.shown.change_open(open => open.game.pass_a_year())
  for happening in happenings { sitting.go_through(tab, happening) }
}

test "unsaved years are saved if room was made by clearing the storage" {
  tab = open_with_an_unsaved_year()
  tab.store(:local, "hallway", none, is_heard: each(true, false))
  tab.set_storage_full(false)
  pass_years(tab, 1)
  tab.reload()
  expect tab.is_visible("Wren at 8") and saved_in(tab).kept[0] == second_at_six().kept[0]
}
