import json
import test_tabs { BrowserTab, css, open_blank_tab, open_tab }
import ../helpers {
  do_differently, doors, open_childhood, open_game, open_hallway, paint_over, pass_years, place_of,
  saved_in, shelve,
}
import ../rules/hallway as hallway_rules { Hallway }
import ../rules/house { Move }
import ../rules/samples { copied_at, game_arranged }

with test_tabs

test "the child goes and stands by whatever is most tempting" {
  tab = open_tab("/")
  expect tab.texts(css(".outlook dd")) == ["Toolbox", "Radio, by 10 cm"]
  expect tab.attribute(css("#room-study .child"), "data-height") == "75"
  shelve(tab, "Radio", "bed")
  expect tab.texts(css(".outlook dd")) == ["Radio", "Seashell, by 20 cm"]
  expect tab.count(css(".room .child")) == 1 and tab.count(css("#room-bedroom .child")) == 1
  expect tab.attribute(css(".sparkles"), "transform") == "translate(72 -48)"
}

// Nothing has been moved, and the year at this age is being arranged.
fn open_at(age: Int) -> BrowserTab { open_game(game_arranged(List.filled(age, List<Move>()))) }

test "with nothing in hand, the controls give the year's advice" {
  (age, advice) = each([
    (2, "Climbing has been invented. The stool raises the line in any room that you carry it to."),
    (9, "A thing that's left on the bed is hard to ignore."),
    (12, "A thing that's left on the bed is hard to ignore."),
    (18, "This is the last year. Is there anything that you'd like to be found?"),
  ])
  tab = open_at(age)
  expect tab.is_visible("Wren at {age}") and tab.texts(css(".hand")) == [advice]
}

test "a teenager who can reach everything misses nothing, and is done with what's been found" {
  tab = open_at(13)
  tab.click("Stepladder")
  tab.click("Carry it to the study")
  expect tab.texts(css(".outlook > *"))
    == ["Has an eye on", "Old letters", "Just misses", "Matches, by 3 cm"]
  pass_years(tab, 1)
  expect tab.texts(css(".outlook dt")) == ["Has an eye on"] and tab.count(css("#missing")) == 0
  expect tab.count(css(`.spot[data-tip*="Out of reach"]`)) == 0
  tab.click("Old letters")
  expect tab.texts(css("#prospect")) == ["Found at 13. It has said all that it has to say."]
  tab.click("Stool")
  expect tab.texts(css("#prospect")) == ["It adds 30 cm of reach in its room."]
}

test "the name and the look are kept, and a blank name gets a default" {
  tab = open_tab("/")
  tab.type("Your child's name", "  ")
  expect tab.is_visible("Wren at 1")
  tab.type("Your child's name", "Émile ")
  tab.click("Dark curls")
  tab.reload()
  expect tab.is_visible("Émile at 1") and tab.attribute("Dark curls", "aria-pressed") == "true"
}

// No. 1 is at 11, and the matches have just been moved.
fn number_one() -> Hallway {
  moves: List<(Int, Move)> = [
    (7, :shelve(:letters, :bed)), (8, :shelve(:fiddle, :crate)), (8, :carry(:stool, :study)),
    (10, :shelve(:radio, :mantel)), (10, :carry(:ladder, :kitchen)),
    (11, :shelve(:matches, :ledge)),
  ]
  var hallway = Hallway()
  for (age, move) in moves {
    hallway.change_open(open => {
      while open.game.age() < age { open.game.pass_a_year() }
      _ = open.game.rearrange(move)
    })
  }

  hallway
}

fn open_number_one() -> BrowserTab { open_hallway(number_one()) }

const same = "Same as last time"

// The line and the button come and go together.
fn last_time(tab: BrowserTab) -> Text? {
  lines = tab.texts(css("#last-time"))
  expect tab.count(same) == lines.size
  lines.first()
}

fn eyeing(tab: BrowserTab) -> Text { tab.texts(css("#eyeing"))[0] }

test "a copy makes its own original's moves, in each year that has gone by there" {
  set_time_limit(120s)
  tab = open_number_one()
  expect last_time(tab) is none
  do_differently(tab, 7)
  expect last_time(tab) == "Last time: old letters to the bed."
  expect tab.is_visible("2 moves left") and tab.is_disabled(same)
  tab.click("Put everything back")
  tab.click(same)
  expect place_of(tab, "Old letters") == "on the bed" and tab.is_visible("2 moves left")
  expect tab.is_visible("Wren at 7") and eyeing(tab) == "Old letters, photograph"

  // My own change lives on.
  tab.click("Put everything back")
  shelve(tab, "Telescope", "armchair")
  pass_years(tab, 1)
  expect eyeing(tab) == "Paintbox, clock"
  tab.click(same)
  for is_reloaded in [false, true] {
    if is_reloaded { tab.reload() }
    expect last_time(tab) == "Last time: fiddle to the apple crate, stool to the study."
    expect tab.is_visible("1 move left") and eyeing(tab) == "Fiddle, paintbox"
    expect tab.count(css(`#room-kitchen .sparkles[transform="translate(34 -28)"]`)) == 1
    expect ["Fiddle", "Stool", "Telescope", "Old letters"].map(name => place_of(tab, name))
      == ["on the apple crate", "in the study", "on the armchair", "on the top of the bookcase"]
  }

  // So does one that I've made this year.
  tab.click("Put everything back")
  shelve(tab, "Atlas", "shelf over the bed")
  tab.click(same)
  expect tab.is_visible("0 moves left")
  expect ["Fiddle", "Stool", "Atlas"].map(name => place_of(tab, name))
    == ["on the apple crate", "in the study", "on the shelf over the bed"]

  pass_years(tab, 1)
  expect last_time(tab) == "Last time: nothing moved." and tab.is_disabled(same)
  pass_years(tab, 1)
  expect last_time(tab)
    == "Last time: radio to the mantelpiece, clock to the cabinet, stepladder to the kitchen."
  tab.click(same)
  expect tab.is_visible("0 moves left") and eyeing(tab) == "Matches, toolbox"
  expect ["Radio", "Clock", "Stepladder"].map(name => place_of(tab, name))
    == ["on the mantelpiece", "on the cabinet", "in the kitchen"]

  // The year at 11 hasn't gone by in the original, until it's let go by.
  pass_years(tab, 1)
  expect tab.is_visible("Wren at 11") and last_time(tab) is none
  open_childhood(tab, 1)
  expect saved_in(tab).kept[0] == number_one().kept[0]
  pass_years(tab, 1)
  open_childhood(tab, 2)
  expect last_time(tab) == "Last time: matches to the picture ledge."

  // A copy of a copy never goes by No. 1.
  do_differently(tab, 7)
  expect last_time(tab) == "Last time: telescope to the armchair."
  paint_over(tab, 2)
  expect tab.is_visible("No. 3") and last_time(tab) is none
}

test "a listed thing that's already in place costs no move" {
  tab = open_number_one()
  do_differently(tab, 7)
  shelve(tab, "Fiddle", "apple crate")
  pass_years(tab, 1)
  expect last_time(tab) == "Last time: fiddle to the apple crate, stool to the study."
  tab.click(same)
  expect ["Fiddle", "Stool"].map(name => place_of(tab, name))
    == ["on the apple crate", "in the study"]
  expect tab.is_visible("2 moves left") and tab.is_disabled(same)
}

test "a copy that only ever does the same as last time ends with the same note" {
  set_time_limit(120s)
  tab = open_number_one()
  pass_years(tab, 8)
  note = tab.texts(css(".farewell"))
  expect note[0].contains("collect lullabies")
  do_differently(tab, 1)
  for _ in 0..18 {
    if not tab.is_disabled(same) { tab.click(same) }
    pass_years(tab, 1)
  }

  expect tab.texts(css(".farewell")) == note and last_time(tab) is none
  expect doors(tab)[1].starts_with("No. 2 Open Wren off to collect lullabies")
  expect doors(tab)[1].ends_with("Hasn't parted from No. 1")
}

test "with something of mine in the way, the button moves nothing until there's room" {
  tab = open_number_one()
  do_differently(tab, 7)
  is_from_last_year = each(true, false)
  if not is_from_last_year { pass_years(tab, 1) }
  shelve(tab, "Seed packets", "apple crate")
  if is_from_last_year { pass_years(tab, 1) }
  before = saved_in(tab)
  tab.click(same)
  expect tab.is_visible("Nothing was moved. The apple crate is taken by the seed packets.")
  expect saved_in(tab) == before
  shelve(tab, "Seed packets", "armchair")
  tab.click(same)
  expect ["Fiddle", "Stool"].map(name => place_of(tab, name))
    == ["on the apple crate", "in the study"]
}

test "the button never makes a fourth move, or only some of last time's" {
  tab = open_number_one()
  do_differently(tab, 7)
  pass_years(tab, 1)
  shelve(tab, "Atlas", "armchair")
  shelve(tab, "Clock", "picture ledge")
  before = saved_in(tab)
  tab.click(same)
  expect tab.is_visible("Nothing was moved. With your own moves, that would make more than three.")
  expect saved_in(tab) == before
  shelve(tab, "Clock", "mantelpiece")
  tab.click(same)
  expect tab.is_visible("0 moves left") and tab.is_disabled(same)
}

test "a copy that was saved earlier has the button, which puts down what's held" {
  var hallway = number_one()
  expect hallway.do_differently(7)
  hallway.change_open(open => open.game.pass_a_year())
  tab = open_hallway(hallway)
  tab.click("Clock")
  expect tab.count(css(".vacancy")) == 6
  tab.click(same)
  expect tab.count(css(".vacancy")) == 0 and tab.is_visible("1 move left")
}

test "the line follows what another tab does with the original" {
  one = open_number_one()
  do_differently(one, 8)
  other = open_tab("/")
  other.click("Put everything back")
  one.click(same)
  expect other.is_disabled(same) and other.is_visible("1 move left")
  paint_over(other, 1)
  expect last_time(one) is none
}

test "the keyboard presses the button, and keeps its place in the controls" {
  tab = open_number_one()
  tab.resize(each(390, 1280), 800)
  do_differently(tab, 7)
  pass_years(tab, 1)
  tab.focus("Let the year go by")
  tab.press("shift+tab")
  expect tab.is_focused(same)
  key = each("enter", "space")
  tab.press(key)
  expect tab.is_visible("1 move left") and tab.is_focused(css("#last-time"))
  tab.press(key)
  expect tab.is_visible("1 move left") and tab.is_visible("Wren at 8")
  tab.press("tab")
  expect tab.is_focused("Put everything back")
}

test "a finger presses the button on a phone" {
  tab = open_blank_tab()
  tab.add_touch_screen()
  tab.resize(320, 568)
  tab.store(:local, "hallway", json.encode(copied_at(1, [(1, :shelve(:fiddle, :bed))])))
  tab.visit("/")
  tab.tap("Put everything back")
  expect tab.is_visible("3 moves left")
  tab.tap(same)
  expect tab.is_visible("2 moves left") and tab.is_disabled(same)
}

test "in the fullest hallway, the button changes only the last copy's last year" {
  set_time_limit(120s)
  var hallway = copied_at(18, [(18, :shelve(:fiddle, :mantel)), (18, :carry(:ladder, :bedroom))])
  while not hallway.is_full() {
    hallway.change_open(open => open.game.pass_a_year())
    expect hallway.do_differently(18)
  }

  tab = open_hallway(hallway)
  tab.click("Put everything back")
  expect last_time(tab)
    == "Last time: fiddle to the mantelpiece, clock to the wardrobe, stepladder to the bedroom."
  expect tab.is_visible("No. 12") and tab.is_visible("3 moves left")
  tab.click(same)
  expect saved_in(tab) == hallway
}
