// How the page tests open the page, play it and read it. This file has no tests of its own.
import json
import test_tabs { BrowserTab, css, open_blank_tab }
import ./rules/game { Game }
import ./rules/hallway { Hallway, Upbringing }
import ./rules/samples { copied_at }
import ./rules/worries { Worry, hint_for }

// Opening the page.

// The storage has just this text, which needn't be a save that can be read.
pub fn open_saved(key: Str, text: Str) -> BrowserTab {
  tab = open_blank_tab()
  tab.store(:local, key, text)
  tab.visit("/")
  tab
}

pub fn open_hallway(hallway: Hallway) -> BrowserTab { open_saved("hallway", json.encode(hallway)) }

// The game is Wren's, and is the only one in the hallway.
pub fn open_game(game: Game) -> BrowserTab {
  open_hallway(Hallway(first: Upbringing { ..Upbringing(), game }))
}

// A copy at 2, with the longest "Last time" line that there can be.
pub fn open_longest_line() -> BrowserTab {
  hallway = copied_at(2, [
    (1, :shelve(:shell, :bed)), (1, :shelve(:letters, :crate)), (2, :shelve(:seeds, :bookcase_top)),
    (2, :shelve(:letters, :over_desk)), (2, :shelve(:tales, :bedroom_sill)),
  ])
  open_hallway(hallway)
}

// Playing. A step that goes into the hallway comes out again.

pub fn shelve(tab: BrowserTab, thing: Str, shelf: Str) {
  tab.click(thing)
  tab.click("Put it on the {shelf}")
}

// At 1, these three moves leave nothing within reach.
pub fn put_everything_out_of_reach(tab: BrowserTab) {
  shelve(tab, "Toolbox", "picture ledge")
  shelve(tab, "Paintbox", "shelf over the bed")
  shelve(tab, "Fairy tales", "shelf over the desk")
}

pub fn pass_years(tab: BrowserTab, count: Int) {
  for _ in 0..count {
    tab.click("Let the year go by")
    tab.click("Carry on")
  }
}

pub fn do_differently(tab: BrowserTab, age: Int) {
  tab.click("Age {age}")
  tab.click("Do this year differently")
}

pub fn open_childhood(tab: BrowserTab, number: Int) {
  tab.click("Hallway")
  tab.click(css("#door-{number}"))
  leave_hallway(tab)
}

pub fn start_another(tab: BrowserTab) {
  tab.click("Hallway")
  tab.click(css(".doors button", text: "Start another childhood"))
  leave_hallway(tab)
}

pub fn paint_over(tab: BrowserTab, number: Int) {
  tab.click("Hallway")
  tab.click("Paint over No. {number}")
  tab.click("Paint over it")
  leave_hallway(tab)
}

pub fn leave_hallway(tab: BrowserTab) {
  if tab.count(css(".hallway")) > 0 { tab.click("Back to the house") }
}

// Reading the page.

pub const lost_notice = "The saved childhood couldn't be read, so this is a new one."

pub fn saved_in(tab: BrowserTab) -> Hallway {
  json.decode<Hallway>(tab.stored(:local, "hallway") else "")
}

// Where a thing or a piece of furniture is, as its tooltip says, such as "on the bed".
pub fn place_of(tab: BrowserTab, name: Str) -> Text {
  tip = tab.attribute(name, "data-tip") else panic("it has a tooltip")
  Text((tip.cut('.').0).strip_prefix("{name}, ") else panic("that begins with its name"))
}

pub fn toasts_in(tab: BrowserTab) -> List<Text> {
  tab.texts(css(".toast")).map(text => text.replace(" ×", ""))
}

// Each listed worry, with whatever is written under its riddle.
pub fn listed_worries(tab: BrowserTab) -> List<(Worry, Text)> {
  tab.texts(css(".worries li")).map(entry => {
    for worry in Worry.all {
      line = entry.strip_prefix("{worry.label} {hint_for(worry)}") else continue
      return (worry, line.trim())
    }

    panic("an entry doesn't begin with a worry and its riddle")
  })
}

pub fn read_in_hallway(tab: BrowserTab, selector: Str) -> List<Text> {
  tab.click("Hallway")
  texts = tab.texts(css(selector))
  leave_hallway(tab)
  texts
}

// What's written under each doorframe.
pub fn doors(tab: BrowserTab) -> List<Text> { read_in_hallway(tab, ".door .plaque") }

// The scrapbook has this many of each.
pub fn expect_counts(tab: BrowserTab, combinations: Int, callings: Int) {
  expect read_in_hallway(tab, ".scrapbook h4")
    == ["Combinations: {combinations} of 38", "Callings: {callings} of 15"]
}
