// The page in windows of every shape. site/layouts.css says what the layouts are.
import test_tabs { BoundingBox, BrowserTab, css, open_tab, wait }
import ./captions { capitalized }
import ./helpers { open_hallway, open_longest_line, paint_over, pass_years, saved_in, shelve }
import ./rules/house { Shelf }
import ./rules/samples { copied_at }

with test_tabs

test "the page and its scenes fit a phone" {
  tab = open_tab("/")
  tab.resize(360, 740)
  tab.type("Your child's name", "Wolfeschlegelste")
  expect not tab.overflows_horizontally(css("html"))
  tab.click("Let the year go by")
  expect not tab.overflows_horizontally(css(".scene"))
}

test "in a narrow window, Tab doesn't leave the paintbox behind the controls" {
  tab = open_tab("/")
  tab.resize(800, 600)
  while not tab.is_focused("Paintbox") { tab.press("tab") }
  expect not tab.bounding_box("Paintbox").overlaps(tab.bounding_box(css(".controls")))
}

test "on a phone, the notice about three moves doesn't cover the button that gives them back" {
  tab = open_tab("/")
  tab.resize(390, 700)
  shelve(tab, "Fiddle", "bed")
  shelve(tab, "Clock", "armchair")
  shelve(tab, "Atlas", "apple crate")
  shelve(tab, "Seashell", "picture ledge")
  expect not tab.bounding_box(css(".toast")).overlaps(tab.bounding_box("Put everything back"))
}

const usual_windows = [(320, 568), (390, 700), (844, 390), (800, 600), (1280, 800)]

// Walks by Tab from the house to the doorframe. The controls should never cover the focus.
fn expect_tab_to_keep_clear(tab: BrowserTab) {
  // The controls are at their tallest with a long note in them.
  tab.press_in("Matches", "enter")
  tab.focus("Fairy tales")
  while not tab.is_focused("Age 1") {
    tab.press("tab")
    if tab.count(css(".controls :focus")) > 0 { continue }
    expect not tab.bounding_box(css(":focus")).overlaps(tab.bounding_box(css(".controls")))
  }
}

test "the year's controls never cover the focus, and a notice never covers them" {
  set_time_limit(120s)
  (width, height) = each(usual_windows)
  tab = open_tab("/")
  tab.resize(width, height)
  pass_years(tab, 1)
  for (thing, shelf) in [("Fiddle", "bed"), ("Clock", "armchair"), ("Atlas", "apple crate")] {
    shelve(tab, thing, shelf)
  }

  shelve(tab, "Seashell", "picture ledge")
  expect not tab.bounding_box(css(".toast")).overlaps(tab.bounding_box(css(".controls")))
  expect_tab_to_keep_clear(tab)
}

test "with the longest line, the controls fit the window, and cover neither the focus nor a notice" {
  set_time_limit(120s)
  (width, height) = each(usual_windows)
  tab = open_longest_line()
  tab.resize(width, height)
  tab.click("Put everything back")
  shelve(tab, "Clock", "armchair")
  tab.press_in("Same as last time", "enter")
  expect tab.is_focused("Same as last time")
  expect not tab.bounding_box(css(".toast")).overlaps(tab.bounding_box(css(".controls")))
  expect not tab.overflows_horizontally(css("html"))
  expect not tab.overflows_horizontally(css(".controls"))
  expect_tab_to_keep_clear(tab)
}

// Turns the wheel over `content`, which has to be at its top. Half of the window's rows of pixels
// should then be in `frame`, and clear of all that stayed put there.
fn expect_room(tab: BrowserTab, height: Int, frame: Str, content: Str) {
  parts = css("{frame} :not({content}, svg *)")
  before = tab.bounding_boxes(parts)
  tab.scroll_by(css(content), 0.0, 10.0)
  after = tab.bounding_boxes(parts)
  if after == before {
    // It's all in view, with nothing to scroll.
    expect after.all(box => 0.0 <= box.y and box.y + box.height <= F64(height))
    return
  }

  still = after.filter(box => before.has(box))
  whole = tab.bounding_box(css(frame))
  rows = List.filled_by(height, y => BoundingBox { ..whole, y: F64(y) + 0.5, height: 0.01 })
  free = rows.count(row => row.overlaps(whole) and not still.any(box => box.overlaps(row)))
  expect 2 * free >= height
}

test "zoomed in, half of the window shows the house or the story, and the game can be played" {
  set_time_limit(120s)
  (width, height) = each((320, 160), (320, 256), (480, 237), (844, 340))
  var hallway = copied_at(2, [
    (2, :shelve(:fiddle, :crate)), (2, :shelve(:letters, :bed)), (2, :carry(:stool, :study)),
  ])
  hallway.change_open(open => open.game.put_everything_back())
  tab = open_hallway(hallway)
  tab.resize(width, height)
  expect_room(tab, height, "main", "main")
  shelve(tab, "Fiddle", "apple crate")
  expect tab.is_visible("2 moves left")
  tab.click("Put everything back")
  expect tab.is_visible("3 moves left")
  tab.click("Same as last time")
  expect tab.is_visible("0 moves left")
  pass_years(tab, 1)
  tab.click("Age 1")
  expect_room(tab, height, ".scene", ".memories")
  tab.click("Carry on")
  expect tab.count(css(".scene")) == 0 and tab.is_visible("Wren at 3")
}

test "in any window, what stays put covers half of the height at most" {
  set_time_limit(300s)
  width = each(320, 480, 640, 641, 992, 993)

  // Everything that can stay put is at its tallest.
  tab = open_longest_line()
  saved = tab.stored(:local, "hallway") else panic("it was opened from a save")
  tab.store(:local, "hallway", saved.replace(`"name":""`, `"name":"WWWWWWWWWWWWWWWW"`))
  for height in [160, 256, 352, 353, 479, 480, 568] {
    tab.resize(width, height)
    tab.press_in("Matches", "enter")
    tab.scroll_by(css("h1"), 0.0, -5000.0)

    // On a desktop, the house itself stays put beside the notebook.
    if width <= 992 or height <= 352 { expect_room(tab, height, "main", "main") }
    tab.press_in("Age 1", "enter")
    expect_room(tab, height, ".scene", ".memories")
    tab.press("escape")
    tab.press_in("Hallway", "enter")
    expect_room(tab, height, ".hallway", ".along")
    tab.press("escape")
  }
}

test "in the shortest window, a notice covers half at most, and a question is all in view" {
  tab = open_longest_line()
  tab.resize(320, 160)
  shelve(tab, "Clock", "armchair")
  expect tab.bounding_box(css(".toast")).height <= 80.0
  wait(10s)
  tab.click("Hallway")
  tab.click("Paint over No. 2")
  whole = tab.bounding_box(css(".confirm"))
  for part in tab.bounding_boxes(css(".confirm :is(h2, p, button)")) {
    expect whole.y <= part.y and part.y + part.height <= whole.y + whole.height
  }
}

// Chromium refuses a click on something that's covered, or can't be scrolled to.
test "in a short window, every thing, shelf and button can be clicked" {
  set_time_limit(240s)
  (width, height) = each((320, 160), (320, 480), (641, 353), (1280, 160))
  tab = open_longest_line()
  tab.resize(width, height)
  tab.click("Put everything back")
  home = saved_in(tab).opened().game.home
  for shelf in Shelf.all {
    if home.thing_on(shelf) is some(thing) {
      tab.click(capitalized(thing.label))
      expect tab.attribute(capitalized(thing.label), "aria-pressed") == "true"
      tab.press("escape")
    } else {
      shelve(tab, "Fiddle", shelf.label)
      tab.click("Put everything back")
    }
  }

  tab.click("Same as last time")
  tab.click("Let the year go by")
  for (button, title) in [("Younger", "When I was 1"), ("Older", "When I was 2")] {
    tab.click(button)
    expect tab.is_visible(title) and tab.bounding_box(css("#scene-title")).y >= 0.0
  }

  tab.click("Do this year differently")
  paint_over(tab, 2)
  expect saved_in(tab).kept.map(one => Int(one.number)) == [1, 3]
}
