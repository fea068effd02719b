import test_tabs { BrowserTab, css, open_tab }
import ../helpers {
  do_differently, doors, leave_hallway, open_childhood, open_hallway, paint_over, pass_years,
  saved_in, shelve, start_another,
}
import ../rules/samples { copied_at, hallway_of }

with test_tabs

const full_notice = "The hallway is full. Paint over a doorframe first."

test "the hallway is there from the first year, and draws each child as they are" {
  tab = open_tab("/")
  expect doors(tab) == ["No. 1 Open Wren at 1"]
  tab.type("Your child's name", "Ada")
  tab.click("Dark curls")
  pass_years(tab, 2)
  tab.click("Start another childhood")
  expect tab.is_focused(css(".year h2", text: "Wren at 1")) and tab.is_visible("No. 2")
  expect doors(tab) == ["No. 1 Ada at 3", "No. 2 Open Wren at 1"]
  tab.click("Hallway")
  for (number, marks, height, hair) in [(1, 2, "95", "#2f2320"), (2, 0, "75", "#c4622d")] {
    expect tab.count(css("#door-{number} .pencil")) == marks
    expect tab.attribute(css("#door-{number} .child"), "data-height") == height
    expect tab.count(css("#door-{number} g[fill=\"{hair}\"]")) == 1
    expect tab.attribute(css("#door-{number}"), "aria-current") == "{number == 2}"
  }
}

test "painting over asks first, and about that childhood" {
  tab = open_hallway(hallway_of(["Ada", "Bo"]))
  tab.click("Hallway")
  tab.click("Paint over No. 1")
  expect tab.has_text(css(".confirm"), "Ada's childhood, at 2, will be gone for good.")
  tab.click("Keep it")
  leave_hallway(tab)
  expect doors(tab) == ["No. 1 Ada at 2", "No. 2 Open Bo at 3"]
  paint_over(tab, 1)
  expect doors(tab) == ["No. 2 Open Bo at 3"]
  paint_over(tab, 2)
  expect tab.is_visible("Wren at 1") and tab.count(css(".mark")) == 0
  expect doors(tab) == ["No. 3 Open Wren at 1"]
}

// Expects what's asked before painting over, and leaves the question open.
fn expect_question(tab: BrowserTab, number: Int, detail: Str) {
  tab.click("Paint over No. {number}")
  expect tab.texts(css(".confirm")) == ["Paint over No. {number}? {detail} Keep it Paint over it"]
}

test "the question about painting over tells a childhood from its copy" {
  tab = open_hallway(copied_at(7, []))
  tab.click("Hallway")
  expect_question(tab, 1, "Wren's finished childhood will be gone for good.")
  tab.click("Keep it")
  expect_question(tab, 2, "Wren's childhood, at 7, will be gone for good.")
  tab.click("Paint over it")
  expect tab.texts(css(".door .eyebrow")) == ["No. 1 Open"]
}

test "the question gives the number, name and age on the plaque, and a yes removes just that one" {
  set_time_limit(120s)

  // No. 1 has gone, so no number is its place in the hallway. No. 2 is finished, and No. 3 is
  // at 18.
  var hallway = copied_at(18, [])
  expect hallway.do_differently(17)
  hallway.change_open(open => open.game.pass_a_year())
  hallway.choose(2)
  hallway.change_open(open => open.game.pass_a_year())
  expect hallway.do_differently(1)
  hallway.change_open(open => open.name = " Ada ")
  hallway.choose(3)
  expect hallway.do_differently(7)
  hallway.paint_over(1)

  (number, detail) = each([
    (2, "Wren's finished childhood"),
    (3, "Wren's childhood, at 18,"),
    (4, "Ada's childhood, at 1,"),
    (5, "Wren's childhood, at 7,"),
  ])
  tab = open_hallway(hallway)
  tab.click("Hallway")
  plaque = tab.texts(css("#door-{number} em"))[0]
  expect if plaque.starts_with("at ") { detail.contains(plaque) } else { number == 2 }
  expect_question(tab, number, "{detail} will be gone for good.")
  tab.click("Paint over it")
  expect saved_in(tab).kept == hallway.kept.filter(one => one.number != number)
}

test "a thirteenth childhood is refused, and a number is never reused" {
  tab = open_tab("/")
  pass_years(tab, 1)
  for _ in 0..11 { start_another(tab) }

  open_childhood(tab, 1)
  expect not tab.is_visible(full_notice)
  if each(true, false) {
    tab.click("Start another childhood")
  } else {
    do_differently(tab, 1)
    tab.click("Carry on")
  }

  expect tab.is_visible(full_notice) and tab.is_visible("Wren at 2")
  expect doors(tab).size == 12 and doors(tab)[0] == "No. 1 Open Wren at 2"
  paint_over(tab, 12)
  start_another(tab)
  expect doors(tab)[10..] == ["No. 11 Wren at 1", "No. 13 Open Wren at 1"]
}

test "the last year can be done differently, from the scene that follows it" {
  tab = open_tab("/")
  pass_years(tab, 17)
  tab.click("Let the year go by")
  tab.click("Do this year differently")
  expect tab.is_focused(css(".year h2", text: "Wren at 18")) and tab.count(css(".mark")) == 17
  expect doors(tab)[0].contains("train as a midwife")
}

test "a copy parts in the first year that's lived differently, and names what it was copied from" {
  set_time_limit(120s)
  tab = open_tab("/")
  pass_years(tab, 18)
  do_differently(tab, 2)
  shelve(tab, "Telescope", "picture ledge")
  pass_years(tab, 5)
  expect doors(tab)[1] == "No. 2 Open Wren at 7 Hasn't parted from No. 1"
  pass_years(tab, 1)
  expect doors(tab)[1] == "No. 2 Open Wren at 8 Parts from No. 1 at 7"
  do_differently(tab, 1)
  tab.type("Your child's name", "Ada")
  expect doors(tab) == [
    "No. 1 Wren off to train as a midwife. I like the beginnings of things",
    "No. 2 Wren at 8 Parts from No. 1 at 7",
    "No. 3 Open Ada at 1 Hasn't parted from No. 2",
  ]

  // It isn't compared with No. 1 instead.
  paint_over(tab, 2)
  expect doors(tab)[1] == "No. 3 Open Ada at 1"
}

fn tab_to(tab: BrowserTab, selector: Str) {
  for _ in 0..80 {
    if tab.count(css("{selector}:focus")) == 1 { return }
    tab.press("tab")
  }

  panic("Tab never gets there")
}

test "the keyboard opens a childhood, a scene in the scrapbook and a copy, and paints one over" {
  set_time_limit(120s)
  tab = open_hallway(hallway_of(["Ada", "Bo", "Cy", "Di", "Ed"]))
  tab.resize(1280, 800)
  tab.press_in("Hallway", "enter")
  tab.press("escape")
  expect tab.is_focused("Hallway")
  tab.press("enter")
  tab_to(tab, "#door-2")
  tab.press("enter")
  expect tab.is_focused(css(".year h2", text: "Bo at 3"))

  tab.press_in("Hallway", "enter")
  tab_to(tab, ".combinations .raised")
  tab.press("enter")
  expect tab.is_focused(css("#scene-title", text: "When I was 4")) and tab.is_visible("Di, 102 cm")
  tab.press("escape")
  expect tab.is_focused(css(".year h2", text: "Di at 5"))
  tab.press_in("Age 3", "enter")
  tab_to(tab, ".redo")
  tab.press("enter")
  expect tab.is_focused(css(".year h2", text: "Di at 3"))

  tab.press_in("Hallway", "enter")
  tab_to(tab, `[aria-label="Paint over No. 1"]`)
  tab.press("enter")
  tab_to(tab, ".confirm .danger")
  tab.press("enter")
  expect tab.count(css("#door-1")) == 0 and tab.count(css(".hallway :focus")) == 1
}

test "a full hallway fits a phone, and a childhood that's chosen comes into view" {
  set_time_limit(120s)
  tab = open_hallway(hallway_of(List.filled(12, "Wolfeschlegelste")))
  tab.resize(each(320, 390, 700), 600)
  tab.click("Hallway")
  expect not tab.overflows_horizontally(css(".hallway"))
  expect not tab.overflows_horizontally(css(".along"))
  tab.click(css("#door-11"))
  expect 0.0 <= tab.bounding_box(css(".year h2")).y < 500.0
}

test "what was held in one childhood is put down before another opens" {
  tab = open_tab("/")
  pass_years(tab, 1)
  tab.click("Fiddle")
  tab.click("Start another childhood")
  expect tab.count(css(".vacancy")) == 0
}
