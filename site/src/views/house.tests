import test_tabs { BrowserTab, css, open_tab }
import ../helpers { pass_years, put_everything_out_of_reach, shelve }

with test_tabs

fn moves_left(tab: BrowserTab) -> Text { tab.texts(css("#moves-left"))[0] }

test "a thing is drawn where it's put, keeps the focus, and is still there after a reload" {
  tab = open_tab("/")
  expect tab.count(css("#room-bedroom [data-thing=fiddle]")) == 1
  shelve(tab, "Fiddle", "apple crate")
  expect tab.is_focused("Fiddle")
  tab.reload()
  expect tab.count(css("#room-bedroom [data-thing=fiddle]")) == 0
  expect tab.count(css(`#room-kitchen [transform="translate(34 -28)"] [data-thing=fiddle]`)) == 1
  expect moves_left(tab) == "2 moves left"
}

test "each room's line shows the child's reach, with the furniture that's there" {
  tab = open_tab("/")
  expect tab.texts(css(".reach text")) == ["90 cm", "90 cm", "90 cm", "90 cm"]
  pass_years(tab, 1)
  expect tab.is_visible("86 cm tall, and can reach 103 cm")
  expect tab.texts(css(".reach text")) == ["103 cm", "103 cm", "133 cm", "103 cm"]
  tab.click("Stool")
  tab.click("Carry it to the study")
  expect tab.texts(css(".reach text")) == ["103 cm", "133 cm", "103 cm", "103 cm"]
  expect (tab.attribute(css("#room-study .reach"), "style") else "").contains("-133px")
}

test "the stepladder doesn't cover the place for the stool beside it" {
  tab = open_tab("/")
  tab.click("Stool")
  expect not tab.bounding_box("Carry it to the front room").overlaps(tab.bounding_box("Stepladder"))
}

test "a fourth move is refused, and putting everything back returns all three" {
  tab = open_tab("/")
  shelve(tab, "Fiddle", "bed")
  shelve(tab, "Clock", "armchair")
  shelve(tab, "Atlas", "apple crate")
  shelve(tab, "Seashell", "picture ledge")
  expect tab.has_text(css(".toast"), "only three things a year")
  expect moves_left(tab) == "0 moves left"
  expect tab.count(css("#room-bedroom [data-thing=shell]")) == 1
  tab.click("Put everything back")
  expect moves_left(tab) == "3 moves left" and tab.count(css("#room-study [data-thing=atlas]")) == 1
}

test "picking up one thing after another describes each, and moves nothing" {
  tab = open_tab("/")
  for (name, status) in [
    ("Fiddle", "Not found yet. Out of reach by 95 cm. Tall enough at 13."),
    ("Matches", "Not found yet. Out of reach by 130 cm, and will always take a climb."),
    ("Paintbox", "Not found yet. At this age, it's about make-believe."),
    ("Stepladder", "From age 7, it adds 60 cm of reach in its room."),
  ] {
    tab.click(name)
    expect tab.texts(css("#prospect")) == [status]
  }

  expect moves_left(tab) == "3 moves left"
}

test "a thing isn't too frightening to touch in the year that it's about to be picked up" {
  tab = open_tab("/")
  shelve(tab, "Seed packets", "bed")
  pass_years(tab, 5)

  // The atlas lifts the fear of the sea, in time for the seashell.
  expect tab.texts(css("#eyeing")) == ["Atlas, seashell"]
  tab.click("Seashell")
  expect tab.texts(css("#prospect")) == ["Found at 3. At this age, it's about music."]
}

test "a second click, Escape or the end of the year puts a thing down" {
  tab = open_tab("/")
  tab.click("Fiddle")
  expect tab.count(css(".vacancy")) == 6
  match each(0..3) {
    0 => tab.click("Fiddle")
    1 => tab.press("escape")
    else => tab.click("Let the year go by")
  }

  expect tab.count(css(".vacancy")) == 0
}

test "no two buttons in the house overlap, whatever is held" {
  tab = open_tab("/")
  tab.click(each("Fiddle", "Stool", "Stepladder"))
  spots = tab.bounding_boxes(css(".spot"))
  expect spots.size > 16
  for i, spot in spots { expect not spots[..i].any(other => other.overlaps(spot)) }
}

test "with no moves left, the free shelves are faded, unless what's held has already moved" {
  tab = open_tab("/")
  put_everything_out_of_reach(tab)
  for (name, refused) in [("Fiddle", 6), ("Toolbox", 0)] {
    tab.click(name)
    expect tab.count(css(".vacancy")) == 6 and tab.count(css(".vacancy.refused")) == refused
  }
}
