import test_tabs { BrowserTab, css, open_blank_tab, open_tab, wait }

with test_tabs

fn lift(tab: BrowserTab, name: Str) {
  tab.point_at(name, 15.0, 15.0)
  tab.pointer_down()
  tab.point_at(name, 30.0, 25.0)
}

fn point_in_kitchen(tab: BrowserTab, x: F64, height: F64) {
  scale = tab.bounding_box(css("#room-kitchen")).width / 360.0
  tab.point_at(css("#room-kitchen"), x * scale, (270.0 - height) * scale)
}

fn is_at_rest(tab: BrowserTab) -> Bool { tab.count(css(".carried, .vacancy, .aimed")) == 0 }

test "a thing that's dropped near a shelf lands on it" {
  tab = open_tab("/")
  lift(tab, "Fiddle")
  point_in_kitchen(tab, 50.0, 70.0)
  expect tab.count(css(".carried [data-thing=fiddle]")) == 1
  expect tab.name_of(css(".aimed")) == "Put it on the apple crate"
  tab.pointer_up()
  expect tab.count(css("#room-kitchen [data-thing=fiddle]")) == 1 and is_at_rest(tab)
}

test "a thing that's dropped on another changes places with it" {
  tab = open_tab("/")
  tab.drag("Fiddle", "Clock")
  expect tab.count(css("#room-parlor [data-thing=fiddle], #room-bedroom [data-thing=clock]")) == 2
  expect tab.is_visible("1 move left") and is_at_rest(tab)
}

test "furniture can be dropped anywhere in a room" {
  tab = open_tab("/")
  tab.drag("Stool", "Telescope")
  expect tab.count(css("#room-study [data-furniture=stool]")) == 1
}

test "a drag that's dropped in midair, outside or after Escape moves nothing" {
  tab = open_tab("/")
  lift(tab, "Fiddle")
  point_in_kitchen(tab, 34.0, 40.0)
  match each(0..3) {
    0 => point_in_kitchen(tab, 60.0, 230.0)
    1 => tab.point_at(css("h1"), 5.0, 5.0)
    else => tab.press("escape")
  }

  tab.pointer_up()
  expect tab.is_visible("3 moves left") and is_at_rest(tab)
}

test "on a phone, a drop on the controls doesn't go through to the room behind them" {
  tab = open_tab("/")
  tab.resize(390, 700)
  lift(tab, "Stool")
  tab.point_at(css(".controls"), 100.0, 20.0)
  (room, controls) = (tab.bounding_box(css("#room-parlor")), tab.bounding_box(css(".controls")))
  expect room.y < controls.y + 20.0 < room.y + room.height
  tab.pointer_up()
  expect tab.is_visible("3 moves left") and is_at_rest(tab)
}

test "a drag that ends where it began is only a wobbly click, and picks the thing up" {
  tab = open_tab("/")
  lift(tab, "Fiddle")
  tab.pointer_up()
  expect tab.is_visible("3 moves left") and tab.count(css(".carried, .aimed")) == 0
  expect tab.attribute("Fiddle", "aria-pressed") == "true"
}

test "a finger lifts a thing by resting on it, and an interrupted touch puts it back" {
  tab = open_blank_tab()
  tab.add_touch_screen()
  tab.visit("/")
  tab.finger_down("Fiddle", 15.0, 15.0)
  wait(1s)
  tab.finger_move("Clock", 15.0, 15.0)
  expect tab.name_of(css(".aimed")) == "Clock"
  tab.cancel_touch()
  expect tab.is_visible("3 moves left") and is_at_rest(tab)
}
