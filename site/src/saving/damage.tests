// Saves that are damaged. rules/salvage.tests has what can be read of one.
import json
import test_tabs { css, open_tab }
import ../helpers {
  doors, lost_notice, open_hallway, open_saved, pass_years, saved_in, start_another, toasts_in,
}
import ../rules/hallway { Hallway }
import ../rules/samples { hallway_of, with_damage_to }

with test_tabs

test "a damaged save gives a new game, and says so" {
  tab = open_saved(each("childhood", "hallway"), `{"game":{"years":7}}`)
  expect tab.is_visible(lost_notice)
  pass_years(tab, 1)
  expect tab.is_visible("Wren at 2")
}

test "a tab that's open when the save is damaged keeps its game, and reports no loss" {
  tab = open_tab("/")
  pass_years(tab, 2)
  tab.store(:local, "hallway", `{"game":{"years":7}}`)
  expect tab.is_visible("Wren at 3") and not tab.is_visible(lost_notice)
}

const one_lost = "A saved childhood couldn't be read, so it has been painted over."

fn three_with_the_second_open() -> Hallway {
  var three = hallway_of(["Ada", "Bo", "Cy"])
  three.choose(2)
  three
}

test "a childhood that can't be read is painted over and set aside, and the others stay" {
  three = three_with_the_second_open()
  tab = open_hallway(three)
  damaged = with_damage_to(2, three)
  tab.store(:local, "hallway", damaged)
  tab.reload()
  expect tab.is_visible(one_lost)
  expect doors(tab) == ["No. 1 Ada at 2", "No. 3 Open Cy at 4"]
  tab.click("Start another childhood")
  expect doors(tab) == ["No. 1 Ada at 2", "No. 3 Cy at 4", "No. 4 Open Wren at 1"]
  expect saved_in(tab).kept[..2] == [three.kept[0], three.kept[2]]
  expect tab.stored(:local, "hallway.unread") == damaged
  tab.reload()
  expect tab.count(css(".toast")) == 0 and tab.is_visible("No. 4")
}

test "a tab that had read a childhood before it was damaged saves it again" {
  three = three_with_the_second_open()
  tab = open_hallway(three)
  tab.store(:local, "hallway", with_damage_to(2, three), is_heard: each(true, false))
  start_another(tab)
  expect tab.count(css(".toast")) == 0 and saved_in(tab).kept[..3] == three.kept
}

test "a tab doesn't save over what another has added to a hallway that's since been damaged" {
  three = three_with_the_second_open()
  tab = open_saved(
    "hallway",
    if each(true, false) { json.encode(three) } else { with_damage_to(2, three) },
  )
  var later = copy three
  later.choose(1)
  later.change_open(open => open.game.pass_a_year())
  damaged = with_damage_to(2, later)
  tab.store(:local, "hallway", damaged, is_heard: each(true, false))
  tab.click("Let the year go by")
  expect tab.count(css(".toast"), showing: "another tab") == 1
  expect doors(tab) == ["No. 1 Open Ada at 3", "No. 3 Cy at 4"]
  expect tab.stored(:local, "hallway.unread") == damaged
}

test "what's left of a damaged hallway can be played when it can't be saved" {
  damaged = with_damage_to(2, three_with_the_second_open())
  tab = open_saved("hallway", damaged)
  tab.set_storage_full(true)
  pass_years(tab, 2)
  expect tab.is_visible("Cy at 6") and tab.stored(:local, "hallway") == damaged
}

// The save of Ada, Bo and Cy, who are Nos. 1 to 3 and are each at 2. Cy is open.
fn save_of_three_at_two() -> Text {
  tab = open_tab("/")
  for i, name in ["Ada", "Bo", "Cy"] {
    if i > 0 { start_another(tab) }
    tab.type("Your child's name", name)
    pass_years(tab, 1)
  }

  saved = tab.stored(:local, "hallway") else panic("each step is saved")
  tab.close()
  saved
}

// There's no such look, so these childhoods can't be read.
fn with_plaits(saved: Str, names: [Str]) -> Text {
  var damaged = Text(saved)
  for name in names {
    damaged = damaged.replace("\"{name}\",\"look\":\"mop\"", "\"{name}\",\"look\":\"plaits\"")
  }

  damaged
}

test "two childhoods that can't be read are painted over, and the third stays" {
  tab = open_saved("hallway", with_plaits(save_of_three_at_two(), ["Ada", "Bo"]))
  expect toasts_in(tab)
    == ["Some saved childhoods couldn't be read, so they have been painted over."]
  expect doors(tab) == ["No. 3 Open Cy at 2"]
}

test "if none of three childhoods can be read, a new one is No. 4" {
  tab = open_saved("hallway", with_plaits(save_of_three_at_two(), ["Ada", "Bo", "Cy"]))
  expect toasts_in(tab) == ["The saved childhoods couldn't be read, so this is a new one."]
  expect doors(tab) == ["No. 4 Open Wren at 1"]
}

test "a save that has lost its last character loses no childhood" {
  saved = save_of_three_at_two()
  tab = open_saved("hallway", saved[..saved.size - 1])
  expect toasts_in(tab)
    == ["The save was damaged. Every childhood that could be read is still in the hallway."]
  expect doors(tab) == ["No. 1 Ada at 2", "No. 2 Bo at 2", "No. 3 Open Cy at 2"]
}

test "a second damaged save is set aside beside the first" {
  tab = open_saved("hallway", save_of_three_at_two())
  var damaged = List<Text>()
  for name in ["Ada", "Bo"] {
    text = with_plaits(tab.stored(:local, "hallway") else panic("it's saved"), [name])
    tab.store(:local, "hallway", text)
    tab.reload()
    pass_years(tab, 1)
    damaged.push(text)
  }

  expect tab.stored(:local, "hallway.unread") == damaged[0]
  expect tab.stored(:local, "hallway.unread.2") == damaged[1]
  expect doors(tab) == ["No. 3 Open Cy at 4"]
}
