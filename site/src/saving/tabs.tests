// Two tabs that share one save.
import json
import test_tabs { BrowserTab, css, open_tab }
import ../helpers { do_differently, open_childhood, paint_over, pass_years, shelve, start_another }
import ../rules/game { Game }
import ../rules/hallway { Hallway }
import ../rules/house { Move }
import ../rules/samples { save_of }

with test_tabs

test "two tabs raise one child, and share the year's moves" {
  (one, other) = (open_tab("/"), open_tab("/"))
  other.click("Clock")
  shelve(one, "Fiddle", "bed")
  expect other.count(css(".vacancy")) == 0
  shelve(other, "Clock", "armchair")
  expect one.is_visible("1 move left")
}

test "two tabs share the hallway, and which childhood is open" {
  (one, other) = (open_tab("/"), open_tab("/"))
  shelve(one, "Fiddle", "bed")
  start_another(other)
  expect one.is_visible("No. 2") and one.is_visible("3 moves left")
  open_childhood(one, 1)
  expect other.is_visible("No. 1") and other.is_visible("2 moves left")
}

test "an open scene closes when another tab starts again" {
  (one, other) = (open_tab("/"), open_tab("/"))
  one.click("Let the year go by")
  other.click("Start another childhood")
  expect one.count(css(".scene")) == 0 and one.is_visible("Wren at 1")
}

test "agreeing to paint over one childhood doesn't erase the one that has replaced it" {
  (one, other) = (open_tab("/"), open_tab("/"))
  one.type("Your child's name", "Ada")
  pass_years(one, 1)
  one.click("Hallway")
  one.click("Paint over No. 1")
  paint_over(other, 1)
  other.type("Your child's name", "Bo")
  pass_years(other, 2)
  expect one.has_text(css(".confirm"), "Ada's childhood, at 2, will be gone for good.")
  one.click("Paint over it")
  one.click("Back to the house")
  expect one.is_visible("Bo at 3") and other.is_visible("Bo at 3")
}

type Deed =
  | name
  | look
  | move
  | put_back
  | pass_a_year
  | paint_over
  | start_another
  | choose
  | redo
  | repeat

fn carry_out(tab: BrowserTab, deed: Deed) {
  match deed {
    :name => tab.paste("Your child's name", "Ada")
    :look => tab.click("Dark curls")
    :move => shelve(tab, "Clock", "armchair")
    :put_back => tab.click("Put everything back")
    :pass_a_year => tab.click("Let the year go by")
    :paint_over => paint_over(tab, 1)
    :start_another => start_another(tab)
    :choose => open_childhood(tab, 1)
    :redo => do_differently(tab, 1)
    :repeat => tab.click("Same as last time")
  }
}

fn hallway_save_of(years: [List<Move>]) -> Text {
  json.encode(Hallway()).replace(json.encode(Game()), save_of(years))
}

// A tab that the browser has frozen doesn't hear what the others save.
test "a tab changes the save only if it's showing it, and otherwise catches up" {
  set_time_limit(300s)
  deed = each(Deed.all)
  tab = open_tab("/")
  if deed is :paint_over | :redo { pass_years(tab, 1) }
  if deed == :choose { start_another(tab) }
  if deed == :repeat {
    shelve(tab, "Clock", "armchair")
    pass_years(tab, 1)
    do_differently(tab, 1)
    tab.click("Put everything back")
  }

  shelve(tab, "Fiddle", "bed")
  shown = tab.stored(:local, "hallway") else panic("a move is saved")
  (saved, heading) = each([
    (shown, ""),
    (shown.replace(`"name":""`, `"name":"Bo"`), "Bo at"),
    (hallway_save_of([[:carry(:stool, :study)], [], [], []]), "Wren at 5"),
  ])

  tab.store(:local, "hallway", saved, is_heard: false)
  carry_out(tab, deed)
  is_behind = saved != shown
  expect (tab.stored(:local, "hallway") == saved) == is_behind
  expect tab.count(css(".toast"), showing: "another tab") == Int(is_behind)
  if is_behind {
    expect tab.has_text(css(".year h2"), heading) and tab.count(css(".scene")) == 0
  }
}
