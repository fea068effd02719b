// Saves from before the page had a hallway.
import json
import test_tabs { BrowserTab, css, open_tab }
import ../helpers {
  doors, expect_counts, lost_notice, open_childhood, open_game, open_saved, pass_years, place_of,
  shelve, toasts_in,
}
import ../rules/game { Game }
import ../rules/house { Move }
import ../rules/samples { game_arranged, game_lived, moves_from, save_of }

with test_tabs

// Ada is at 9. She had the letters on her bed at 7, and the fiddle has just gone to the crate.
fn save_from_before_the_hallway() -> Text {
  first = `
    {"shelves":["wardrobe","kitchen_sill","bookcase_top","alcove","dresser","low_bookshelf",
    "high_bookshelf","bedroom_sill","cabinet","desk","mantel","kitchen_table","toy_chest",
    "dresser_top"],"rooms":["kitchen","parlor"]}
    `
  seventh = first.replace("bookcase_top", "bed")
  gone_by = (List.filled(6, Text(first)) + [seventh, seventh]).join(",")
  ninth = seventh.replace("wardrobe", "crate")
  "\{\"game\":\{\"years\":[{gone_by}],\"home\":{ninth}},\"name\":\"Ada\",\"look\":\"curls\"}"
}

fn expect_ada_as_she_was(tab: BrowserTab) {
  expect tab.is_visible("Ada at 9") and tab.is_visible("2 moves left")
  expect tab.count(css(`.doorframe g[fill="#2f2320"]`)) == 1
  expect place_of(tab, "Fiddle") == "on the apple crate"
  expect place_of(tab, "Old letters") == "on the bed"
}

test "a save from before the hallway opens as No. 1, and keeps its half-arranged year" {
  tab = open_saved("childhood", save_from_before_the_hallway())
  expect_ada_as_she_was(tab)
  expect doors(tab) == ["No. 1 Open Ada at 9"]
  expect_counts(tab, 7, 0)
  tab.click("Start another childhood")
  expect tab.is_visible("Wren at 1")
  tab.reload()
  open_childhood(tab, 1)
  expect_ada_as_she_was(tab)
}

test "a damaged hallway doesn't bring back the save from before it" {
  tab = open_saved("childhood", save_from_before_the_hallway())
  tab.store(:local, "hallway", "?")
  tab.reload()
  expect doors(tab) == ["No. 2 Open Wren at 1"]
}

// A save from before the hallway needn't have a name or a look.
fn open_old_game(game: Game) -> BrowserTab {
  open_saved("childhood", "\{\"game\":{json.encode(game)}}")
}

test "any game from before the hallway shows just as it would in one" {
  set_time_limit(120s)
  moves = moves_from(each(0..3))
  game = each([
    game_arranged(moves[..1]),
    game_arranged(moves[..7]),
    game_arranged(moves),
    game_lived(moves),
  ])
  tab = open_old_game(game)
  shown = tab.screen()
  tab.store(:local, "childhood", none)
  expect tab.is_visible("Wren at 1") and tab.is_visible("3 moves left")
  expect open_game(game).screen() == shown
}

test "two tabs that opened a save from before the hallway both follow its first step" {
  (tab, other) = (open_old_game(game_arranged([[], [], []])), open_tab("/"))
  shelve(other, "Old letters", "bed")
  expect place_of(tab, "Old letters") == "on the bed"
  pass_years(tab, 1)
  expect tab.is_visible("Wren at 4") and other.is_visible("Wren at 4") and toasts_in(tab) == []
}

// A save as the page wrote it. Ada had the letters on her bed at 1, and the stool has moved since.
const real_save = """
  \{"game":\{"years":[\{"shelves":["wardrobe","kitchen_sill","bed","alcove","dresser",
  "low_bookshelf","high_bookshelf","bedroom_sill","cabinet","desk","mantel","kitchen_table",
  "toy_chest","dresser_top"],"rooms":["kitchen","parlor"]}],"home":\{"shelves":["wardrobe",
  "kitchen_sill","bed","alcove","dresser","low_bookshelf","high_bookshelf","bedroom_sill","cabinet",
  "desk","mantel","kitchen_table","toy_chest","dresser_top"],"rooms":["study","parlor"]}},
  "name":"Ada","look":"curls"}
  """

test "a real save loads, and however it's damaged, the player is told and its text is kept" {
  saved = each([
    real_save, "", "null", real_save[..200], real_save.replace("alcove", "bed"),
    real_save.replace("alcove", "attic"), real_save.replace(`"desk",`, ""),
    real_save.replace("curls", "plaits"),
  ])
  is_whole = saved == real_save
  tab = open_saved("childhood", saved)
  expect tab.is_visible(lost_notice) == not is_whole
  expect tab.is_visible(if is_whole { "Ada at 2" } else { "Wren at 1" })
  expect tab.count(css("#room-study [data-furniture=stool]")) == Int(is_whole)
  pass_years(tab, 1)
  expect tab.attribute("Age 1", "data-tip")
    == if is_whole { "75 cm: old letters" } else { "75 cm: toolbox" }
  expect (tab.stored(:local, "childhood.unread") == saved) == not is_whole
}

test "a tab that still has the old page open can't save over the hallway" {
  tab = open_tab("/")
  pass_years(tab, 2)
  tab.store(:local, "childhood", real_save)
  tab.reload()
  expect tab.is_visible("Wren at 3")
}

test "the first step is refused if the old page has saved something since" {
  tab = open_tab("/")
  tab.store(:local, "childhood", real_save, is_heard: false)
  tab.click("Let the year go by")
  expect tab.is_visible("Ada at 2") and tab.count(css(".toast"), showing: "another tab") == 1
}

test "a save that moved four things in a year gives a new game, and is set aside" {
  var moves: List<Move> = [:shelve(:fiddle, :bed), :shelve(:seeds, :crate), :carry(:stool, :study)]
  is_fair = each(true, false)
  if not is_fair { moves.push(:shelve(:letters, :armchair)) }
  saved = "\{\"game\":{save_of([[], moves, []])}}"
  tab = open_saved("childhood", saved)
  pass_years(tab, 1)
  expect tab.is_visible(if is_fair { "Wren at 5" } else { "Wren at 2" })
  expect (tab.stored(:local, "childhood.unread") == saved) == not is_fair
}
