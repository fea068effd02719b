import test_tabs { BrowserTab, css, open_tab }
import ../helpers {
  do_differently, doors, expect_counts, open_hallway, paint_over, pass_years, place_of,
  read_in_hallway, shelve,
}
import ../rules/hallway as hallway_rules { Hallway }
import ../rules/looks { Look }
import ../rules/samples { game_lived, moves_from }

with test_tabs

fn choose(tab: BrowserTab, entry: Str) {
  tab.click("Hallway")
  tab.click(css(".scrapbook button", showing: entry))
}

// The note, and then each of the eighteen scenes.
fn everything_told(tab: BrowserTab) -> List<Text> {
  var told = tab.texts(css(".farewell"))
  tab.click("Age 1")
  for age in 1..=18 {
    told.append(tab.texts(css(".scene")))
    tab.click(if age < 18 { "Older" } else { "Carry on" })
  }

  told
}

const wolf = "A fear outgrown: The wolf on the stairs"
const june = "+ An interest grows: Family Fiddle and old letters"
const interpreter = "to find the village that we came from, and then be an interpreter"
const midwife = "to train as a midwife. I like the beginnings of things"

test "one sitting: a childhood, its seventh year done differently, and the first painted over" {
  set_time_limit(240s)
  tab = open_tab("/")
  pass_years(tab, 6)
  shelve(tab, "Old letters", "bed")
  pass_years(tab, 12)
  expect doors(tab) == ["No. 1 Open Wren off {interpreter}"]
  expect_counts(tab, 20, 1)
  first_told = everything_told(tab)

  do_differently(tab, 7)
  expect tab.is_visible("Wren at 7") and tab.is_visible("2 moves left")
  expect tab.count(css(".mark")) == 6
  expect place_of(tab, "Old letters") == "on the bed"
  unfound = tab.texts(css(".unfound .sr-only"))
  expect unfound.has("Old letters: not found") and unfound.has("Photograph: not found")
  expect tab.texts(css(".worries strong")) == ["The wolf on the stairs"]
  expect doors(tab)[1] == "No. 2 Open Wren at 7 Hasn't parted from No. 1"
  tab.click("Put everything back")
  expect place_of(tab, "Old letters") == "on the top of the bookcase"
  expect tab.is_visible("3 moves left")
  expect tab.count(css(`#room-kitchen .sparkles[transform="translate(196 -118)"]`)) == 1
  expect tab.has_text(css("#eyeing"), "eed packets")
  expect_counts(tab, 20, 1)
  pass_years(tab, 1)
  expect doors(tab)[1] == "No. 2 Open Wren at 8 Parts from No. 1 at 7"
  expect_counts(tab, 21, 1)

  pass_years(tab, 11)
  expect doors(tab)[1] == "No. 2 Open Wren off {midwife} Parts from No. 1 at 7"
  expect_counts(tab, 26, 2)
  choose(tab, wolf)
  expect tab.is_visible("When I was 11") and tab.is_visible(wolf)
  tab.click("Carry on")
  expect tab.is_visible("No. 1") and everything_told(tab) == first_told
  expect read_in_hallway(tab, ".combinations button").has(june)

  paint_over(tab, 1)
  expect doors(tab) == ["No. 2 Open Wren off {midwife}"]
  expect_counts(tab, 19, 1)
  expect not read_in_hallway(tab, ".combinations button").has(june)
  choose(tab, wolf)
  expect tab.is_visible("When I was 9") and tab.is_visible(wolf)
  tab.click("Carry on")
  tab.click("Start another childhood")
  tab.reload()
  expect doors(tab) == ["No. 2 Wren off {midwife}", "No. 3 Open Wren at 1"]
  expect_counts(tab, 19, 1)
}

test "a calling counts once the note is left, and opens the first note that has it" {
  set_time_limit(120s)
  tab = open_tab("/")
  pass_years(tab, 17)
  expect read_in_hallway(tab, ".callings button").is_empty()
  pass_years(tab, 1)
  do_differently(tab, 18)
  pass_years(tab, 1)
  expect read_in_hallway(tab, ".callings button") == ["Off {midwife}."]
  choose(tab, midwife)
  expect tab.is_visible("No. 1") and tab.is_focused(css("#farewell-title"))
}

test "what hasn't been seen is an empty blank, after all that has" {
  tab = open_tab("/")
  expect_counts(tab, 0, 0)
  pass_years(tab, 4)
  tab.click("Hallway")
  expect tab.texts(css(".combinations button"))
    == ["+ A fear: The sea getting in Seashell and radio"]
  expect tab.count(css(".combinations [data-thing]")) == 2
  expect tab.count(css(".combinations [data-thing=shell], .combinations [data-thing=radio]")) == 2
  expect tab.count(css(".combinations li:first-child ~ .blank:empty")) == 37
  expect tab.count(css(".callings .blank:empty")) == 15
}

// The largest hallway: twelve whole childhoods, in each year of which three things were moved.
fn twelve_grown() -> Hallway {
  var twelve = Hallway()
  for seed in 0..12 {
    if seed > 0 { expect twelve.start_another() }
    twelve.change_open(open => {
      open.look = Look.all[seed % 4]
      open.game = game_lived(moves_from(seed))
    })
  }

  twelve
}

test "every entry in the largest scrapbook opens a scene or a note that has it" {
  set_time_limit(240s)
  tab = open_hallway(twelve_grown())
  headings = read_in_hallway(tab, ".combinations strong")
  callings = read_in_hallway(tab, ".callings button")
  expect_counts(tab, headings.size, callings.size)
  expect headings.size > 30 and callings.size > 4
  for i, heading in headings {
    tab.click("Hallway")
    tab.click(css(".combinations li:nth-child({i + 1}) button"))
    expect tab.texts(css(".sequel h4")).has(heading)
    tab.click("Carry on")
  }

  for line in callings {
    choose(tab, line)
    expect tab.has_text(css("#calling"), line.replace("Off to", "off to"))
  }
}
