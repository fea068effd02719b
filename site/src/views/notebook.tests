import test_tabs { BrowserTab, css, open_tab }
import ../helpers { listed_worries, open_game, pass_years, shelve }
import ../rules/farewell { lingers_in }
import ../rules/game { Game }
import ../rules/growth { Age }
import ../rules/house as house_rules { Move }
import ../rules/samples { game_arranged }
import ../rules/worries { Worry }

with test_tabs

// Left alone, the child finds the toolbox, the seeds, the radio, and then the shell and the paints.
test "the notebook adds up the interests, and records each discovery's age" {
  tab = open_tab("/")
  pass_years(tab, 4)
  expect tab.texts(css(".points")) == ["3", "1", "0", "0", "0", "1"]
  expect tab.attribute(css(".interests .interest-music rect"), "width") == "30%"
  expect tab.texts(css(".discoveries .age")).join("") == "·2·····431·4··"
  expect tab.attribute(css(".discoveries li:nth-child(2)"), "data-tip")
    == "Seed packets: found at 2"
}

test "a worry is listed from when it's raised until it's settled" {
  tab = open_tab("/")
  pass_years(tab, 3)
  expect tab.count(css(".worries")) == 0
  pass_years(tab, 1)
  expect tab.texts(css(".worries strong")) == ["The sea getting in"]
  expect tab.has_text(css(".worries"), "how far away the sea really is")
  pass_years(tab, 2)
  expect tab.texts(css(".worries strong")) == ["The wolf on the stairs"]
}

const will_lift = "Will lift this year."
const too_late = "Too late to lift."
const another_first = "Another worry has to lift first."

fn grow_to(tab: BrowserTab, age: Int) {
  while not tab.is_visible("Wren at {age}") { pass_years(tab, 1) }
}

test "a worry that the child is too young to lose gives its age" {
  set_time_limit(120s)
  tab = open_tab("/")
  grow_to(tab, 5)
  shelve(tab, "Seed packets", "bed")
  grow_to(tab, 8)
  expect listed_worries(tab) == [(:loss, will_lift), (:money, "Not before 10.")]
  grow_to(tab, 9)
  expect listed_worries(tab) == [(:money, "Not before 10.")]

  // Both of its things have been picked up by now.
  for age in 10..=11 {
    grow_to(tab, age)
    expect listed_worries(tab) == [(:money, "Not before 13.")]
  }

  grow_to(tab, 12)
  expect listed_worries(tab) == [(:money, "Not before 13."), (:regret, "Not before 13.")]
  grow_to(tab, 13)
  expect listed_worries(tab).has((:money, ""))
}

test "a worry whose things the teenager has used up is too late to lift" {
  set_time_limit(120s)
  tab = open_tab("/")
  grow_to(tab, 7)
  shelve(tab, "Old letters", "bed")
  grow_to(tab, 17)
  expect listed_worries(tab) == [(:other_child, too_late), (:money, "")]
  grow_to(tab, 18)
  expect listed_worries(tab) == [(:other_child, too_late), (:money, will_lift)]
}

test "a worry whose things are used up, or feared because of it, waits for the next stage" {
  set_time_limit(120s)
  tab = open_tab("/")
  grow_to(tab, 7)
  expect listed_worries(tab) == [(:wolf, "Not before 8.")]
  grow_to(tab, 8)
  expect listed_worries(tab) == [(:wolf, ""), (:loss, will_lift)]
  grow_to(tab, 12)
  expect listed_worries(tab) == [(:money, "Not before 13.")]
}

test "waiting for the next stage is told ahead of waiting for another worry" {
  set_time_limit(120s)
  tab = open_tab("/")
  grow_to(tab, 2)
  shelve(tab, "Telescope", "bed")
  grow_to(tab, 7)
  expect listed_worries(tab) == [(:wolf, ""), (:sky, "Not before 8.")]
  grow_to(tab, 8)
  expect listed_worries(tab).has((:sky, will_lift))
}

test "a question waits while either of its things is feared" {
  set_time_limit(120s)
  tab = open_tab("/")
  grow_to(tab, 2)
  shelve(tab, "Fairy tales", "bed")
  grow_to(tab, 10)
  expect listed_worries(tab) == [(:loss, ""), (:babies, ""), (:money, another_first)]
  grow_to(tab, 12)
  expect listed_worries(tab) == [(:babies, will_lift), (:money, will_lift)]
  grow_to(tab, 13)
  expect listed_worries(tab).is_empty()
}

test "a fear waits while both of its things are feared, and a thing lifts only one worry" {
  set_time_limit(120s)
  tab = open_tab("/")
  grow_to(tab, 4)
  shelve(tab, "Matches", "bed")
  grow_to(tab, 10)
  expect listed_worries(tab) == [(:wolf, another_first), (:fire, will_lift), (:money, "")]
  expect tab.texts(css("#eyeing"))[0].lower_ascii().contains("recipe tin")
  grow_to(tab, 11)
  expect listed_worries(tab) == [(:wolf, ""), (:money, will_lift)]
}

test "the promise that a worry will lift follows every move" {
  set_time_limit(120s)
  tab = open_tab("/")
  grow_to(tab, 6)
  expect listed_worries(tab) == [(:sea, will_lift)]
  shelve(tab, "Atlas", "picture ledge")
  expect listed_worries(tab) == [(:sea, "")]
  tab.click("Put everything back")
  expect listed_worries(tab) == [(:sea, will_lift)]
  grow_to(tab, 7)
  expect listed_worries(tab) == [(:wolf, "Not before 8.")]
}

test "a worry that nothing is done about has only its riddle, and stays" {
  set_time_limit(120s)
  tab = open_tab("/")
  grow_to(tab, 17)
  expect listed_worries(tab) == [(:other_child, ""), (:money, "")]
  grow_to(tab, 18)
  expect listed_worries(tab) == [(:other_child, ""), (:money, "")]
}

test "the notebook says only that a worry can lift" {
  tab = open_tab("/")
  grow_to(tab, 5)
  expect tab.texts(css(".notebook small")) == [
    "A worry can lift when the right two things have been found and are in reach, and one of them is picked up. Each thing that's picked up lifts one worry at most. A thing is picked up only once in each stage of childhood.",
  ]
}

test "the last year's promise follows another tab's move, and is kept in the child's note" {
  set_time_limit(120s)
  var game = Game()
  for _ in 0..17 { game.pass_a_year() }
  (tab, other) = (open_game(game), open_tab("/"))
  shelve(other, "Old letters", "bed")
  expect listed_worries(tab) == [(:other_child, will_lift), (:money, "")]
  pass_years(tab, 1)
  expect tab.texts(css("#postscript")) == ["P.S. I'll send money when I can."]
}

// After the last year there's no list, and the worries that are left are in the child's note.
fn is_shown(tab: BrowserTab, worry: Worry) -> Bool {
  if tab.texts(css("#postscript")) is [postscript] { return lingers_in(postscript, worry) }
  tab.count(css(".worries strong", text: worry.label)) > 0
}

test "a worry goes just when the notebook promised it" (years: [[Move; 3]; 18], age: Age) {
  set_time_limit(120s)
  tab = open_game(game_arranged(years[..age].map(moves => moves.map(move => move))))
  expect tab.is_visible("Wren at {age}")
  before = listed_worries(tab)
  if before.is_empty() { return }
  pass_years(tab, 1)
  for (worry, line) in before { expect is_shown(tab, worry) == (line != will_lift) }
}
