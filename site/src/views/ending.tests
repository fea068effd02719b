import test_tabs { css, open_tab, role, wait }
import ../helpers { open_game, pass_years }
import ../rules/house as house_rules { Room }
import ../rules/samples { game_after }

with test_tabs

test "eighteen years end with a note, and eighteen marks that each open a scene" {
  set_time_limit(120s)
  tab = open_tab("/")
  tab.type("Your child's name", "Ada")
  pass_years(tab, 18)
  expect tab.is_focused(css("#farewell-title"))
  expect tab.count("Let the year go by") == 0 and tab.count(css(".spot")) == 0

  // Left alone, the child cares most for living things and family, and never gets to the letters.
  expect tab.texts(css(".points")) == ["10", "12", "2", "6", "4", "11"]
  expect tab.attribute(css(".interests .interest-making rect"), "width") == "50%"
  expect tab.has_text(css("#calling"), "train as a midwife") and tab.is_visible("Love, Ada")

  // The toolbox and the radio are each in five memories, and the toolbox was found first.
  expect tab.has_text(css("#keepsake"), "I've taken the toolbox.")
  expect tab.texts(css("#postscript"))
    == ["P.S. One day you'll tell me who the other child was. I'll send money when I can."]
  expect tab.attribute(css(".unfound"), "data-tip") == "Old letters: not found"

  for age in 1..=18 {
    tab.click("Age {age}")
    expect tab.is_visible("When I was {age}") and tab.count(css(".scene .snapshot")) > 0
    tab.press("escape")
  }

  expect tab.is_focused("Age 18")
  tab.click("Picture at 14")
  expect tab.texts(css(".circumstances"))
    == ["A first discovery, on the top of the dresser, by climbing the stool"]
}

test "a tie for the second strongest interest goes to the higher in the notebook" {
  tab = open_game(game_after([(12, :shelve(:fiddle, :bed))]))
  for (interest, points) in [("nature", "12"), ("music", "11"), ("family", "11")] {
    expect tab.texts(css(".interest-{interest} .points")) == [points]
  }

  expect tab.texts(css("#calling")) == [
    "I didn't want to wake you. I'm off to record birdsong, in places where there's less of it each year.",
  ]
}

// The fairy tales began a fear, and the toolbox a question. At 8, neither thing began a worry, took
// a climb or was new.
test "a year's picture in the album is of its most eventful memory, or else of its first" {
  tab = open_game(game_after([]))
  for (age, mark, pictured) in [
    (6, "116 cm: atlas and fairy tales", "tales"),
    (11, "144 cm: recipe tin and toolbox", "toolbox"),
    (8, "128 cm: seed packets and seashell", "seeds"),
  ] {
    expect tab.attribute("Age {age}", "data-tip") == mark

    // A picture's last layer has the child, and the thing that it's of.
    subject = css("[aria-label=\"Picture at {age}\"] .snapshot > g:last-child [data-thing]")
    expect tab.attribute(subject, "data-thing") == pictured
  }
}

test "a child who still fears the sea leaves the radio, though it's in the most memories" {
  tab = open_game(game_after([
    (1, :shelve(:radio, :bed)), (1, :shelve(:shell, :over_desk)), (4, :carry(:ladder, :study)),
    (8, :shelve(:matches, :toy_chest)),
  ]))
  expect tab.has_text(css("#postscript"), "I've packed my boots, in case of the sea.")

  // The radio is in five. Of the three things that are in four, the seeds were found first.
  expect tab.has_text(css("#keepsake"), "I've taken the seed packets.")
}

test "the child takes the toolbox from the top of the dresser only if there's something to climb" {
  (room, taken) = each([(Room.bedroom, "seed packets"), (:kitchen, "toolbox")])
  tab = open_game(game_after([(18, :shelve(:toolbox, :dresser_top)), (18, :carry(:stool, room))]))
  expect tab.has_text(css("#keepsake"), "I've taken the {taken}.")
}

test "a child who has met June has worked out who the other child was" {
  (age, rest) = each([(7, ""), (1, " I hope I was worth Paris.")])
  tab = open_game(game_after([(age, :shelve(:letters, :bed))]))
  expect tab.texts(css("#postscript"))
    == ["P.S. I've worked out who the other child was. She has your chin.{rest}"]
}

test "the keyboard can find out which thing was never found" {
  tab = open_game(game_after([]))
  expect tab.is_focused(css("#farewell-title"))
  for _ in 0..3 { tab.press("tab") }
  wait(1s)
  expect tab.texts(role(:tooltip)) == ["Old letters: not found"]
}

test "on a phone, a finished game's doorframe comes straight after the note" {
  tab = open_game(game_after([]))
  tab.resize(390, 800)
  tops =
    [".farewell", ".doorframe", ".house", ".notebook"].map(part => tab.bounding_box(css(part)).y)
  expect tops[0] < tops[1] < tops[2] < tops[3]
  tab.press("tab")
  expect tab.is_focused("Age 1")

  // While there's a year to arrange, the house still comes first.
  tab.click("Start another childhood")
  expect tab.bounding_box(css(".house")).y < tab.bounding_box(css(".doorframe")).y
}
