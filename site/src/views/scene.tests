import test_tabs { css, open_tab }
import ../helpers { open_game, pass_years, put_everything_out_of_reach }
import ../rules/childhood { raised_in }
import ../rules/prose { plain_text }
import ../rules/samples { game_after, game_lived, moves_from }
import ../rules/things { Thing }

with test_tabs

test "a scene says what was found, where and how, and draws the climb" {
  tab = open_tab("/")
  pass_years(tab, 1)
  tab.click("Let the year go by")
  expect tab.is_visible("When I was 2") and tab.is_visible("Wren, 86 cm")
  expect tab.texts(css(".circumstances"))
    == ["A first discovery, on the kitchen windowsill, by climbing the stool"]
  expect tab.has_text(css(".passage"), "The seed packets went shh-shh-shh. I shook them")
  expect tab.count(css(".snapshot .step [data-furniture=stool]")) == 1
  expect tab.count(css(".snapshot [data-furniture]")) == 1
  expect tab.attribute(css(`.snapshot [transform="translate(160 -30)"] .child`), "data-height")
    == "86"
}

test "a name that's written from right to left stays in front of the height" {
  tab = open_tab("/")
  tab.type("Your child's name", "שרה")
  tab.click("Let the year go by")
  name = tab.bounding_box(css(".scene header p *", text: "שרה"))
  expect (name.x - tab.bounding_box(css(".scene header p")).x).abs() < 1.0
}

test "a picture leaves out the things that hadn't been found by then" {
  tab = open_tab("/")
  pass_years(tab, 3)
  tab.click("Let the year go by")
  expect tab.count(css(".snapshot [data-thing=paints]")) == 1
  expect tab.count(css(".snapshot [data-thing=seeds]")) == 1

  // The paintbox was in the same kitchen two years before, but hadn't been found.
  tab.click("Younger")
  tab.click("Younger")
  expect tab.attribute(css(".snapshot [data-thing]"), "data-thing") == "seeds"
}

test "two discoveries make a fear, and an echo brings in only what's known" {
  tab = open_tab("/")
  pass_years(tab, 3)
  tab.click("Let the year go by")
  expect tab.texts(css(".sequel h4")) == ["A fear: The sea getting in"]
  expect tab.texts(css(".passage b")) == ["seashell", "radio", "seashell", "paintbox"]
  expect tab.texts(css(".tag")) == ["Music", "Living things"]
  expect tab.is_disabled("Older")
  tab.click("Carry on")
  tab.click("Radio")
  expect tab.texts(css("#prospect")) == ["Found at 3. Too frightening to touch."]
  tab.click("Paintbox")
  expect tab.texts(css("#prospect")) == ["Found at 4. It will mean something new at 8."]
}

// Words that a view added would be missing from the record of what has been read for mentions.
test "a scene's passages are its memories' own words, and no others" {
  game = game_after([])
  age = each(2, 4, 9, 14)
  tab = open_game(game)
  tab.click("Age {age}")
  told = raised_in(game.years).memories_at(age).flat_map(memory => [memory.story, memory.sequel])
  expect tab.texts(css(".passage"))
    == told.filter(passage => not passage.is_empty()).map(plain_text)
}

test "a year with nothing in reach still has a scene" {
  tab = open_tab("/")
  put_everything_out_of_reach(tab)
  expect tab.texts(css("#eyeing")) == ["Nothing that's in reach"]
  tab.click("Let the year go by")
  expect tab.is_visible("A quiet year") and tab.is_disabled("Younger")
  expect tab.texts(css(".passage")) == [
    "Everything I wanted was somewhere above me. I watched the dust go round in the sun, and concentrated on growing.",
  ]
}

test "a quiet year in which everything was within reach doesn't remember things as too high" {
  tab = open_game(game_after([
    (3, :shelve(:matches, :over_desk)), (5, :carry(:ladder, :study)), (6, :shelve(:letters, :bed)),
    (11, :shelve(:fiddle, :over_bed)),
  ]))
  tab.click("Age 12")
  expect tab.is_visible("A quiet year")
  expect tab.texts(css(".passage"))[0].starts_with("There was nothing in the house that I wanted.")
}

test "a quiet year blames the shelves just if bringing something down would have helped" {
  set_time_limit(480s)
  var answers = Set<Bool>()
  for seed in 0..1000 {
    game = game_lived(moves_from(seed))
    whole = raised_in(game.years)
    for i, home in game.years {
      if not whole.memories_at(i + 1).is_empty() { continue }
      would_have_helped = Thing.all.any(thing => {
        var lower = copy home
        lower.apply(:shelve(thing, :bed))
        not raised_in(game.years[..i]).next_year(lower).is_empty()
      })

      tab = open_game(game)
      tab.click("Age {i + 1}")
      expect tab.has_text(css(".passage"), "somewhere above me") == would_have_helped
      tab.close()
      answers.add(would_have_helped)
    }
  }

  expect answers.size == 2
}

test "a double click passes one year, and doesn't dismiss its scene" {
  tab = open_tab("/")
  tab.resize(1600, 900)
  button = tab.bounding_box("Let the year go by")
  tab.double_click("Let the year go by")
  expect tab.is_visible("When I was 1")

  // The second click fell outside the scene, where a click would usually close it.
  scene = tab.bounding_box(css(".scene"))
  expect button.x + button.width / 2.0 > scene.x + scene.width
  tab.press("escape")
  expect tab.is_visible("Wren at 2") and tab.count(css(".scene")) == 0
}

test "a picture shows the room as it was that year" {
  tab = open_tab("/")
  pass_years(tab, 3)
  tab.click("Stepladder")
  tab.click("Carry it to the study")
  tab.click("Age 3")
  expect tab.count(css(".snapshot [data-furniture=ladder]")) == 1
}

test "each kind of outcome has its own headline" {
  expect headline(:kindles(:faraway)) == "An interest grows: Far places"
  expect headline(:raises(:fire)) == "A fear: Fire"
  expect headline(:settles(:fire)) == "A fear outgrown: Fire"
  expect headline(:raises(:money)) == "An awkward question: “Are we poor?”"
  expect headline(:settles(:money)) == "An answer: “Are we poor?”"
}

test "a child who has said “That's June” still knows her two years later" {
  tab = open_game(game_after([
    (2, :shelve(:fiddle, :armchair)), (3, :shelve(:photograph, :armchair)),
    (5, :shelve(:letters, :armchair)), (6, :shelve(:photograph, :bed)),
  ]))
  tab.click("Age 8")
  expect tab.texts(css(".words h3")) == ["Photograph Make-believe", "Fiddle Music"]
  expect tab.has_text(css(".passage"), "“That's June.”")
  expect not tab.has_text(css(".passage"), "someone else")
  tab.click("Older")
  tab.click("Older")
  expect tab.texts(css(".words h3")) == ["Radio Far places", "Old letters Family"]
  expect tab.has_text(css(".passage"), ". June was sorry")
}
