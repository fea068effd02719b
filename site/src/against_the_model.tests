// What the page shows, compared with the plain child in rules/model.tests.
import test_tabs { BrowserTab, css }
import ./captions { forecast_line }
import ./helpers { listed_worries, open_game }
import ./rules/house { Home }
import ./rules/model { Event, Model }
import ./rules/samples { game_arranged, moves_from }
import ./rules/things { Thing }
import ./rules/vocabulary { named_in }

with test_tabs

fn things_drawn(tab: BrowserTab, within: Str) -> List<Thing> {
  Thing.all.filter(thing => tab.count(css("{within} [data-thing={thing.name}]")) > 0)
}

// The model is as it was at the end of the scene's year.
fn expect_scene(tab: BrowserTab, model: Model, home: Home, events: [Event]) {
  expect tab.is_visible("When I was {model.age}")
  expect tab.is_visible("A quiet year") == events.is_empty()
  expect tab.count(css(".circumstances")) == events.size
  for i, event in events {
    article = ".memories article:nth-of-type({i + 1})"
    shelf = home.shelf_of(event.thing)
    when = if event.is_discovery {
      "A first discovery,"
    } else {
      "First found at {model.found[event.thing]}, and now"
    }

    climb = if event.step is some(step) { ", by climbing the {step.label}" } else { "" }
    expect tab.texts(css("{article} .circumstances")) == ["{when} on the {shelf.label}{climb}"]

    known = Thing.all.filter(thing => {
      model.found.has(thing)
        and not events[i + 1..].any(later => later.thing == thing and later.is_discovery)
    })

    expect things_drawn(tab, "{article} .snapshot")
      == known.filter(thing => home.shelf_of(thing).room == shelf.room)
    expect things_drawn(tab, "{article} .sum")
      == Thing.all.filter(thing => event.combination?.involves(thing) == true)
    named = named_in(tab.texts(css("{article} .passage")).join(" "))
    expect named.has(event.thing) and named.all(thing => known.has(thing))
  }
}

fn expect_notebook(tab: BrowserTab, model: Model, home: Home) {
  if model.age == 0 { return }
  expect tab.texts(css(".points")) == model.points.map(points => "{points}")
  expect tab.texts(css(".discoveries .age"))
    == Thing.all.map(thing => if model.found.get(thing) is some(age) { "{age}" } else { "·" })
  expect listed_worries(tab) == model.worries().map(worry => {
    (
      worry,
      if model.forecast(home, worry) is some(forecast) { forecast_line(forecast) } else { "" },
    )
  })
}

test "the page shows each year as the model lives it, and an earlier one as it was" {
  set_time_limit(240s)
  seed = each(0..36)
  age = seed % 18 + 1
  earlier = if seed < 18 { max(age - 1, 1) } else { (age + 1) / 2 }
  var game = game_arranged(moves_from(seed)[..age])
  var models: List<Model> = [Model {}], years = List<List<Event>>()
  for year, home in game.years + [game.home] {
    var model = models[year]
    years.push(model.live(home))
    models.push(model)
  }

  tab = open_game(game)
  expect_notebook(tab, models[age - 1], game.home)
  expect tab.count(css(".room .sparkles")) == years[age - 1].size
  for event in years[age - 1] {
    shelf = game.home.shelf_of(event.thing)
    place = "translate({shelf.x} {-shelf.height})"
    expect tab.count(css("#room-{shelf.room.name} .sparkles[transform=\"{place}\"]")) == 1
  }

  tab.click("Let the year go by")
  game.pass_a_year()
  expect_scene(tab, models[age], game.home, years[age - 1])
  tab.click("Carry on")
  tab.click("Age {earlier}")
  expect_scene(tab, models[earlier], game.years[earlier - 1], years[earlier - 1])
}
