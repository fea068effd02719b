import ./samples { game_after, hallway_of, numbers_in }

test "each childhood keeps its own name and years" {
  var hallway = hallway_of(["Ada", "Bo", "Cy"])
  hallway.choose(2)
  hallway.change_open(open => open.name = "Bea")
  expect hallway.kept.map(one => "{one.upbringing.name} at {one.upbringing.game.age()}")
    == ["Ada at 2", "Bea at 3", "Cy at 4"]
}

test "a thirteenth childhood is refused until one is painted over, whose number isn't reused" {
  var hallway = Hallway()
  for _ in 0..11 { expect hallway.start_another() }

  expect not hallway.start_another() and hallway.open == 12
  hallway.paint_over(12)
  expect hallway.start_another() and hallway.open == 13
}

test "painting over the open childhood opens the highest, and over another leaves it open" {
  (painted, open) = each([(1, 3), (2, 1), (3, 1)])
  var hallway = hallway_of(["Ada", "Bo", "Cy"])
  hallway.choose(1)
  hallway.paint_over(painted)
  expect hallway.open == open and numbers_in(hallway) == [1, 2, 3].filter(n => n != painted)
}

test "painting over the only childhood begins another" {
  var hallway = hallway_of(["Ada"])
  hallway.paint_over(1)
  expect numbers_in(hallway) == [2] and hallway.opened() == Upbringing()
}

test "a copy has the name and the earlier years, with the year's moves already spent" {
  var hallway = Hallway(first: Upbringing {
    name: "Ada",
    look: :curls,
    game: game_after([
      (6, :carry(:stool, :study)), (7, :shelve(:letters, :bed)), (8, :shelve(:fiddle, :crate)),
    ]),
  })

  original = copy hallway.kept[0]
  expect hallway.do_differently(7) and hallway.open == 2 and hallway.kept[0] == original
  Upbringing { name, look, game } = hallway.opened()
  expect (name, look, game.age(), game.moves_left()) == ("Ada", :curls, 7, 2)
  expect game.home.room_of(:stool) == :study and game.home.shelf_of(:letters) == :bed
  expect game.home.shelf_of(:fiddle) == :wardrobe
}

test "a saved hallway reads back, unless its numbers are wrong" {
  hallway = hallway_of(["Ada", "Bo"])
  saved = json.encode(hallway)
  expect json.try_decode<Hallway>(saved) == hallway
  (right, wrong) = each([
    (`"open":2`, `"open":3`),
    (`"begun":2`, `"begun":1`),
    (`"number":1`, `"number":2`),
    (`"number":1`, `"number":0`),
  ])
  expect json.try_decode<Hallway>(saved.replace(right, wrong)) is none
}
