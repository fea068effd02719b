import ./prose { parse }
import ./vocabulary { marked_in, named_in }

test "a story names its own thing and no other" {
  thing = each(Thing.all)
  story = meaning_of(thing, each(Stage.all)).story
  expect marked_in(parse(story)) == [thing] and named_in(story) == [thing]
}

test "an echo marks every other thing that it names" {
  thing = each(Thing.all)
  echo = meaning_of(thing, each(Stage.all)).echo
  expect named_in(echo).filter(named => named != thing) == marked_in(parse(echo))
}

test "a thing has a different story at every stage" {
  thing = each(Thing.all)
  expect Set.of(Stage.all.map(stage => "{meaning_of(thing, stage).story}")).size == 4
}

test "every interest can grow at every stage" {
  (interest, stage) = (each(Interest.all), each(Stage.all))
  expect Thing.all.any(thing => meaning_of(thing, stage).interest == interest)
}
