import ./samples { hallway_of, numbers_in }

// No. 4 has been painted over, and No. 2 is open. The names look like parts of a save.
fn three() -> Hallway {
  var hallway = hallway_of([`"number":`, `}}]},{`, `"begun":0,`, "Di"])
  hallway.paint_over(4)
  hallway.choose(2)
  hallway
}

test "a save that isn't damaged remains whole" {
  remains = remains_of(json.encode(three()))
  expect remains.hallway() == three() and remains.lost == 0
}

test "whatever is written in one childhood's place, the others stay" (junk: Text, keep: u16) {
  lost = each(1, 2, 3)
  own = json.encode(three().kept[lost - 1])
  damaged = json.encode(three()).replace(own, own[..keep % (own.size - 1)] + "!" + junk)
  var expected = three()
  expected.paint_over(lost)
  expect remains_of(damaged).hallway() == expected
}

test "junk that looks like more childhoods doesn't use up numbers" {
  damaged = json.encode(three()).replace(`"number":1`, `"number":`.repeat(5))
  expect remains_of(damaged).begun == 4
}

test "no one character, changed or dropped, costs more than the childhood that it's in" {
  hallway = three()
  (saved, instead) = (json.encode(hallway), each("", "3", `"`, "}"))
  for at in 0..saved.size {
    damaged = saved[..at] + instead + saved[at + 1..]
    left = remains_of(damaged).hallway().kept.map(one => one.upbringing)
    for one in hallway.kept {
      expect left.has(one.upbringing) or not damaged.contains(json.encode(one))
    }
  }
}

test "a save that's cut short keeps the childhoods before the cut, and its count" {
  saved = json.encode(three())
  remains = remains_of(saved[..saved.size - 50])
  expect numbers_in(remains.hallway()) == [1, 2] and remains.lost == 1
  expect remains.hallway().open == 2 and remains.hallway().begun == 4
}

test "a childhood whose number is taken gets a new one" {
  hallway = remains_of(json.encode(three()).replace(`"number":3`, `"number":1`)).hallway()
  expect numbers_in(hallway) == [1, 2, 5] and hallway.open == 2
}

test "an empty text is one childhood that can't be read" {
  expect remains_of("") == nothing_readable()
}

test "if nothing can be read, a new childhood takes the next number" {
  (saved, next) = each([("", 2), ("null", 2), (json.encode(three()).replace("alcove", "desk"), 5)])
  expect numbers_in(remains_of(saved).hallway()) == [next]
}
