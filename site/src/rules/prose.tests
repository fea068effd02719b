test "a mention has the thing's label, or words of its own" {
  expect parse("The [seeds] and\n[letters:your post].") == [
    Piece { words: "The " },
    Piece { words: "seed packets", thing: :seeds },
    Piece { words: " and " },
    Piece { words: "your post", thing: :letters },
    Piece { words: "." },
  ]
}

test "a line is told only if everything in it is known" {
  lines: [Str; 3] = ["I had the [fiddle].", "", "The [radio] drowned the [clock]."]
  expect plain_text(tell(lines, [])) == ""
  expect plain_text(tell(lines, [:fiddle, :radio])) == "I had the fiddle."
  expect plain_text(tell(lines, Thing.all)) == "I had the fiddle. The radio drowned the clock."
}
