// No list of words can catch every way of mentioning a thing, so someone has to read the prose.
// proofread.txt has a line for each passage that has been read, with a digest of what it said then.
import codec
import sha256 { Sha256 }
import ./combinations { Combination }
import ./growth { Stage }
import ./meaning { meaning_of }
import ./prose { parse }
import ./quiet { QuietReason, quiet_story }
import ./sequels { sequel_of }
import ./things { Thing }
import ./vocabulary { named_in, speaks_of_a_stranger }

const record: Str = embed "proofread.txt"

// Every passage that a memory can have, by name.
fn passages() -> Map<Text, Text> {
  var all = Map<Text, Text>()
  for stage in Stage.all {
    for thing in Thing.all {
      meaning = meaning_of(thing, stage)
      all["{stage.name} {thing.name} story"] = meaning.story
      if meaning.echo != "" { all["{stage.name} {thing.name} echo"] = meaning.echo }
    }
  }

  for row in Combination.all { all["{row.name} sequel"] = sequel_of(row) }
  for reason in QuietReason.all { all["quiet year {reason.name}"] = quiet_story(reason) }
  all
}

// The digest is of the words that a reader sees, and of their marks. Rewrapping doesn't change it.
fn line_for(name: Str, passage: Str) -> Text {
  var words = Sha256()
  for piece in parse(passage) { words.add("{piece.thing?.name else ""}:{piece.words}\n") }
  "{name}: {codec.hex(words.digest())[..12]}"
}

fn unread(all: Map<Text, Text>) -> List<Text> {
  all.map((name, passage) => line_for(name, passage)).filter(line => not record.lines().has(line))
}

// If this fails, read each passage that it names. A story may mention only its own thing, a sequel
// only its two, an echo only its own and those that it marks, and a quiet year none, in any words
// at all. None may treat June as a stranger. Then put the line that's printed in proofread.txt, in
// place of the passage's old one.
test "every passage has been read for mentions, and is recorded in proofread.txt" {
  expect unread(passages()) == []
  expect record.lines().size == passages().size
}

test "a passage that's changed or new is named as unread, whatever its words" {
  name = each("toddler seeds story", "toddler seeds echo", "claws sequel", "quiet year too_high")
  var all = passages()
  all.get_or_insert(name, "").add(" I hid one in the spyglass.")
  expect unread(all).any(line => line.starts_with("{name}: "))
}

// A passage doesn't know what came before it, so it has to suit a child who already knows June.
test "nobody is a stranger in a passage about June, her letters or her fiddle" {
  var strange = List<Text>()
  for name, passage in passages() {
    is_hers = named_in(passage).any(thing => thing is :letters | :fiddle)
    if is_hers and speaks_of_a_stranger(passage) { strange.push(name) }
  }

  expect strange == []
}
