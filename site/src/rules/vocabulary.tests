// The proofs see only the mentions that are marked. These helpers find the ones that aren't.
import ./prose { Piece }
import ./things { Thing }

table giveaways(thing: Thing) -> Str {
  :fiddle     => "fiddle violin bow"
  :seeds      => "seed seeds packet packets"
  :letters    => "letter letters envelope envelopes postmark postmarks june"
  :photograph => "photograph photo"
  :recipes    => "recipe recipes tin"
  :atlas      => "atlas"
  :telescope  => "telescope"
  :shell      => "shell seashell"
  :radio      => "radio"
  :toolbox    => "toolbox screwdriver chisel hammer"
  :clock      => "clock"
  :paints     => "paintbox paints"
  :tales      => "tales fairy"
  :matches    => "match matches matchbox"
}

fn has_any_word(text: Str, wanted: Str) -> Bool {
  spaced = text.lower_ascii().bytes.map(byte => if byte is 'a'..='z' { byte } else { ' ' })
  words = spaced.words().list()
  wanted.words().list().any(word => words.has(word.bytes))
}

// The things that a reader would see in this text, whether or not they're marked.
pub fn named_in(text: Str) -> List<Thing> {
  Thing.all.filter(thing => has_any_word(text, giveaways(thing)))
}

pub fn speaks_of_a_stranger(text: Str) -> Bool {
  has_any_word(text, "somebody someone whoever stranger woman lady girl called named")
}

pub fn marked_in(passage: [Piece]) -> List<Thing> {
  Thing.all.filter(thing => passage.any(piece => piece.thing == thing))
}

expect named_in("June's violin, and a tiny clockwork mouse.") == [:fiddle, :letters]
