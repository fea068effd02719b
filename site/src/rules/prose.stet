// A memory's words are kept in pieces, so that a claim can say which things they mention.
//
// A line marks each mention with brackets: "[fiddle]" is the thing's own name, and
// "[letters:your envelopes]" calls it something else.
import ./things { Thing }

pub data Piece { words: Text, thing: Thing? = none }

pub type Passage = List<Piece>

pub fn mentions_only(passage: [Piece], known: [Thing]) -> Bool {
  passage.all(piece => if piece.thing is some(thing) { known.has(thing) } else { true })
}

// Joins the lines into a passage, leaving out any that mention a thing that isn't known.
pub fn tell(lines: [Str], known: [Thing]) -> Passage {
  claim every piece in result {
    if piece.thing is some(thing) { known.has(thing) }
  }

  var passage = List<Piece>()
  for line in lines {
    pieces = parse(line)
    if pieces.is_empty() or not mentions_only(pieces, known) { continue }
    if not passage.is_empty() { passage.push(Piece { words: " " }) }
    passage.extend(pieces)
  }

  passage
}

pub fn parse(line: Str) -> Passage {
  var pieces = List<Piece>()
  for part in line.replace("\n", " ").split(']') {
    (plain, mention) = part.cut('[')
    if not plain.is_empty() { pieces.push(Piece { words: plain }) }
    if mention is some(inside) { pieces.push(parse_mention(inside)) }
  }

  pieces
}

fn parse_mention(inside: Str) -> Piece {
  (name, words) = inside.cut(':')
  thing = Thing.from_name(name) else panic("a line mentions a thing that doesn't exist")
  Piece { words: words else thing.label, thing }
}

pub fn plain_text(passage: [Piece]) -> Text { passage.map(piece => piece.words).join("") }
