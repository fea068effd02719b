// What can be read of a saved hallway that's damaged. The damage may be anywhere, and may have left
// text that isn't JSON, so each childhood is looked for and read by itself.
import json
import ./hallway { Hallway, Kept }

// Each saved childhood begins with this. No name has it, since a name's quotes are escaped.
const opening = `"number":`

pub data Remains { readable: List<Kept>, lost: Int, begun: Int, open: Int? }

// What remains of a save that had one childhood, if none of it can be read.
pub fn nothing_readable() -> Remains { Remains { readable: [], lost: 1, begun: 1, open: none } }

pub fn remains_of(text: Str) -> Remains {
  pieces = text.split_text(opening).list()[1..]
  readable = pieces.filter_map(piece => childhood_in(piece))

  // Anything that was saved had a childhood in it.
  count = max(1, max(pieces.size, text.split_text(`"upbringing":`).list().size - 1))
  Remains {
    readable,
    lost: count - readable.size,
    begun: number_after(text, `"begun":`) else count,
    open: number_after(text, `"open":`),
  }
}

// A piece runs on to where the next childhood begins, so this one ends at one of its braces.
fn childhood_in(piece: Str) -> Kept? {
  var rest = piece
  while rest.cut_last('}') is (before, some(_)) {
    if json.try_decode<Kept>("\{{opening}{before}}") is some(kept) { return kept }
    rest = before
  }

  none
}

fn number_after(text: Str, label: Str) -> Int? {
  (digits, _) = (try text.cut_text(label).1).cut(',')
  digits.trim().to_int()
}

// The hallway as it would be if the lost childhoods had been painted over.
pub fn Remains.hallway(self) -> Hallway { Hallway.salvaged(@readable, @begun, @open) }

// Whether saving this hallway over the damaged text would lose nothing that can still be read.
pub fn Remains.are_all_in(self, hallway: Hallway) -> Bool {
  @begun <= hallway.begun and @readable.all(one => hallway.kept.has(one))
}
