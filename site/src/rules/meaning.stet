// A thing means something different at each stage of childhood.
import ./growth { Stage }
import ./meanings/little
import ./meanings/middle
import ./meanings/teen
import ./meanings/toddler
import ./things { Thing }

pub table Interest | label: Str {
  music            | "Music"
  nature           | "Living things"
  faraway          | "Far places"
  making           | "How things work"
  stories          | "Make-believe"
  family           | "Family"
}

// The interest is the one that draws the child to the thing, and that grows from it. The story is
// in the child's own voice, and mentions no other thing. The echo brings in a second thing, so it's
// told only by a child who has found that too.
pub data Meaning { interest: Interest, story: Literal, echo: Literal = "" }

pub fn meaning_of(thing: Thing, stage: Stage) -> Meaning {
  match stage {
    :toddler => toddler.meaning_of(thing)
    :little => little.meaning_of(thing)
    :middle => middle.meaning_of(thing)
    :teen => teen.meaning_of(thing)
  }
}
