// What the kept childhoods have lived between them. None of it is stored, so it goes when they do.
import ./combinations { Combination }
import ./farewell { calling }
import ./growth { Age, last_age }
import ./lives { Life, is_in_order }

// Where a combination or a calling can be seen again. The number is a childhood's.
pub data SeenCombination { key combination: Combination, number: Int, age: Age }
pub data SeenCalling { key calling: Text, number: Int }

spec fn has_made(life: Life, combination: Combination) -> Bool {
  any memory in life.childhood.memories { memory.combination == combination }
}

spec fn opens_its_scene(lives: [Life], seen: SeenCombination) -> Bool {
  any life in lives {
    life.kept.number == seen.number and any memory in life.childhood.memories {
      memory.combination == seen.combination and memory.age == seen.age
    }
  }
}

pub fn combinations_seen(lives: [Life]) -> List<SeenCombination> {
  claim result.all_distinct(seen => seen.combination)
  claim every seen in result { opens_its_scene(lives, seen) }

  // Whatever has been lived is there, and opens the lowest-numbered childhood that has it.
  claim every life in lives {
    every combination: Combination {
      if is_in_order(lives) and has_made(life, combination) {
        any seen in result {
          seen.combination == combination and seen.number <= life.kept.number
        }
      }
    }
  }

  var found = List<SeenCombination>()
  for at, combination in Combination.all {
    invariant every seen in found { Int(seen.combination) < at }
    invariant every earlier: Combination {
      if Int(earlier) < at and first_to_make(lives, earlier) is some(seen) { found.has(seen) }
    }

    if first_to_make(lives, combination) is some(seen) { found.push(seen) }
  }

  found
}

fn first_to_make(lives: [Life], combination: Combination) -> SeenCombination? {
  claim if result is some(seen) {
    seen.combination == combination and opens_its_scene(lives, seen)
  }

  claim every life in lives {
    if is_in_order(lives) and has_made(life, combination) {
      result is some(seen) and seen.number <= life.kept.number
    }
  }

  for life in lives {
    memory =
      life.childhood.memories.first_where(one => one.combination == combination) else continue
    return SeenCombination { combination, number: life.kept.number, age: memory.age }
  }

  none
}

spec fn left_a_note_of(life: Life, wanted: Str) -> Bool {
  life.childhood.homes.size == 18 and calling(life.childhood.memories) == wanted
}

pub fn callings_seen(lives: [Life]) -> List<SeenCalling> {
  claim result.all_distinct(seen => seen.calling)
  claim every seen in result {
    any life in lives {
      life.kept.number == seen.number and left_a_note_of(life, seen.calling)
    }
  }

  claim every life in lives {
    if is_in_order(lives) and life.childhood.homes.size == 18 {
      any seen in result {
        left_a_note_of(life, seen.calling) and seen.number <= life.kept.number
      }
    }
  }

  var found = List<SeenCalling>()
  for life in lives {
    if life.childhood.homes.size < last_age { continue }
    chosen = calling(life.childhood.memories)
    if found.all(seen => seen.calling != chosen) {
      found.push(SeenCalling { calling: chosen, number: life.kept.number })
    }
  }

  found
}
