// What the kept childhoods have lived between them. None of it is stored, so it goes when they do.
import ./combinations { Combination }
import ./farewell { calling }
import ./growth { Age, last_age }
import ./lives { Life }

// Where a combination or a calling can be seen again. The number is a childhood's.
pub data SeenCombination { key combination: Combination, number: Int, age: Age }
pub data SeenCalling { key calling: Text, number: Int }

spec fn is_in_order(lives: [Life]) -> Bool {
  every i, later in lives {
    every earlier in lives[..i] { earlier.kept.number < later.kept.number }
  }
}

spec fn has_made(life: Life, combination: Combination) -> Bool {
  any memory in life.childhood.memories { memory.combination == combination }
}

pub fn combinations_seen(lives: [Life]) -> List<SeenCombination> {
  claim result.all_distinct(seen => seen.combination)

  // Each is in the childhood that it opens, at that age.
  claim every seen in result {
    any life in lives {
      life.kept.number == seen.number and any memory in life.childhood.memories {
        memory.combination == seen.combination and memory.age == seen.age
      }
    }
  }

  // Whatever has been lived is there, and opens the lowest-numbered childhood that has it.
  claim every life in lives {
    every combination: Combination {
      if is_in_order(lives) and has_made(life, combination) {
        any seen in result {
          seen.combination == combination and seen.number <= life.kept.number
        }
      }
    }
  }

  Combination.all.filter_map(combination => first_to_make(lives, combination))
}

fn first_to_make(lives: [Life], combination: Combination) -> SeenCombination? {
  for life in lives {
    memory =
      life.childhood.memories.first_where(one => one.combination == combination) else continue
    return SeenCombination { combination, number: life.kept.number, age: memory.age }
  }

  none
}

spec fn left_a_note_of(life: Life, wanted: Str) -> Bool {
  life.childhood.homes.size == 18 and calling(life.childhood.memories) == wanted
}

pub fn callings_seen(lives: [Life]) -> List<SeenCalling> {
  claim result.all_distinct(seen => seen.calling)
  claim every seen in result {
    any life in lives {
      life.kept.number == seen.number and left_a_note_of(life, seen.calling)
    }
  }

  claim every life in lives {
    if is_in_order(lives) and life.childhood.homes.size == 18 {
      any seen in result {
        left_a_note_of(life, seen.calling) and seen.number <= life.kept.number
      }
    }
  }

  var found = List<SeenCalling>()
  for life in lives {
    if life.childhood.homes.size < last_age { continue }
    chosen = calling(life.childhood.memories)
    if found.all(seen => seen.calling != chosen) {
      found.push(SeenCalling { calling: chosen, number: life.kept.number })
    }
  }

  found
}
