// The note that the child leaves on the kitchen table, at eighteen.
import ./childhood { Childhood, something_may_be_taken }
import ./growth { last_age }
import ./house { Home }
import ./meaning { Interest }
import ./memory { Memory }
import ./mind { is_afraid_of, open_worries, strength }
import ./reach { can_reach }
import ./rulebook { may_take }
import ./things { Thing }
import ./worries { Worry }

// What the child goes off to do, which follows from their two strongest interests.
pub fn calling(past: [Memory]) -> Text {
  ranked = Interest.all.sorted_by(interest => -strength(past, interest))
  pair = ranked[..2].sorted_by(interest => Int(interest))
  calling_for(pair[0], pair[1])
}

// There's one for each pair of interests.
pub const calling_count = Interest.all.size * (Interest.all.size - 1) / 2

// The pair is in the order of Interest's cases.
table calling_for(one: Interest, other: Interest) -> Str {
  :music   | :nature  => "record birdsong, in places where there's less of it each year"
  :music   | :faraway => "play in the band on a ship, and get off wherever they have a tune I don't know"
  :music   | :making  => "be apprenticed to a woman who builds organs"
  :music   | :stories => "write an opera. It's mostly about this house"
  :music   | _        => "collect lullabies from grandmothers, before they take them with them"
  :nature  | :faraway => "count puffins on an island with no shop"
  :nature  | :making  => "build bridges for hedgehogs. It's a real job, I checked"
  :nature  | :stories => "draw beetles for books, with every leg in the right place"
  :nature  | _        => "train as a midwife. I like the beginnings of things"
  :faraway | :making  => "look after lighthouses, starting with the hardest one to get to"
  :faraway | :stories => "take slow trains, and write down what people tell me on them"
  :faraway | _        => "find the village that we came from, and then be an interpreter"
  :making  | :stories => "make dragons for a theater, with wings that really fold"
  :making  | _        => "learn to mend the things that people can't bear to throw away"
  _        | _        => "write a novel. Any resemblance to you will be a coincidence"
}

fn fondness(past: [Memory], thing: Thing) -> Int {
  past.count(memory => memory.thing == thing or memory.combination?.involves(thing) == true)
}

// The thing that's in the most memories, of those that the child doesn't fear and can reach at
// eighteen. A tie goes to the older friend.
fn dearest_in_reach(past: [Memory], home: Home) -> Thing? {
  claim if result is some(thing) { may_take(past, home, thing) }
  claim (result is none) == every memory in past { not may_take(past, home, memory.thing) }

  past
    .filter(
      memory => not is_afraid_of(past, memory.thing)
        and can_reach(home, last_age, home.shelf_of(memory.thing))
    )
    .max_by(memory => fondness(past, memory.thing))?.thing
}

// What the child takes along from the house as it was in the last year.
pub fn keepsake(childhood: Childhood) -> Thing? {
  dearest_in_reach(childhood.memories, try childhood.homes.get(last_age - 1))
}

// However many fears are left, and wherever things were put, there's something to take, and the
// child can get to it.
pub proof fn nobody_leaves_empty_handed(childhood: Childhood) {
  require childhood.homes.size == last_age
  claim keepsake(childhood) is some(thing)
    and may_take(childhood.memories, childhood.homes[17], thing)

  something_may_be_taken(childhood)
}

// The worries that were never settled leave home too.
pub fn postscript(past: [Memory]) -> Text {
  worries = open_worries(past)
  if worries.is_empty() {
    return "Nothing is keeping me awake. I thought you'd like to know."
  }

  has_met_june = past.any(memory => memory.combination is some(:june_comes))
  worries.map(worry => "{what_lingers(worry, has_met_june)}").join(" ")
}

table what_lingers(worry: Worry, has_met_june: Bool) -> Str {
  :wolf        | _     => "I still skip the fourth stair."
  :sea         | _     => "I've packed my boots, in case of the sea."
  :fire        | _     => "Please test the smoke alarm."
  :loss        | _     => "Ring me on Sundays, so I know you're breathing."
  :sky         | _     => "I still don't like to look straight up."
  :babies      | _     => "I found out who planted me, no thanks to you."
  :other_child | false => "One day you'll tell me who the other child was."
  :other_child | true  => "I've worked out who the other child was. She has your chin."
  :money       | _     => "I'll send money when I can."
  :silence     | _     => "It isn't too late to write back."
  :regret      | _     => "I hope I was worth Paris."
}
