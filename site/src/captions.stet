// What the page tells the parent: how things stand in the house, its advice, and its notices.
import ./rules/combinations { Outcome }
import ./rules/curiosity { is_done_with }
import ./rules/forecast { Forecast }
import ./rules/game { Game, Obstacle }
import ./rules/growth { Age, age_to_reach, next_stage_begins, stage_at }
import ./rules/house { Furniture, Home, Move }
import ./rules/meaning { meaning_of }
import ./rules/memory { Memory, found_at }
import ./rules/mind { is_afraid_of }
import ./rules/reach { gap_to }
import ./rules/things { Thing }

pub fn capitalized(label: Str) -> Text { label[..1].upper_ascii() + label[1..] }

// Whether the child has found a thing, and what stands between them this year.
pub fn thing_status(past: [Memory], coming: [Memory], home: Home, age: Age, thing: Thing) -> Text {
  history = if found_at(past, thing) is some(first) {
    "Found at {first}."
  } else {
    "Not found yet."
  }

  "{history} {prospect(past, coming, home, age, thing)}"
}

fn prospect(past: [Memory], coming: [Memory], home: Home, age: Age, thing: Thing) -> Text {
  shelf = home.shelf_of(thing)
  gap = gap_to(home, age, thing)
  if gap > 0 {
    until = age_to_reach(shelf.height)
      else return "Out of reach by {gap} cm, and will always take a climb."
    return "Out of reach by {gap} cm. Tall enough at {until}."
  }

  // The year's first thing may lift a fear in time for its second.
  is_coming = coming.any(memory => memory.thing == thing)
  if is_afraid_of(past, thing) and not is_coming { return "Too frightening to touch." }
  if is_done_with(past, age, thing) { return fresh_again(age) }
  "At this age, it's about {meaning_of(thing, stage_at(age)).interest.label.lower_ascii()}."
}

fn fresh_again(age: Age) -> Text {
  later = next_stage_begins(stage_at(age)) else return "It has said all that it has to say."
  "It will mean something new at {later}."
}

pub fn furniture_status(age: Age, furniture: Furniture) -> Text {
  if age < furniture.from_age {
    "From age {furniture.from_age}, it adds {furniture.lift} cm of reach in its room."
  } else {
    "It adds {furniture.lift} cm of reach in its room."
  }
}

pub fn headline(outcome: Outcome) -> Text {
  match outcome {
    :kindles(interest) => "An interest grows: {interest.label}"
    :raises(worry) if worry.kind == :fear => "A fear: {worry.label}"
    :raises(worry) => "An awkward question: {worry.label}"
    :settles(worry) if worry.kind == :fear => "A fear outgrown: {worry.label}"
    :settles(worry) => "An answer: {worry.label}"
  }
}

// These name no thing, since that would give the riddle away.
pub fn forecast_line(forecast: Forecast) -> Text {
  match forecast {
    :will_lift => "Will lift this year."
    :too_late => "Too late to lift."
    :not_before(age) => "Not before {age}."
    :another_first => "Another worry has to lift first."
  }
}

pub fn last_time_line(moves: [Move]) -> Text {
  if moves.is_empty() { return "Last time: nothing moved." }
  "Last time: {moves.map(move_in_words).join(", ")}."
}

fn move_in_words(move: Move) -> Text {
  match move {
    :shelve(thing, shelf) => "{thing.label} to the {shelf.label}"
    :carry(furniture, room) => "{furniture.label} to the {room.label}"
  }
}

// Why a step that the parent took did nothing.
pub type Refusal = behind_another_tab | no_moves_left | hallway_full | cannot_repeat(Obstacle)

pub fn refusal_notice(refusal: Refusal) -> Text {
  match refusal {
    :behind_another_tab => "The game has changed in another tab, so nothing was done."
    :no_moves_left => "You can move only three things a year. Put one back to move another."
    :hallway_full => "The hallway is full. Paint over a doorframe first."
    :cannot_repeat(:in_the_way(thing, shelf)) =>
      "Nothing was moved. The {shelf.label} is taken by the {thing.label}."
    :cannot_repeat(:too_many_moves) =>
      "Nothing was moved. With your own moves, that would make more than three."
  }
}

pub fn painting_question(number: Int) -> Text { "Paint over No. {number}?" }

pub fn painting_warning(name: Str, game: Game) -> Text {
  if game.is_over() { return "{name}'s finished childhood will be gone for good." }
  "{name}'s childhood, at {game.age()}, will be gone for good."
}

// What's said of a damaged save, by how many of its childhoods could be read and how many couldn't.
pub table loss_notice(readable: Int, lost: Int) -> Str {
  0 | 1 => "The saved childhood couldn't be read, so this is a new one."
  0 | _ => "The saved childhoods couldn't be read, so this is a new one."
  _ | 0 => "The save was damaged. Every childhood that could be read is still in the hallway."
  _ | 1 => "A saved childhood couldn't be read, so it has been painted over."
  _ | _ => "Some saved childhoods couldn't be read, so they have been painted over."
}

// The rules are taught a line at a time, in the years when they start to matter.
pub table advice_at(age: Age) -> Str {
  1       => "Pick something up and choose a shelf for it. Those below the dashed line are in reach."
  2       => "Climbing has been invented. The stool raises the line in any room that you carry it to."
  3       => "Two things that have been found, and are both in reach, can add up to something more."
  4       => "Everything means something new now, and there's time for two things a year."
  5 or 6  => "Children follow their interests, with a soft spot for whatever is new."
  7       => "The stepladder can be climbed now. Do you remember where you left it?"
  8       => "Everything means something new again. Anything with writing on it will be read."
  9..=12  => "A thing that's left on the bed is hard to ignore."
  13      => "Everything is new once more, but a teenager has time for only one thing a year."
  14..=17 => "There's little left that you can hide. You can still leave something on the bed."
  else    => "This is the last year. Is there anything that you'd like to be found?"
}
