// What the page tells the parent about the things in the house.
import ./rules/curiosity { is_done_with }
import ./rules/growth { Age, age_to_reach, last_age, stage_at }
import ./rules/house { Furniture, Home }
import ./rules/meaning { meaning_of }
import ./rules/memory { Memory, found_at }
import ./rules/mind { is_afraid_of }
import ./rules/reach { reach_in }
import ./rules/things { Thing }

pub fn capitalized(label: Str) -> Text { label[..1].upper_ascii() + label[1..] }

// Whether the child has found a thing, and what stands between them this year.
pub fn thing_status(past: [Memory], home: Home, age: Age, thing: Thing) -> Text {
  history = if found_at(past, thing) is some(first) {
    "Found at {first}."
  } else {
    "Not found yet."
  }

  "{history} {prospect(past, home, age, thing)}"
}

fn prospect(past: [Memory], home: Home, age: Age, thing: Thing) -> Text {
  shelf = home.shelf_of(thing)
  gap = shelf.height - reach_in(home, age, shelf.room)
  if gap > 0 {
    until = age_to_reach(shelf.height)
      else return "Out of reach by {gap} cm, and will always take a climb."
    return "Out of reach by {gap} cm. Tall enough at {until}."
  }

  if is_afraid_of(past, thing) { return "Too frightening to touch." }
  if is_done_with(past, age, thing) { return fresh_again(age) }
  "At this age, it's about {meaning_of(thing, stage_at(age)).interest.label.lower_ascii()}."
}

fn fresh_again(age: Age) -> Text {
  for later in age..=last_age {
    if stage_at(later) != stage_at(age) { return "It will mean something new at {later}." }
  }

  "It has said all that it has to say."
}

pub fn furniture_status(age: Age, furniture: Furniture) -> Text {
  if age < furniture.from_age {
    "From age {furniture.from_age}, it adds {furniture.lift} cm of reach in its room."
  } else {
    "It adds {furniture.lift} cm of reach in its room."
  }
}
