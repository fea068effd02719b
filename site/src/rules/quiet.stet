// How the child remembers a year in which they picked nothing up.
import ./curiosity { wants }
import ./growth { Age }
import ./memory { Memory }
import ./things { Thing }

pub type QuietReason = too_high | nothing_wanted

pub fn why_quiet(past: [Memory], age: Age) -> QuietReason {
  if Thing.all.any(thing => wants(past, age, thing)) { :too_high } else { :nothing_wanted }
}

pub fn quiet_story(reason: QuietReason) -> Text {
  opening = match reason {
    :too_high => "Everything I wanted was somewhere above me."
    :nothing_wanted => "There was nothing in the house that I wanted."
  }

  "{opening} I watched the dust go round in the sun, and concentrated on growing."
}
