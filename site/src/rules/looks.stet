// The looks that the parent chooses from. A look is saved, and changes nothing but the drawings.
import json { Json }

pub table Look | label: Str {
  mop          | "Red mop"
  curls        | "Dark curls"
  bob          | "Black bob"
  buns         | "Brown buns"
}

pub Look is Json
