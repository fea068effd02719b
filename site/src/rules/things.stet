// The things that a child might find. A note is what the parent knows, and the child doesn't.
import json { Json }

pub table Thing | label: Str     | note: Str {
  fiddle        | "fiddle"       | "Your sister June's. She left it when she left."
  seeds         | "seed packets" | "Beans, sweet peas and good intentions."
  letters       | "old letters"  | "Eleven, all from June. You meant to answer."
  photograph    | "photograph"   | "Your mother and her two children, squinting."
  recipes       | "recipe tin"   | "Your mother's handwriting, under the butter."
  atlas         | "atlas"        | "Out of date. You once hid something in it."
  telescope     | "telescope"    | "Brass and dented, from a jumble sale."
  shell         | "seashell"     | "It came in the post, with no note."
  radio         | "radio"        | "It works if you thump it."
  toolbox       | "toolbox"      | "Heavier than it looks, and sharper."
  clock         | "clock"        | "Loud, slow and inherited."
  paints        | "paintbox"     | "Yours, from when you were going to be a painter."
  tales         | "fairy tales"  | "The old versions, with the teeth left in."
  matches       | "matches"      | "The box says to keep them away from children."
}

pub Thing is Json
