// A worry is raised by one pair of discoveries, and stays until another pair settles it.

pub type Kind = fear | question

pub table Worry | kind: Kind | label: Str {
  wolf          | :fear      | "The wolf on the stairs"
  sea           | :fear      | "The sea getting in"
  fire          | :fear      | "Fire"
  loss          | :fear      | "Losing you"
  sky           | :fear      | "Falling into the sky"
  babies        | :question  | "“Who planted me?”"
  other_child   | :question  | "“Who is the other child?”"
  money         | :question  | "“Are we poor?”"
  silence       | :question  | "“Why didn't you write back?”"
  regret        | :question  | "“Was it because of me?”"
}

// A nudge for the parent, toward the thing that would help.
pub table hint_for(worry: Worry) -> Str {
  :wolf        => "A wolf is less alarming once you've done his portrait."
  :sea         => "It might help to see how far away the sea really is."
  :fire        => "Some flames are for wishing on. They need a cake."
  :loss        => "Something that dies back and comes up again might help."
  :sky         => "People used to fill the sky with stories."
  :babies      => "The pigeons could explain, if they were watched closely."
  :other_child => "It's all written down, for someone old enough to read it."
  :money       => "Your mother kept her accounts on the backs of things."
  :silence     => "You talk best to a teenager with your hands in flour."
  :regret      => "A teenager might ask you to paint something small and pink."
}
