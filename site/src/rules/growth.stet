// How the child grows. Every length in this program is in centimeters.

pub const last_age = 18

pub type Age = Int where 1 <= it <= last_age

// A thing means something new at each stage. Attention is how many things a year has room for.
pub table Stage | attention: Int {
  toddler       | 1
  little        | 2
  middle        | 2
  teen          | 1
}

pub table stage_at(age: Age) -> Stage {
  1..=3  => :toddler
  4..=7  => :little
  8..=12 => :middle
  else   => :teen
}

// The age at which the next stage begins. A teenager has none to come.
pub table next_stage_begins(stage: Stage) -> Age? {
  :toddler => 4
  :little  => 8
  :middle  => 13
  :teen    => none
}

const heights = [
  75, 86, 95, 102, 109, 116, 122, 128, 134, 139, 144, 150, 156, 161, 166, 170, 174, 177,
]

pub fn height_at(age: Age) -> Int { heights[age - 1] }

// How high the fingertips go, with both feet on the floor.
pub fn stretch_at(age: Age) -> Int {
  // That's 1.2 times the height, rounded down.
  claim 10 * result <= 12 * height_at(age) < 10 * (result + 1)

  height_at(age) * 6 / 5
}

// The age at which this height can first be reached from the floor, if it ever can.
pub fn age_to_reach(height: Int) -> Age? {
  claim every age: Age {
    (stretch_at(age) >= height) == (result is some(first) and first <= age)
  }

  for age in 1..=last_age {
    if stretch_at(age) >= height { return age }
  }

  none
}

pub proof fn a_stage_lasts_until_the_next_begins(age: Age, later: Age) {
  require age <= later
  claim (stage_at(later) != stage_at(age))
    == (next_stage_begins(stage_at(age)) is some(first) and first <= later)
}

pub proof fn every_year_reaches_higher(younger: Age, older: Age) {
  claim if younger < older { stretch_at(younger) < stretch_at(older) }
}

expect stretch_at(1) == 90 and stretch_at(18) == 212
expect age_to_reach(90) == 1 and age_to_reach(91) == 2 and age_to_reach(213) is none
expect stage_at(4) != stage_at(11)
