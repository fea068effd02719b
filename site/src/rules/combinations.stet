// Two discoveries can combine into an interest, a fear or an awkward question.
import ./meaning { Interest }
import ./rulebook { fear_of, remedy_for }
import ./things { Thing }
import ./worries { Worry }

pub type Outcome = kindles(Interest) | raises(Worry) | settles(Worry)

// Each happens at most once, between the two ages. If several could happen, the first row wins.
pub table Combination | first: Thing | second: Thing | from: Int | until: Int | outcome: Outcome {
  wolf_in_slippers    | :tales       | :paints       | 5         | 18         | :settles(:wolf)
  ninety_miles        | :shell       | :atlas        | 5         | 18         | :settles(:sea)
  birthday_candles    | :matches     | :recipes      | 5         | 18         | :settles(:fire)
  next_spring         | :photograph  | :seeds        | 5         | 18         | :settles(:loss)
  great_bear          | :telescope   | :tales        | 5         | 18         | :settles(:sky)
  pigeons             | :seeds       | :telescope    | 9         | 18         | :settles(:babies)
  her_name            | :photograph  | :letters      | 8         | 18         | :settles(:other_child)
  backs_of_the_cards  | :toolbox     | :recipes      | 10        | 18         | :settles(:money)
  twelfth_letter      | :letters     | :recipes      | 13        | 18         | :settles(:silence)
  still_life          | :paints      | :shell        | 13        | 18         | :settles(:regret)
  june_comes          | :fiddle      | :letters      | 13        | 18         | :kindles(:family)
  claws               | :tales       | :clock        | 3         | 8          | :raises(:wolf)
  gale_warning        | :shell       | :radio        | 3         | 8          | :raises(:sea)
  scorch_mark         | :matches     | :paints       | 3         | 9          | :raises(:fire)
  where_she_went      | :photograph  | :recipes      | 4         | 10         | :raises(:loss)
  nothing_underneath  | :telescope   | :atlas        | 4         | 10         | :raises(:sky)
  thumbelina          | :seeds       | :tales        | 4         | 7          | :raises(:babies)
  same_fiddle         | :photograph  | :fiddle       | 4         | 18         | :raises(:other_child)
  mended_again        | :toolbox     | :radio        | 7         | 14         | :raises(:money)
  postmarks           | :letters     | :atlas        | 8         | 17         | :raises(:silence)
  art_school          | :paints      | :atlas        | 10        | 17         | :raises(:regret)
  kitchen_band        | :recipes     | :radio        | 2         | 9          | :kindles(:music)
  playing_along       | :fiddle      | :radio        | 6         | 18         | :kindles(:music)
  foghorn             | :shell       | :toolbox      | 8         | 18         | :kindles(:music)
  field_notes         | :seeds       | :paints       | 6         | 18         | :kindles(:nature)
  own_soup            | :seeds       | :recipes      | 7         | 18         | :kindles(:family)
  small_worlds        | :shell       | :telescope    | 6         | 18         | :kindles(:nature)
  pins                | :atlas       | :radio        | 6         | 18         | :kindles(:faraway)
  sand                | :shell       | :letters      | 4         | 18         | :kindles(:faraway)
  longitude           | :telescope   | :clock        | 10        | 18         | :kindles(:faraway)
  escapement          | :clock       | :toolbox      | 6         | 18         | :kindles(:making)
  steamboat           | :matches     | :toolbox      | 9         | 18         | :kindles(:making)
  new_bridge          | :fiddle      | :toolbox      | 11        | 18         | :kindles(:making)
  own_country         | :atlas       | :paints       | 4         | 12         | :kindles(:stories)
  shadow_play         | :tales       | :matches      | 7         | 18         | :kindles(:stories)
  the_bargain         | :tales       | :fiddle       | 4         | 12         | :kindles(:stories)
  same_clock          | :photograph  | :clock        | 5         | 18         | :kindles(:family)
  sunday_waltz        | :photograph  | :radio        | 9         | 18         | :kindles(:family)
}

pub fn Combination.involves(self, thing: Thing) -> Bool { thing == @first or thing == @second }

// The row that raises each worry, in the order of Worry's cases. It's asked for too often to
// search.
const causes = Worry.all.map(worry => row_with(:raises(worry)))

fn row_with(outcome: Outcome) -> Combination {
  Combination.all.first_where(row => row.outcome == outcome)
    else panic("every worry has a cause and a cure")
}

// A fear is of the two things that raised it. A question makes nothing frightening.
pub fn makes_frightening(worry: Worry, thing: Thing) -> Bool {
  claim result == (fear_of(thing) == worry)

  worry.kind == :fear and causes[Int(worry)].involves(thing)
}

pub fn cure_for(worry: Worry) -> Combination {
  claim (result.first, result.second, result.from) == remedy_for(worry)

  row_with(:settles(worry))
}

// What has to have come about in an earlier year.
pub fn Combination.follows(self) -> Outcome? {
  if self == :june_comes { return :settles(:silence) }
  if @outcome is :settles(worry) { :raises(worry) } else { none }
}
