import ./prose { parse }
import ./samples { memory_of }
import ./sequels { sequel_of }
import ./vocabulary { marked_in, named_in }
import ./worries { hint_for }

test "a combination needs both things, and the right age" {
  expect combine([], 6, :fiddle, [:fiddle, :radio]) == Combination.playing_along
  expect combine([], 5, :fiddle, [:fiddle, :radio]) is none
  expect combine([], 6, :fiddle, [:fiddle]) is none
  expect combine([], 6, :seeds, [:fiddle, :radio, :seeds]) is none
  expect combine([], 8, :clock, [:clock, :tales]) == Combination.claws
  expect combine([], 9, :clock, [:clock, :tales]) is none
}

test "a combination happens once, and counts twice toward its interest" {
  past = [memory_of(6, :fiddle, combination: :playing_along)]
  expect combine(past, 7, :radio, [:fiddle, :radio]) is none
  expect strength(past, :music) == 3 and strength(past, :making) == 0
}

test "a fear keeps the child from both its things, until a later year settles it" {
  var past: List<Memory> = [memory_of(5, :clock, combination: :claws)]
  expect open_worries(past) == [:wolf]
  expect Thing.all.filter(thing => is_afraid_of(past, thing)) == [:clock, :tales]
  expect combine(past, 6, :toolbox, [:clock, :toolbox]) is none
  expect combine(past, 5, :paints, [:tales, :paints]) is none
  expect combine(past, 6, :paints, [:tales, :paints]) == Combination.wolf_in_slippers

  past.push(memory_of(6, :paints, combination: :wolf_in_slippers))
  expect open_worries(past).is_empty() and not is_afraid_of(past, :clock)
}

test "a question keeps the child from nothing" {
  past = [memory_of(5, :fiddle, combination: :same_fiddle)]
  expect open_worries(past) == [:other_child] and not is_afraid_of(past, :fiddle)
}

test "a sequel names just the two things that it combines" {
  combination = each(Combination.all)
  pair = Thing.all.filter(thing => combination.involves(thing))
  expect marked_in(parse(sequel_of(combination))) == pair
  expect named_in(sequel_of(combination)) == pair
}

test "every worry has one cause and one cure, and its words give nothing away" {
  worry = each(Worry.all)
  expect Combination.all.count(combination => combination.outcome == :raises(worry)) == 1
  expect Combination.all.count(combination => combination.outcome == :settles(worry)) == 1
  expect named_in("{worry.label} {hint_for(worry)}").is_empty()
}
