import ../captions { forecast_line }
import ./house { Move }
import ./samples { memory_of, raised_by }
import ./vocabulary { named_in }

test "each worry has its own age" {
  (worry, age) = each([
    (Worry.wolf, 5), (:sea, 5), (:fire, 5), (:loss, 5), (:sky, 5),
    (:babies, 9), (:other_child, 8), (:money, 10), (:silence, 13), (:regret, 13),
  ])
  expect forecast_for([], [], age - 1, worry) == Forecast.not_before(age)
  expect forecast_for([], [], age, worry) is none
}

test "either feared thing holds up a question" {
  // One fear is of the photograph and the recipe tin, and the other of the seashell and the radio.
  loss = memory_of(6, :photograph, combination: :where_she_went)
  sea = memory_of(6, :shell, combination: :gale_warning)
  expect forecast_for([loss], [], 10, :other_child) == Forecast.another_first
  expect forecast_for([loss], [], 10, :money) == Forecast.another_first
  expect forecast_for([sea], [], 10, :money) is none
}

test "it takes both feared things to hold up a fear" {
  wolf = memory_of(5, :clock, combination: :claws)
  fire = memory_of(5, :matches, combination: :scorch_mark)
  loss = memory_of(5, :photograph, combination: :where_she_went)
  expect forecast_for([wolf], [], 6, :wolf) is none
  expect forecast_for([fire], [], 6, :fire) is none
  expect forecast_for([wolf, fire], [], 6, :wolf) == Forecast.another_first
  expect forecast_for([fire, loss], [], 6, :fire) == Forecast.another_first
}

test "a fear counts as the year begins, and gives way to the age and to a promise" {
  past = [memory_of(6, :photograph, combination: :where_she_went)]
  spring = memory_of(10, :seeds, combination: :next_spring)
  cards = memory_of(10, :toolbox, combination: :backs_of_the_cards)
  expect forecast_for(past, [], 9, :money) == Forecast.not_before(10)
  expect forecast_for(past, [spring], 10, :money) == Forecast.another_first
  expect forecast_for(past, [spring, cards], 10, :money) == Forecast.will_lift
}

test "a stalled worry waits for the later of its own age and the next stage, if there is one" {
  (age, forecast) = each([
    (7, Forecast.not_before(10)), (8, :not_before(13)), (12, :not_before(13)), (13, :too_late),
    (18, :too_late),
  ])
  past = [memory_of(age, :toolbox), memory_of(age, :recipes)]
  expect forecast_for(past, [], age, :money) == forecast
}

test "what was picked up in the stage before doesn't stall a worry" {
  past = [memory_of(12, :toolbox), memory_of(12, :recipes)]
  expect forecast_for(past, [], 13, :money) is none
}

test "a feared thing stalls only the worry that makes it frightening" {
  // The photograph and the recipe tin are feared, and the seeds and the toolbox are used up.
  past = [
    memory_of(6, :photograph, combination: :where_she_went),
    memory_of(13, :seeds),
    memory_of(14, :toolbox),
  ]
  expect forecast_for(past, [], 15, :loss) == Forecast.too_late
  expect forecast_for(past, [], 15, :money) == Forecast.another_first
}

test "a parent who is told to wait couldn't have done better" (years: [[Move; 3]; 18]) {
  whole = raised_by(years.map(moves => moves.map(move => move)))
  for age in 1..=last_age {
    past = whole.memories.filter(memory => memory.age < age)
    later = whole.memories[past.size..]
    for worry in open_worries(past) {
      at = later.find_where(memory => is_settled([memory], worry)) else continue

      // This is what the parent reads before finding the moves that lift it.
      match forecast_for(past, [], age, worry) {
        some(:too_late) => panic("a worry lifted after it was too late")
        some(:not_before(earliest)) => expect later[at].age >= earliest
        some(:another_first) => expect Worry.all.any(other => is_settled(later[..at], other))
        else => {}
      }
    }
  }
}

test "no line names a thing" {
  forecast = each([Forecast.will_lift, :too_late, :not_before(10), :another_first])
  expect named_in(forecast_line(forecast)).is_empty()
}
