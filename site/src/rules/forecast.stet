// What the parent is told about a worry, for the year that's being arranged.
import ./childhood { Childhood, a_year_on, one_more_year, raised_in }
import ./combinations { cure_for, makes_frightening }
import ./curiosity { is_done_with }
import ./game { Game, a_year_later }
import ./growth { Age, last_age, next_stage_begins, stage_at }
import ./house { Home }
import ./memory { Memory }
import ./mind { is_afraid_of, is_settled, open_worries }
import ./rulebook {
  came_to, fear_of, is_a_fear, is_feared, is_stalled, is_used_up, is_worried, may_pick_up,
  remedy_for, stage_of,
}
import ./worries { Worry }

pub type Forecast = will_lift | too_late | not_before(Int) | another_first

// `coming` is what the year would bring. It's asked first, since the year's first thing may lift
// a fear that stood in the way of its second.
pub fn forecast_for(past: [Memory], coming: [Memory], age: Age, worry: Worry) -> Forecast? {
  spec remedy = remedy_for(worry)
  spec feared = Int(is_feared(past, remedy.0)) + Int(is_feared(past, remedy.1))
  spec next_stage = if age < 4 { 4 } else if age < 8 { 8 } else { 13 }
  claim result is some(:will_lift)
    or result
      == if is_stalled(past, age, worry) and age >= 13 {
        some(Forecast.too_late)
      } else if is_stalled(past, age, worry) {
        some(Forecast.not_before(max(remedy.2, next_stage)))
      } else if age < remedy.2 {
        some(Forecast.not_before(remedy.2))
      } else if feared == 2 or (feared == 1 and not is_a_fear(worry)) {
        some(Forecast.another_first)
      } else {
        none
      }

  if is_settled(coming, worry) { return :will_lift }
  cure = cure_for(worry)
  if has_stalled(past, age, worry) {
    fresh_start = next_stage_begins(stage_at(age)) else return :too_late
    return :not_before(max(cure.from, fresh_start))
  }

  if age < cure.from { return :not_before(cure.from) }

  (fears_first, fears_second) = (is_afraid_of(past, cure.first), is_afraid_of(past, cure.second))
  is_held_up = match worry.kind {
    :question => fears_first or fears_second
    :fear => fears_first and fears_second
  }

  if is_held_up { :another_first } else { none }
}

// Whether the child will pick up neither of the things that would lift a worry, for the rest of
// this stage. A thing that's feared for some other worry doesn't count, since that one may lift
// first.
fn has_stalled(past: [Memory], age: Age, worry: Worry) -> Bool {
  claim result == is_stalled(past, age, worry)

  cure = cure_for(worry)
  [cure.first, cure.second].all(
    thing => is_done_with(past, age, thing) or makes_frightening(worry, thing)
  )
}

// An open worry is gone after the year if, and only if, the forecast was that it would lift.
// `the_year_goes_as_foreseen` is the rule for the page, and says this of any game. This says it of
// any childhood and any house, even one that's more than three moves away.
pub proof fn a_promise_is_kept(childhood: Childhood, home: Home, worry: Worry) {
  require childhood.homes.size < last_age and open_worries(childhood.memories).has(worry)
  claim if childhood.next_year(home) returns coming and a_year_on(childhood, home) returns older {
    forecast = forecast_for(childhood.memories, coming, older.homes.size, worry)
    (forecast == Forecast.will_lift) == not open_worries(older.memories).has(worry)
  }
}

// These are the calls that the page makes, before and after the parent lets a year go by. The past
// stays as it was, the new scene has just what sparkled, and the notebook's promises are kept.
pub proof fn the_year_goes_as_foreseen(game: Game, worry: Worry) {
  require not game.is_over()
  claim if raised_in(game.years) returns before
      and before.next_year(game.home) returns coming
      and a_year_later(game) returns later
      and raised_in(later.years) returns after {
    forecast = forecast_for(before.memories, coming, game.age(), worry)

    after.memories == before.memories + coming
      and after.memories_at(game.age()) == coming
      and if open_worries(before.memories).has(worry) {
        (forecast == Forecast.will_lift) == not open_worries(after.memories).has(worry)
      }
  }

  one_more_year(game.years, game.home)
}

spec fn grows_into(before: Childhood, after: Childhood) -> Bool {
  before.memories.size <= after.memories.size
    and after.memories[..before.memories.size] == before.memories
    and every memory in after.memories[before.memories.size..] { memory.age > before.homes.size }
}

fn years_on(childhood: Childhood, homes: [Home]) -> Childhood {
  require childhood.homes.size + homes.size <= last_age
  claim result.homes == childhood.homes + homes and grows_into(childhood, result)

  var older = copy childhood
  for home in homes { older.live_a_year(home) }
  older
}

// A parent loses nothing by believing the notebook. However the house is arranged from now on, a
// worry never lifts after "Too late to lift.", and not until 13 after "Not before 13."
pub proof fn waiting_costs_nothing(
  childhood: Childhood,
  coming: [Memory],
  homes: [Home],
  worry: Worry,
) {
  require childhood.homes.size < last_age and is_worried(childhood.memories, worry)
  require childhood.homes.size + homes.size <= last_age
  claim if years_on(childhood, homes) returns older {
    match forecast_for(childhood.memories, coming, childhood.homes.size + 1, worry) {
      some(:too_late) => is_worried(older.memories, worry)
      some(:not_before(age)) => is_worried(older.memories, worry) or older.homes.size >= age
      else => true
    }
  }

  no_worry_lifts_early(childhood, years_on(childhood, homes), worry)
}

// A worry waits for its own age and, if it has stalled, for another stage.
proof fn no_worry_lifts_early(before: Childhood, after: Childhood, worry: Worry) {
  require before.homes.size < last_age and grows_into(before, after)

  spec age = before.homes.size + 1
  claim if is_worried(before.memories, worry) and not is_worried(after.memories, worry) {
    any memory in after.memories {
      memory.age >= max(age, remedy_for(worry).2)
        and not (is_stalled(before.memories, age, worry) and stage_of(memory.age) == stage_of(age))
    }
  }

  if not is_worried(before.memories, worry) { return }
  at = after.memories.find_where(memory => came_to(memory, :settles(worry))) else return

  (past, memory) = (after.memories[..at], after.memories[at])

  // The thing that lifted it was one that the child was willing to pick up.
  prove may_pick_up(past, after.homes[memory.age - 1], memory.age, memory.thing)
  prove not is_used_up(past, memory.age, memory.thing) and fear_of(memory.thing) != worry
}

// A riddle with no line under it invites the parent to spend moves. So it always points to a thing
// that the child would pick up this year, if it were within reach.
pub proof fn a_bare_riddle_points_to_something_wanted(
  past: [Memory],
  coming: [Memory],
  age: Age,
  worry: Worry,
) {
  require is_worried(past, worry) and forecast_for(past, coming, age, worry) is none

  spec remedy = remedy_for(worry)
  claim any thing in [remedy.0, remedy.1] {
    not is_feared(past, thing) and not is_used_up(past, age, thing)
  }
}
