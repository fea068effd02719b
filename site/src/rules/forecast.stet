// What the parent is told about a worry, for the year that's being arranged.
import ./childhood { Childhood }
import ./combinations { cure_for }
import ./growth { Age, last_age }
import ./house { Home }
import ./memory { Memory }
import ./mind { is_afraid_of, is_settled, open_worries }
import ./worries { Worry }

pub type Forecast = will_lift | not_before(Int) | another_first

// `coming` is what the year would bring. It's asked first, since the year's first thing may lift
// a fear that stood in the way of its second.
pub fn forecast_for(past: [Memory], coming: [Memory], age: Age, worry: Worry) -> Forecast? {
  if is_settled(coming, worry) { return :will_lift }
  cure = cure_for(worry)
  if age < cure.from { return :not_before(cure.from) }

  (fears_first, fears_second) = (is_afraid_of(past, cure.first), is_afraid_of(past, cure.second))
  is_held_up = match worry.kind {
    :question => fears_first or fears_second
    :fear => fears_first and fears_second
  }

  if is_held_up { :another_first } else { none }
}

// The step that `raised_in` takes for each year that has gone by.
fn a_year_on(childhood: Childhood, home: Home) -> Childhood {
  require childhood.homes.size < last_age

  var older = copy childhood
  older.live_a_year(home)
  older
}

// An open worry is gone after the year if, and only if, the forecast was that it would lift.
pub proof fn a_promise_is_kept(childhood: Childhood, home: Home, worry: Worry) {
  require childhood.homes.size < last_age and open_worries(childhood.memories).has(worry)
  claim if childhood.next_year(home) returns coming and a_year_on(childhood, home) returns older {
    forecast = forecast_for(childhood.memories, coming, older.homes.size, worry)
    (forecast == Forecast.will_lift) == not open_worries(older.memories).has(worry)
  }
}
