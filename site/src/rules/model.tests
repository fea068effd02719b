// A second child, written from README.md. Where the real one works everything out from memories,
// this one keeps lists and scores. It shares the tables of shelves, heights, meanings and
// combinations, but it must never call the code that it checks.
import ./combinations { Combination }
import ./forecast { Forecast }
import ./growth { Age, Stage, height_at }
import ./house { Furniture, Home }
import ./meaning { Interest, meaning_of }
import ./things { Thing }
import ./worries { Worry }

// The things that each riddle points to, and the age from which they help.
table riddle(worry: Worry) -> (Thing, Thing, Int) {
  :wolf        => (:tales, :paints, 5)
  :sea         => (:shell, :atlas, 5)
  :fire        => (:matches, :recipes, 5)
  :loss        => (:photograph, :seeds, 5)
  :sky         => (:telescope, :tales, 5)
  :babies      => (:seeds, :telescope, 9)
  :other_child => (:photograph, :letters, 8)
  :money       => (:toolbox, :recipes, 10)
  :silence     => (:letters, :recipes, 13)
  :regret      => (:paints, :shell, 13)
}

// What a worry keeps the child from, which is nothing if it's a question.
table frights(worry: Worry) -> List<Thing> {
  :wolf => [:tales, :clock]
  :sea  => [:shell, :radio]
  :fire => [:matches, :paints]
  :loss => [:photograph, :recipes]
  :sky  => [:telescope, :atlas]
  else  => []
}

// One thing that was picked up. `company` is what its story was free to bring in.
pub data Event {
  thing: Thing,
  step: Furniture?,
  is_discovery: Bool,
  combination: Combination?,
  company: List<Thing>,
}

pub data Model {
  age: Int = 0,
  stage: Stage = :toddler,
  found: Map<Thing, Int> = Map(),
  used_up: List<Thing> = [],
  points: [Int; 6] = [0; 6],
  made: List<Combination> = [],
  // The age at which each open worry began, and at which each other one lifted.
  began: Map<Worry, Int> = Map(),
  lifted: Map<Worry, Int> = Map(),
}

pub fn Model.worries(self) -> List<Worry> { Worry.all.filter(worry => @began.has(worry)) }

pub fn Model.fears(self, thing: Thing) -> Bool {
  @worries().any(worry => frights(worry).has(thing))
}

// Each way of getting to a thing, from the lowest up.
fn Model.ways_to(self, home: Home, thing: Thing) -> List<Furniture?> {
  shelf = home.shelf_of(thing)
  reach = height_at(@age) * 12 / 10
  var ways = List<Furniture?>()
  if shelf.height <= reach { ways.push(none) }
  for (furniture, from, lift) in [(Furniture.stool, 2, 30), (:ladder, 7, 60)] {
    if @age >= from and home.room_of(furniture) == shelf.room and shelf.height <= reach + lift {
      ways.push(furniture)
    }
  }

  ways
}

pub fn Model.has_at_hand(self, home: Home, thing: Thing) -> Bool {
  @found.has(thing) and not @ways_to(home, thing).is_empty()
}

fn Model.pick(self, home: Home) -> Thing? {
  var best: Thing? = none, best_appeal = -1, best_height = 0
  for thing in Thing.all {
    if @ways_to(home, thing).is_empty() or @used_up.has(thing) or @fears(thing) { continue }
    shelf = home.shelf_of(thing)
    var appeal = @points[Int(meaning_of(thing, @stage).interest)]
    if not @found.has(thing) { appeal += 2 }
    if shelf == :bed { appeal += 5 }
    if appeal > best_appeal or (appeal == best_appeal and shelf.height > best_height) {
      best = thing
      best_appeal = appeal
      best_height = shelf.height
    }
  }

  best
}

fn Model.can_lift(self, home: Home, in_hand: Thing, worry: Worry) -> Bool {
  (one, other, from) = riddle(worry)
  if in_hand != one and in_hand != other { return false }
  if not @has_at_hand(home, one) or not @has_at_hand(home, other) { return false }
  if @began.get(worry) == @age or @age < from { return false }
  is_question = frights(worry).is_empty()
  not (is_question and (@fears(one) or @fears(other)))
}

fn Model.can_make(self, home: Home, in_hand: Thing, row: Combination) -> Bool {
  if row.outcome is :settles(_) or @made.has(row) { return false }
  if row == :june_comes and (@lifted.get(:silence) else @age) == @age { return false }
  pair = [row.first, row.second]
  pair.has(in_hand)
    and row.from <= @age <= row.until
    and pair.all(thing => @has_at_hand(home, thing) and not @fears(thing))
}

fn Model.combination_for(self, home: Home, in_hand: Thing) -> Combination? {
  if @worries().first_where(worry => @can_lift(home, in_hand, worry)) is some(worry) {
    return Combination.all.first_where(row => row.outcome == :settles(worry))
  }

  Combination.all.first_where(row => @can_make(home, in_hand, row))
}

fn Model.pick_up(edit self, home: Home, thing: Thing) -> Event {
  is_discovery = not @found.has(thing)
  if is_discovery { @found[thing] = @age }
  @used_up.push(thing)
  @points[Int(meaning_of(thing, @stage).interest)] += 1

  company = Thing.all.filter(other => @has_at_hand(home, other) and not @fears(other))
  combination = @combination_for(home, thing)
  if combination is some(row) {
    @made.push(row)
    match row.outcome {
      :kindles(interest) => @points[Int(interest)] += 2
      :raises(worry) => @began[worry] = @age
      :settles(worry) => {
        _ = @began.swap_remove(worry)
        @lifted[worry] = @age
      }
    }
  }

  Event { thing, step: @ways_to(home, thing)[0], is_discovery, combination, company }
}

pub fn Model.live(edit self, home: Home) -> List<Event> {
  @age += 1
  if [4, 8, 13].has(@age) {
    @stage = Stage.all[Int(@stage) + 1]
    @used_up.clear()
  }

  var events = List<Event>()
  for _ in 0..(if 4 <= @age <= 12 { 2 } else { 1 }) {
    if @pick(home) is some(thing) { events.push(@pick_up(home, thing)) }
  }

  events
}

// What the notebook should say of an open worry, while this home is being arranged.
pub fn Model.forecast(self, home: Home, worry: Worry) -> Forecast? {
  var older = copy self
  _ = older.live(home)
  if not older.began.has(worry) { return :will_lift }
  (one, other, from) = riddle(worry)
  used_up = if older.stage == @stage { @used_up } else { [] }
  is_stalled = [one, other].all(thing => used_up.has(thing) or frights(worry).has(thing))
  if is_stalled {
    next_stage = [4, 8, 13].first_where(first => first > older.age) else return :too_late
    return :not_before(max(from, next_stage))
  }

  if older.age < from { return :not_before(from) }
  feared = [one, other].count(thing => @fears(thing))
  is_question = frights(worry).is_empty()
  if feared == 2 or (feared == 1 and is_question) { :another_first } else { none }
}
