import ./house { Move }
import ./model { Model }
import ./samples { memory_of, moves_from, raised_by }
import ./vocabulary { named_in }

test "the calling comes from the two strongest interests, in either order" {
  (seeds, atlas) = (memory_of(8, :seeds), memory_of(8, :atlas))
  expect calling([seeds, seeds, atlas]).starts_with("count puffins")
  expect calling([seeds, atlas, atlas]).starts_with("count puffins")
}

test "each pair of interests has a calling of its own" {
  var callings = Set<Text>()
  for i, later in Interest.all {
    for earlier in Interest.all[..i] { callings.add(calling_for(earlier, later)) }
  }

  expect callings.size == 15 and calling_count == 15
}

test "a thing grows dearer by being combined, too" {
  past = [
    memory_of(4, :seeds),
    memory_of(5, :radio),
    memory_of(6, :fiddle, combination: :playing_along),
  ]
  expect dearest_in_reach(past, Home()) == Thing.radio
}

test "only the last year's house decides what can be taken" {
  var years = List.filled(18, List<Move>())
  years[16] = [:shelve(:toolbox, :dresser_top), :carry(:stool, :bedroom)]
  years[17] = [:carry(:ladder, :kitchen)]
  expect keepsake(raised_by(years)) == Thing.toolbox
}

test "the postscript has only the worries that are still open" {
  var past: List<Memory> = [memory_of(5, :clock, combination: :claws)]
  expect postscript(past) == "I still skip the fourth stair."
  past.push(memory_of(6, :paints, combination: :wolf_in_slippers))
  expect postscript(past).starts_with("Nothing is keeping me awake.")
}

test "no calling or postscript names a thing, since it might not have been found" {
  for one in Interest.all {
    for other in Interest.all { expect named_in(calling_for(one, other)).is_empty() }
  }

  has_met_june = each(false, true)
  for worry in Worry.all {
    expect named_in(what_lingers(worry, has_met_june)).is_empty()
  }
}

// Of two interests that are as strong as each other, the higher in the notebook wins.
pub fn calling_of_points(points: [Int]) -> Text {
  top_two = Interest.all.filter(interest => {
    own = points[Int(interest)]
    Interest.all.count(rival => (points[Int(rival)], -Int(rival)) > (own, -Int(interest))) < 2
  })

  calling_for(top_two[0], top_two[1])
}

test "a drawn childhood's note has all its worries, its two best interests and its dearest thing" (
  seed: u16,
) {
  childhood = raised_by(moves_from(seed))
  var model = Model {}, appearances = Map<Thing, Int>()
  for home in childhood.homes {
    for event in model.live(home) {
      pair = if event.combination is some(made) {
        [made.first, made.second]
      } else {
        [event.thing, event.thing]
      }

      for thing in Set.of(pair) { appearances.get_or_insert(thing, 0) += 1 }
    }
  }

  note = postscript(childhood.memories)
  expect Worry.all.filter(worry => lingers_in(note, worry)) == model.worries()

  expect calling(childhood.memories) == calling_of_points(model.points)

  home = childhood.homes[17]
  welcome =
    model.found.keys().filter(thing => model.has_at_hand(home, thing) and not model.fears(thing))
  most = welcome.map(thing => appearances[thing]).max()
  expect keepsake(childhood) == welcome.first_where(thing => appearances.get(thing) == most)
}

test "the note asks who the other child was just if that's still a worry, and June never came" {
  set_time_limit(120s)
  var orders = Set<Bool>()
  for seed in 0..1000 {
    childhood = raised_by(moves_from(seed))
    var model = Model {}
    for home in childhood.homes { _ = model.live(home) }

    is_open = model.worries().has(:other_child)
    visit = model.made.find(:june_comes)
    note = postscript(childhood.memories)
    expect note.contains("you'll tell me who") == (is_open and visit is none)
    expect note.contains("I've worked out who") == (is_open and visit is not none)
    if is_open and visit is some(at) { orders.add(model.made[..at].has(:same_fiddle)) }
  }

  // In some of these she came after the question began, and in some before.
  expect orders.size == 2
}

pub fn lingers_in(note: Str, worry: Worry) -> Bool {
  [false, true].any(has_met_june => note.contains(what_lingers(worry, has_met_june)))
}
