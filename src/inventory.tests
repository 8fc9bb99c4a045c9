import ./things { Place }

test "a thing that's moved leaves one floor and reaches another" {
  var inventory = Inventory.new()
  _ = inventory.record(1, :arrival, :cat, State { place: :on(:lobby), condition: :wet })

  expect inventory.things_on(:first) == []
  expect inventory.things_on(:lobby) == [:bell, :fern, :cat]
  expect inventory.trace_of(:cat).map(entry => entry.before.place) == [Place.on(:first)]
  expect inventory.trace_of(:fern) == []
}

test "after any moves, each thing is on just the floor where it was last put" (
  moves: List<(Thing, State)>,
) {
  var inventory = Inventory.new()
  var places = Map.of(Thing.all, thing => (thing, thing.first_place))
  for (thing, state) in moves {
    _ = inventory.record(1, :arrival, thing, state)
    places[thing] = state.place
  }

  for thing, place in places {
    floors = Floor.all.filter(floor => inventory.things_on(floor).has(thing))
    expect floors == if place is :on(floor) | :locked(floor) { [floor] } else { [] }
  }
}

test "rewinding leaves things as they were, and as fresh" (
  kept: List<(Thing, State)>,
  dropped: List<(Thing, State)>,
) {
  var inventory = Inventory.new()
  for (thing, state) in kept { _ = inventory.record(1, :arrival, thing, state) }
  before = copy inventory
  for (thing, state) in dropped { _ = inventory.record(1, :order, thing, state) }
  inventory.rewrite(kept.size, [])

  expect inventory == before
}

test "a thing's later steps can be struck out from among the others', and put back" (
  earlier: List<(Thing, State)>,
  later: List<(Thing, State)>,
) {
  struck = later.first()?.0 else :cat
  var inventory = Inventory.new()
  for (thing, state) in earlier { _ = inventory.record(1, :arrival, thing, state) }
  var without = copy inventory
  for (thing, state) in later {
    _ = inventory.record(2, :order, thing, state)
    if thing != struck { _ = without.record(2, :order, thing, state) }
  }

  whole = copy inventory
  steps = whole.journal[earlier.size..]
  inventory.rewrite(earlier.size, steps.filter(step => step.thing != struck))
  expect inventory == without

  inventory.rewrite(earlier.size, steps)
  expect inventory == whole
}
