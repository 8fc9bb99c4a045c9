import ./house { Area }

fn porter(habit: Habit, low: Floor, high: Floor, shift: Shift = :evening) -> Porter {
  Porter { name: habit.surname, habit, area: Area { low, high }, shift }
}

fn with_in_lobby(things: [(Thing, Condition)]) -> Inventory {
  var inventory = Inventory.new()
  for (thing, condition) in things {
    _ = inventory.record(1, :arrival, thing, State { place: :on(:lobby), condition })
  }

  inventory
}

test "a bag goes up a flight at a time, until it reaches its owner" {
  var inventory = with_in_lobby([(:carpetbag, :dusty)])
  stays = [Stay { guest: :vole, floor: :second }]
  done = work_shift(edit inventory, [porter(:carry_bags, :cellar, :attic)], stays, 1, :evening)

  expect done.size == 2 and inventory.state(:carpetbag).place == :on(:second)
}

test "a bag that nobody attends is left just above the porter's area, or in the attic" {
  (top, ends_on) = each((Floor.first, Floor.second), (Floor.attic, Floor.attic))
  var inventory = with_in_lobby([(:tuba, :bagged)])
  _ = work_shift(edit inventory, [porter(:carry_bags, :lobby, top)], [], 1, :evening)

  expect inventory.state(:tuba).place == :on(ends_on)
}

test "a circular chore ends when the actions run out" {
  var inventory = with_in_lobby([(:helmet, :wet)])
  porters = [porter(:polish_wet, :lobby, :lobby), porter(:water_shiny, :lobby, :lobby)]
  done = work_shift(edit inventory, porters, [], 1, :evening)

  expect done.map(entry => entry.after.condition)
    == [Condition.shiny, :wet, :shiny, :wet, :shiny, :wet, :shiny, :wet]
  expect done.all(entry => entry.thing == :helmet)
}

test "a porter who had nothing to do is set off by one who comes later" {
  var inventory = Inventory.new()
  porters = [porter(:warm_wet, :second, :second), porter(:wash_dusty, :second, :second)]
  done = work_shift(edit inventory, porters, [], 1, :evening)

  expect done.map(entry => (entry.thing, entry.after.condition))
    == [(Thing.piano, Condition.wet), (:piano, :warm)]
}

test "a porter starts with what was disturbed last" {
  var inventory = with_in_lobby([(:wig, :wet), (:helmet, :wet), (:tuba, :wet)])
  done = work_shift(edit inventory, [porter(:polish_wet, :lobby, :lobby)], [], 1, :evening)

  expect done.map(entry => entry.thing) == [Thing.tuba, :helmet, :wig, :fern]
}

test "a porter ignores other floors and other shifts" {
  var inventory = with_in_lobby([(:helmet, :wet)])
  porters = [porter(:polish_wet, :first, :third), porter(:polish_wet, :lobby, :lobby, :dawn)]

  expect work_shift(edit inventory, porters, [], 1, :evening) == []
}
