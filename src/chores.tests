import ./house { Area }
import ./placing { inventory_with }

fn porter(habit: Habit, low: Floor, high: Floor, shift: Shift = :evening) -> Porter {
  Porter { name: habit.surname, habit, area: Area { low, high }, shift }
}

test "a bag goes up a flight at a time, until it reaches its owner" {
  var inventory = inventory_with([(:carpetbag, :lobby, :dusty)])
  stays = [Stay { guest: :vole, floor: :second }]
  done = work_shift(edit inventory, [porter(:carry_bags, :cellar, :attic)], stays, 1, :evening)

  expect done.size == 2 and inventory.state(:carpetbag).place == :on(:second)
}

test "a bag that nobody attends is left just above the porter's area, or in the attic" {
  (top, ends_on) = each((Floor.first, Floor.second), (Floor.attic, Floor.attic))
  var inventory = inventory_with([(:tuba, :lobby, :bagged)])
  _ = work_shift(edit inventory, [porter(:carry_bags, :lobby, top)], [], 1, :evening)

  expect inventory.state(:tuba).place == :on(ends_on)
}

test "a circular chore ends when the actions run out" {
  var inventory = inventory_with([(:helmet, :lobby, :wet)])
  porters = [porter(:polish_wet, :lobby, :lobby), porter(:water_shiny, :lobby, :lobby)]
  done = work_shift(edit inventory, porters, [], 1, :evening)

  expect done.map(entry => entry.after.condition)
    == [Condition.shiny, :wet, :shiny, :wet, :shiny, :wet, :shiny, :wet]
  expect done.all(entry => entry.thing == :helmet)
}

test "a porter who had nothing to do is set off by one who comes later" {
  var inventory = Inventory.new()
  porters = [porter(:warm_wet, :second, :second), porter(:wash_dusty, :second, :second)]
  done = work_shift(edit inventory, porters, [], 1, :evening)

  expect done.map(entry => (entry.thing, entry.after.condition))
    == [(Thing.piano, Condition.wet), (:piano, :warm)]
}

test "a porter starts with what was disturbed last" {
  var inventory =
    inventory_with([(:wig, :lobby, :wet), (:helmet, :lobby, :wet), (:tuba, :lobby, :wet)])
  done = work_shift(edit inventory, [porter(:polish_wet, :lobby, :lobby)], [], 1, :evening)

  expect done.map(entry => entry.thing) == [Thing.tuba, :helmet, :wig, :fern]
}

test "a porter ignores other floors and other shifts" {
  var inventory = inventory_with([(:helmet, :lobby, :wet)])
  porters = [porter(:polish_wet, :first, :third), porter(:polish_wet, :lobby, :lobby, :dawn)]

  expect work_shift(edit inventory, porters, [], 1, :evening) == []
}

// A model of a habit, which reads the sentence that the player is shown.
fn model_reaction(porter: Porter, thing: Thing, state: State, stays: [Stay]) -> State? {
  :on(floor) = state.place else return none
  if Int(floor) < Int(porter.area.low) or Int(floor) > Int(porter.area.high) { return none }

  says = porter.habit.statement
  is_triggered = match state.condition {
    :dusty => says.contains("anything dusty")
    :wet => says.contains("whatever is wet")
    :shiny => says.contains("anything that shines")
    :warm => says.contains("anything warm")
    :ringing => says.contains("anything that rings")
    :bagged => says.contains("anything bagged")
  }

  is_loose_bag = (thing.is_bag or state.condition is :bagged)
    and not stays.any(stay => stay.floor == floor and stay.guest.belonging == thing)
  if not (is_triggered or (is_loose_bag and says.contains("unattended bag"))) { return none }

  condition: Condition = match says.cut(' ').0 {
    "carries" => {
      to = try Floor.all.get(Int(floor) + if says.ends_with("upstairs") { 1 } else { -1 })
      return State { ..state, place: :on(to) }
    }
    "polishes" | "unwraps" => :shiny
    "waters" | "washes" => :wet
    "strikes" => :ringing
    "warms" => :warm
    "puts" => :bagged
    "knocks" => :dusty
    else => panic("the model doesn't know this habit")
  }

  State { ..state, condition }
}

test "a night matches a plain model of the rules" (
  posts: List<(Habit, Floor, Floor, Shift)>,
  stays: List<Stay>,
  placed: List<(Thing, State)>,
) {
  porters = posts.map(((habit, one, other, shift)) => Porter {
    name: "",
    habit,
    area: Area.between(one, other),
    shift,
  })

  // The model keeps things in a pile, with the one that was disturbed last on top.
  var inventory = Inventory.new(), pile = Thing.all.map(thing => (thing, thing.first_state()))
  for (thing, state) in placed {
    _ = inventory.record(1, :arrival, thing, state)
    pile = [(thing, state)] + pile.filter(each => each.0 != thing)
  }

  var expected = List<Entry>()
  for shift in [Shift.evening, :midnight, :dawn] {
    var used = List.filled(porters.size, 0), was_busy = true
    while was_busy {
      was_busy = false
      for id, worker in porters {
        if worker.shift != shift or used[id] == 4 { continue }
        at = pile.find_where(each => model_reaction(worker, each.0, each.1, stays) is not none)
          else continue
        (thing, before) = pile.remove(at)
        after = model_reaction(worker, thing, before, stays) else panic("it was just found")
        pile.insert(0, (thing, after))
        expected.push(Entry { day: 1, cause: :chore(id, shift), thing, before, after })
        used[id] += 1
        was_busy = true
      }
    }
  }

  expect work_night(edit inventory, porters, stays, 1).chores == expected
}
