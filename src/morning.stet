// What happens to things in the morning, once the porters have stopped.
import ./guests { Stay }
import ./house { Floor }
import ./inventory { Entry, Inventory, adds_no_chores }
import ./rulebook
import ./things { Condition, State, Thing }

pub fn unlock_cabinets(edit inventory: Inventory, day: Int) {
  claim adds_no_chores(old inventory.journal, inventory.journal)
  claim rulebook.adds_morning_steps(old inventory.journal, inventory.journal, day)
  claim every thing: Thing {
    inventory.state(thing) == rulebook.after_unlocking((old inventory).state(thing))
  }

  for at, thing in Thing.all {
    invariant every other: Thing {
      before = (old inventory).state(other)
      inventory.state(other)
        == if Int(other) < at { rulebook.after_unlocking(before) } else { before }
    }

    state = inventory.state(thing)
    if state.place is :locked(floor) {
      _ = inventory.record(day, :unlocking, thing, State { ..state, place: :on(floor) })
    }
  }
}

// A belonging leaves if it's on its owner's floor, or in the lobby, from where it can be posted.
// Anywhere else, it stays on as lost property. Returns the journal's entries for those that are
// sent on to an owner who had no room, in the order that the map lists things.
pub fn see_off(edit inventory: Inventory, stays: [Stay], day: Int) -> List<Entry> {
  claim adds_no_chores(old inventory.journal, inventory.journal)
  claim rulebook.adds_morning_steps(old inventory.journal, inventory.journal, day)
  claim every thing: Thing {
    inventory.state(thing) == rulebook.after_departures(thing, (old inventory).state(thing), stays)
  }

  claim every thing: Thing {
    result.count(entry => entry.thing == thing)
      == Int(rulebook.is_sent_on(thing, (old inventory).state(thing), stays))
  }

  var sent_on = List<Entry>()
  for at, thing in Thing.all {
    invariant every other: Thing {
      before = (old inventory).state(other)
      inventory.state(other)
        == if Int(other) < at { rulebook.after_departures(other, before, stays) } else { before }
    }

    invariant every other: Thing {
      sent_on.count(entry => entry.thing == other)
        == Int(Int(other) < at and rulebook.is_sent_on(other, (old inventory).state(other), stays))
    }

    state = inventory.state(thing)
    :on(floor) = state.place else continue
    guest = guests.owner_of(thing) else continue
    if floor is :lobby or stays.has(Stay { guest, floor }) {
      entry = inventory.record(day, :departure, thing, State { ..state, place: :away })
      if not stays.any(stay => stay.guest == guest) { sent_on.push(entry) }
    }
  }

  sent_on
}

// The roof leaks and the boiler is lit. Elsewhere, things cool down or fall silent.
table weathered(floor: Floor, condition: Condition) -> Condition {
  :attic  | _                 => :wet
  :cellar | _                 => :warm
  _       | :warm or :ringing => :dusty
  _       | _                 => condition
}

// Returns the entries that this adds to the journal.
pub fn apply_weather(edit inventory: Inventory, day: Int) -> List<Entry> {
  claim adds_no_chores(old inventory.journal, inventory.journal)
  claim rulebook.adds_morning_steps(old inventory.journal, inventory.journal, day)
  claim every thing: Thing {
    inventory.state(thing) == rulebook.after_weather((old inventory).state(thing))
  }

  var changes = List<Entry>()
  for at, thing in Thing.all {
    invariant every other: Thing {
      before = (old inventory).state(other)
      inventory.state(other)
        == if Int(other) < at { rulebook.after_weather(before) } else { before }
    }

    state = inventory.state(thing)
    floor = state.place.floor() else continue
    after = State { ..state, condition: weathered(floor, state.condition) }
    if after != state { changes.push(inventory.record(day, :weather, thing, after)) }
  }

  changes
}
