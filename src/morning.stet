// What happens to things in the morning, once the porters have stopped.
import ./guests { Guest, Stay }
import ./house { Floor }
import ./inventory { Entry, Inventory, adds_no_chores }
import ./rulebook
import ./things { Condition, State, Thing }

pub fn unlock_cabinets(edit inventory: Inventory, day: Int) {
  claim adds_no_chores(old inventory.journal, inventory.journal)
  claim rulebook.adds_morning_steps(old inventory.journal, inventory.journal, day)
  claim every thing: Thing {
    inventory.state(thing) == rulebook.after_unlocking((old inventory).state(thing))
  }

  for at, thing in Thing.all {
    invariant every other: Thing {
      before = (old inventory).state(other)
      inventory.state(other)
        == if Int(other) < at { rulebook.after_unlocking(before) } else { before }
    }

    state = inventory.state(thing)
    if state.place is :locked(floor) {
      _ = inventory.record(day, :unlocking, thing, State { ..state, place: :on(floor) })
    }
  }
}

// A belonging leaves if it's on its owner's floor, or in the lobby, from where it can be posted.
// Anywhere else, it stays on as lost property. Returns those who had no room, and are sent theirs.
pub fn see_off(edit inventory: Inventory, stays: [Stay], day: Int) -> List<Guest> {
  claim adds_no_chores(old inventory.journal, inventory.journal)
  claim rulebook.adds_morning_steps(old inventory.journal, inventory.journal, day)
  claim every thing: Thing {
    inventory.state(thing) == rulebook.after_departures(thing, (old inventory).state(thing), stays)
  }

  claim every guest: Guest {
    result.count(each => each == guest)
      == Int(rulebook.is_sent_on(guest, (old inventory).state(guest.belonging), stays))
  }

  var sent_on_to = List<Guest>()
  for at, guest in Guest.all {
    invariant every thing: Thing {
      before = (old inventory).state(thing)
      is_done = any owner: Guest { Int(owner) < at and owner.belonging == thing }
      inventory.state(thing)
        == if is_done { rulebook.after_departures(thing, before, stays) } else { before }
    }

    invariant every owner: Guest {
      sent_on_to.count(each => each == owner) == Int(
        Int(owner) < at
          and rulebook.is_sent_on(owner, (old inventory).state(owner.belonging), stays)
      )
    }

    state = inventory.state(guest.belonging)
    if state.place is :on(floor) and (floor is :lobby or stays.has(Stay { guest, floor })) {
      _ = inventory.record(day, :departure, guest.belonging, State { ..state, place: :away })
      if not stays.any(stay => stay.guest == guest) { sent_on_to.push(guest) }
    }
  }

  sent_on_to
}

// The roof leaks and the boiler is lit. Elsewhere, things cool down or fall silent.
table weathered(floor: Floor, condition: Condition) -> Condition {
  :attic  | _                 => :wet
  :cellar | _                 => :warm
  _       | :warm or :ringing => :dusty
  _       | _                 => condition
}

// Returns the entries that this adds to the journal.
pub fn apply_weather(edit inventory: Inventory, day: Int) -> List<Entry> {
  claim adds_no_chores(old inventory.journal, inventory.journal)
  claim rulebook.adds_morning_steps(old inventory.journal, inventory.journal, day)
  claim every thing: Thing {
    inventory.state(thing) == rulebook.after_weather((old inventory).state(thing))
  }

  var changes = List<Entry>()
  for at, thing in Thing.all {
    invariant every other: Thing {
      before = (old inventory).state(other)
      inventory.state(other)
        == if Int(other) < at { rulebook.after_weather(before) } else { before }
    }

    state = inventory.state(thing)
    floor = state.place.floor() else continue
    after = State { ..state, condition: weathered(floor, state.condition) }
    if after != state { changes.push(inventory.record(day, :weather, thing, after)) }
  }

  changes
}
