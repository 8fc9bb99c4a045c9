// What happens to things in the morning, once the porters have stopped.
import ./guests { Guest, Stay }
import ./inventory { Inventory }
import ./things { State, Thing }

pub fn unlock_cabinets(edit inventory: Inventory, day: Int) {
  for thing in Thing.all {
    state = inventory.state(thing)
    if state.place is :locked(floor) {
      _ = inventory.record(day, :unlocking, thing, State { ..state, place: :on(floor) })
    }
  }
}

// A belonging leaves if it's on its owner's floor, or in the lobby, from where it can be posted.
// Anywhere else, it stays on as lost property.
pub fn see_off(edit inventory: Inventory, stays: [Stay], day: Int) {
  for guest in Guest.all {
    state = inventory.state(guest.belonging)
    if state.place is :on(floor) and (floor is :lobby or stays.has(Stay { guest, floor })) {
      _ = inventory.record(day, :departure, guest.belonging, State { ..state, place: :away })
    }
  }
}
