// Helps tests start with things where they want them.
import ./house { Floor }
import ./inventory { Inventory }
import ./things { Condition, State, Thing }

// The last thing in the list counts as the one that was disturbed last.
pub fn inventory_with(states: [(Thing, Floor, Condition)]) -> Inventory {
  var inventory = Inventory.new()
  for (thing, floor, condition) in states {
    _ = inventory.record(1, :arrival, thing, State { place: :on(floor), condition })
  }

  inventory
}
