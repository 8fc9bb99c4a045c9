// The pages that the player can ask to see.
import ./house { Floor }
import ./inventory { Inventory }

// Lists what's on each floor, from the top of the house down.
pub fn floors(inventory: Inventory) -> List<Text> {
  Floor.all.reversed().map(floor => {
    things = inventory.things_on(floor)
      .map(thing => "{inventory.state(thing).condition.name} {thing.label}")
    "  {floor.name.pad_end(8)}{if things.is_empty() { "-" } else { things.join(", ") }}"
  })
}
