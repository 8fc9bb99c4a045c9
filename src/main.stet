// Ring for Another Porter: a hotel game that reads and prints whole lines.
import ./inventory { Inventory }
import ./screens

fn main() -> u8 {
  for line in screens.floors(Inventory.new()) { Console.print(line) }
  0
}
