// Rules that compare two ways of playing. Each is proved for every hotel, and none is ever run.
import ./guests { Guest }
import ./hotel { Hotel }
import ./house { Area, Floor, Shift }
import ./inventory
import ./orders { Order }
import ./things { Thing }

pub type Plan =
  | assign(name: Text, area: Area?, shift: Shift?)
  | accept(Guest, Floor)
  | move(Guest, Floor)
  | cancel(Guest)
  | order(Thing, Order)

// The hotel includes what's left to take back, so this covers repeated undoing too.
pub fn undo_reverses(hotel: Hotel, plan: Plan) -> Bool {
  claim succeeds and result

  var played = copy hotel
  {
    match plan {
      :assign(name, area, shift) => _ = played.assign(name, area, shift)
      :accept(guest, floor) => played.accept(guest, floor)
      :move(guest, floor) => played.move(guest, floor)
      :cancel(guest) => played.cancel(guest)
      :order(thing, order) => _ = played.give_order(thing, order)
    }
  } catch _ {
    return played == hotel
  }

  _ = played.undo()
  proof inventory.journal_decides_all(played.inventory, hotel.inventory)
  played == hotel
}

// Ringing and then undoing comes to the same as undoing and then ringing.
pub fn undo_passes_over_a_ring(hotel: Hotel) -> Bool {
  claim result

  var rung_first = copy hotel, undone_first = copy hotel
  _ = rung_first.ring()
  _ = rung_first.undo() catch _ {}
  _ = undone_first.undo() catch _ {}
  _ = undone_first.ring()
  rung_first == undone_first
}

pub fn foretelling_comes_true(take hotel: Hotel) -> Bool {
  claim result

  foretold = hotel.foretell()
  hotel.pass_night() == foretold
}
