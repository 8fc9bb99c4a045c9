// Rules that compare two ways of playing. Each is proved for every hotel, and none is ever run.
import ./guests { Guest }
import ./hotel { Hotel }
import ./house { Area, Floor, Shift }
import ./inventory { Entry, size_at_last_step, state_after }
import ./orders { Order }
import ./rulebook
import ./things { Thing }

pub type Plan =
  | assign(name: Text, area: Area?, shift: Shift?)
  | accept(Guest, Floor)
  | move(Guest, Floor)
  | cancel(Guest)
  | order(Thing, Order)

// The hotel includes what's left to take back, so this covers repeated undoing too.
pub fn undo_reverses(hotel: Hotel, plan: Plan) -> Bool {
  claim succeeds and result

  var played = copy hotel
  {
    match plan {
      :assign(name, area, shift) => _ = played.assign(name, area, shift)
      :accept(guest, floor) => played.accept(guest, floor)
      :move(guest, floor) => played.move(guest, floor)
      :cancel(guest) => _ = played.cancel(guest)
      :order(thing, order) => _ = played.give_order(thing, order)
    }
  } catch _ {
    return played == hotel
  }

  _ = played.undo()
  proof inventory.journal_decides_all(played.inventory, hotel.inventory)
  played == hotel
}

// Ringing and then undoing comes to the same as undoing and then ringing.
pub fn undo_passes_over_a_ring(hotel: Hotel) -> Bool {
  claim result

  var rung_first = copy hotel, undone_first = copy hotel
  _ = rung_first.ring()
  _ = rung_first.undo() catch _ {}
  _ = undone_first.undo() catch _ {}
  _ = undone_first.ring()
  rung_first == undone_first
}

pub fn cancelled_guest_is_not_served(hotel: Hotel, guest: Guest) -> Bool {
  claim result

  var played = copy hotel
  _ = played.cancel(guest) catch _ { return not hotel.stays.any(stay => stay.guest == guest) }
  outcome = played.pass_night()
  outcome.bills.all(bill => bill.stay.guest != guest) and outcome.bills.size == hotel.stays.size - 1
}

// Any two other things keep their states and traces, and draw the porters in the same order.
pub fn cancelling_spares(hotel: Hotel, guest: Guest, one: Thing, other: Thing) -> Bool {
  require one != guest.belonging and other != guest.belonging
  claim result

  var played = copy hotel
  _ = played.cancel(guest) catch _ {}
  before = hotel.inventory
  after = played.inventory
  proof striking_spares(before.journal, guest.belonging, hotel.day, one, other)
  after.state(one) == before.state(one)
    and after.trace_of(one) == before.trace_of(one)
    and (after.freshness(one) < after.freshness(other))
      == (before.freshness(one) < before.freshness(other))
}

proof fn striking_spares(journal: [Entry], struck: Thing, day: Int, one: Thing, other: Thing) {
  require one != struck and other != struck

  spec left =
    journal.filter(entry => not (entry.thing == struck and rulebook.is_pencilled(entry, day)))

  claim state_after(left, one) == state_after(journal, one)
  claim left.filter(entry => entry.thing == one) == journal.filter(entry => entry.thing == one)
  claim (size_at_last_step(left, one) < size_at_last_step(left, other))
    == (size_at_last_step(journal, one) < size_at_last_step(journal, other))

  if journal.size > 0 {
    striking_spares(journal[..journal.size - 1], struck, day, one, other)
  }
}

pub fn foretelling_comes_true(take hotel: Hotel) -> Bool {
  claim result

  foretold = hotel.foretell()
  hotel.pass_night() == foretold
}
