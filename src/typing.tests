// Helps tests type lines, and do what they say without typing them.
import ./commands { Verb }
import ./desk
import ./hotel { Hotel }
import ./house { Area, Floor, Shift }
import ./things { Thing }

// A line that a player might type. A number picks one of the porters, callers or bookings.
pub type Line =
  | ring
  | assign(porter: u8, Floor, Floor, Shift)
  | accept(caller: u8, Floor)
  | move(booking: u8, Floor)
  | cancel(booking: u8)
  | carry(Thing, Floor)
  | splash(Thing)
  | lock(Thing)
  | undo
  | trace(Thing)
  | foretell(Thing)
  | ask(Verb)
  | noise(Text)
  | night

pub fn Line.text(self, hotel: Hotel) -> Text {
  match self {
    :ring => "ring"
    :assign(porter, low, high, shift) =>
      "assign {porter_name(hotel, porter)} {low.name}-{high.name} {shift.name}"
    :accept(caller, floor) =>
      "accept {hotel.waiting().get(caller % 4)?.name else "vole"} {floor.name}"
    :move(booking, floor) =>
      "move {hotel.stays.get(booking % 4)?.guest.name else "vole"} {floor.name}"
    :cancel(booking) => "cancel {hotel.stays.get(booking % 4)?.guest.name else "vole"}"
    :carry(thing, floor) => "carry {thing.name} {floor.name}"
    :splash(thing) => "splash {thing.name}"
    :lock(thing) => "lock {thing.name}"
    :undo => "undo"
    :trace(thing) => "trace {thing.name}"
    :foretell(thing) => "foretell {thing.name}"
    :ask(verb) => verb.name
    :noise(text) => text
    :night => "night"
  }
}

// Does what the line says without going through the desk.
pub fn Line.carry_out(self, edit hotel: Hotel) {
  match self {
    :ring | :ask(:ring) => _ = hotel.ring()
    :assign(porter, low, high, shift) =>
      _ = hotel.assign(porter_name(hotel, porter), Area.between(low, high), shift)
    :accept(caller, floor) => hotel.accept(hotel.waiting().get(caller % 4) else :vole, floor)
    :move(booking, floor) => hotel.move(hotel.stays.get(booking % 4)?.guest else :vole, floor)
    :cancel(booking) => _ = hotel.cancel(hotel.stays.get(booking % 4)?.guest else :vole)
    :carry(thing, floor) => _ = hotel.give_order(thing, :carry_to(floor))
    :splash(thing) => _ = hotel.give_order(thing, :splash)
    :lock(thing) => _ = hotel.give_order(thing, :lock)
    :undo | :ask(:undo) => _ = hotel.undo()
    :night | :ask(:night) => _ = hotel.pass_night()
    :ask(_) | :trace(_) | :foretell(_) => {}
    :noise(text) => _ = desk.answer(edit hotel, text)  // It may happen to spell a command.
  }
}

fn porter_name(hotel: Hotel, number: u8) -> Text {
  hotel.porters.get(number % (hotel.porters.size + 1))?.name else "nobody"
}
