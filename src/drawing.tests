// Helps tests draw games that are busy enough to be worth checking.
import random
import ./hotel { Hotel }
import ./house { Area, Floor, Shift }
import ./orders { Order }
import ./things { Thing }
import ./typing { Line }

pub fn draw<T: Copy>(edit rng: random.Rng, choices: [T]) -> T { choices[rng.below(choices.size)] }

// Generated lines are mostly refused, so this draws ones that often stand.
pub fn likely_line(edit rng: random.Rng, hotel: Hotel) -> Line {
  thing = draw(edit rng, Thing.all.filter(each => hotel.inventory.state(each).place is not :away))
  floor = draw(edit rng, Floor.all)
  room = draw(edit rng, [Floor.first, :second, :third])
  who = u8(rng.below(4))
  match rng.below(18) {
    0 => :ring
    1..=2 => :assign(who, floor, room, draw(edit rng, Shift.all))
    3..=5 => :accept(0, room)
    6..=7 => :move(who, room)
    8 => :carry(thing, floor)
    9 => :splash(thing)
    10 => :lock(thing)
    11 => draw(edit rng, [Line.foretell(thing), :ask(:foretell), :trace(thing)])
    12..=13 => :cancel(who)
    else => :undo
  }
}

// Plays a day at random, up to bedtime. At least one order is left over.
pub fn play_day(edit hotel: Hotel, edit rng: random.Rng) {
  for _ in 0..rng.below(4) { _ = hotel.ring() }
  for name in hotel.porters.map(porter => porter.name) {
    if rng.below(3) > 0 { continue }
    area = Area.between(draw(edit rng, Floor.all), draw(edit rng, Floor.all))
    _ = hotel.assign(name, area, draw(edit rng, Shift.all))
  }

  for guest in hotel.waiting() {
    floor = draw(edit rng, Floor.all.filter(each => hotel.has_room(each)))
    if rng.below(4) > 0 { hotel.accept(guest, floor) }
  }

  for _ in 0..rng.below(3) {
    present = Thing.all.filter(each => hotel.inventory.state(each).place is not :away)
    thing = draw(edit rng, present)
    choices = [Order.carry_to(draw(edit rng, Floor.all)), :splash, :lock]
    _ = hotel.give_order(thing, draw(edit rng, choices)) catch :already_done(_) { continue }
  }
}
