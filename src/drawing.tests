// Helps tests draw games that are busy enough to be worth checking.
import random
import ./hotel { Hotel }
import ./house { Area, Floor, Shift }
import ./orders { Order }
import ./things { Thing }

pub fn draw<T: Copy>(edit rng: random.Rng, choices: [T]) -> T { choices[rng.below(choices.size)] }

// Plays a day at random, up to bedtime. At least one order is left over.
pub fn play_day(edit hotel: Hotel, edit rng: random.Rng) {
  for _ in 0..rng.below(4) { _ = hotel.ring() }
  for name in hotel.porters.map(porter => porter.name) {
    if rng.below(3) > 0 { continue }
    area = Area.between(draw(edit rng, Floor.all), draw(edit rng, Floor.all))
    _ = hotel.assign(name, area, draw(edit rng, Shift.all))
  }

  for guest in hotel.waiting() {
    floor = draw(edit rng, Floor.all.filter(each => hotel.has_room(each)))
    if rng.below(4) > 0 { hotel.accept(guest, floor) }
  }

  for _ in 0..rng.below(3) {
    present = Thing.all.filter(each => hotel.inventory.state(each).place is not :away)
    thing = draw(edit rng, present)
    choices = [Order.carry_to(draw(edit rng, Floor.all)), :splash, :lock]
    _ = hotel.give_order(thing, draw(edit rng, choices)) catch :already_done(_) { continue }
  }
}
