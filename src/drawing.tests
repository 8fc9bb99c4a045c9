// Helps tests draw games that are busy enough to be worth checking.
import random
import ./commands { Verb }
import ./hotel { Hotel }
import ./house { Floor, Shift }
import ./things { Thing }
import ./typing { Line }

pub fn draw<T: Copy>(edit rng: random.Rng, choices: [T]) -> T { choices[rng.below(choices.size)] }

// Plays a day at random, up to bedtime.
pub fn play_day(edit hotel: Hotel, edit rng: random.Rng) {
  for _ in 0..20 + rng.below(80) {
    likely_line(edit rng, hotel).carry_out(edit hotel) catch _ {}  // Some lines are refused.
  }
}

// Generated lines are mostly refused, so this draws ones that often stand. It never ends the day.
pub fn likely_line(edit rng: random.Rng, hotel: Hotel) -> Line {
  thing = likely_thing(edit rng, hotel)
  floor = draw(edit rng, Floor.all)
  room = draw(edit rng, [Floor.first, :second, :third])
  booking = u8(rng.below(max(hotel.stays.size, 1)))
  match rng.below(36) {
    0 => :ring
    1..=6 => {
      porter = u8(rng.below(max(hotel.porters.size, 1)))
      :assign(porter, floor, draw(edit rng, Floor.all), draw(edit rng, Shift.all))
    }
    7..=16 => :accept(u8(rng.below(max(hotel.waiting().size, 1))), room)
    17..=18 => :move(booking, room)
    19..=21 => :cancel(booking)
    22..=24 => :carry(thing, draw(edit rng, [floor, :lobby]))  // Lost property is sent from there.
    25 => :splash(thing)
    26..=27 => :lock(thing)
    28 => draw(edit rng, [Line.foretell(thing), :trace(thing), :ask(:foretell)])
    29 => :ask(draw(edit rng, Verb.all.filter(verb => verb is not :night | :undo)))
    else => :undo
  }
}

// Favors lost property, which can be sent on, and the first guest's belonging, so that a
// cancellation may have several orders to return.
fn likely_thing(edit rng: random.Rng, hotel: Hotel) -> Thing {
  present = Thing.all.filter(each => hotel.inventory.state(each).place is not :away)
  lost = present.filter(
    each => each.first_place is :away and hotel.stays.all(stay => stay.guest.belonging != each)
  )
  match rng.below(4) {
    0..=1 if hotel.stays.first() is some(stay) => stay.guest.belonging
    2 if not lost.is_empty() => draw(edit rng, lost)
    else => draw(edit rng, present)
  }
}

// Every test of drawn games leans on this one mix, so a change to it mustn't make them idle.
test "the days that are drawn include the awkward ones" {
  var seen = Set<Text>()
  for seed in 0..20 {
    var hotel = Hotel.new(seed), rng = random.new(seed)
    for _ in 0..12 {
      play_day(edit hotel, edit rng)
      for stay in hotel.stays {
        var cancelled = copy hotel
        seen.add("orders returned: {cancelled.cancel(stay.guest)}")
      }

      at_bedtime = copy hotel.inventory
      outcome = hotel.pass_night()
      sent = outcome.sent_on.map(entry => at_bedtime.state(entry.thing).place)
      if sent.size > 1 { seen.add("two things sent on") }
      if sent.has(:locked(:lobby)) { seen.add("a locked thing sent on") }
      if outcome.bills.size == 4 { seen.add("every caller booked") }
      if outcome.summoned is not none { seen.add("a struck bell") }
    }
  }

  for count in 0..=3 { expect seen.has("orders returned: {count}") }
  for kind in [
    "two things sent on",
    "a locked thing sent on",
    "every caller booked",
    "a struck bell",
  ] {
    expect seen.has(kind)
  }
}
