// The player plans by these pages, so each is read back and compared with the hotel.
import random
import ./drawing
import ./house { Area, whole_house }
import ./porters { Habit, Porter }
import ./reading

fn read_area(words: Str) -> Area {
  if words == "all floors" { return whole_house }
  (low, high) = words.cut('-')
  Area { low: reading.floor_named(low), high: reading.floor_named(high else low) }
}

fn check_staff(hotel: Hotel) {
  var page = Page.new(), shift = Shift.evening, shown = List<Porter>()
  staff(edit page, hotel)
  for item in reading.items(page.lines) {
    (name, some(rest)) = item.cut(' ') else continue
    if rest == "SHIFT" {
      shift = Shift.from_name(name.lower_ascii()) else panic("no such shift: {item}")
    } else if Habit.all.first_where(each => rest.ends_with(each.statement)) is some(habit) {
      area = read_area(rest.trim_suffix(habit.statement).trim())
      shown.push(Porter { name, habit, area, shift })
    }
  }

  expect shown == hotel.porters.sorted_by(porter => Int(porter.shift))
}

fn check_map(hotel: Hotel) {
  var page = Page.new()
  look(edit page, hotel)
  shown = reading.map_in(page.lines)
  expect shown.figures == [
    hotel.day,
    hotel.week_profit,
    200,
    hotel.day.round_up(7) - hotel.day + 1,
    hotel.till,
    hotel.porters.size,
    hotel.orders_left,
  ]

  expect shown.stays == hotel.stays.sorted_by(stay => -Int(stay.floor))
  for thing in Thing.all {
    state = hotel.inventory.state(thing)
    expect shown.states_of(thing) == if state.place is :away { [] } else { [state] }
  }
}

// A caller has to be shown with the belonging that a booking brings, and the fees that a bill pays.
fn check_callers(hotel: Hotel) {
  var page = Page.new()
  guest_list(edit page, hotel)
  text = reading.items(page.lines).join(" ").replace(" (a bag)", "")
  for guest in hotel.waiting() {
    var booked = copy hotel
    booked.accept(guest, :first)
    state = booked.inventory.state(guest.belonging)
    how = if state == hotel.inventory.state(guest.belonging) { "back for the" } else { "with a" }
    offers = guest.needs.map(need => "{bills.fee(need)} for {need_text(guest, need)}").join(" ")
    expect text.contains(
      "{guest.title}, {guest.story}, {how} {state.condition.name} {guest.belonging.label} {offers}"
    )
  }
}

test "in any game, the callers, the staff list and the map are shown as they are" (seed: Int) {
  var hotel = Hotel.new(seed), rng = random.new(seed)
  for _ in 0..8 {
    check_callers(hotel)
    drawing.play_day(edit hotel, edit rng)
    check_staff(hotel)
    check_map(hotel)
    _ = hotel.pass_night()
  }
}
