// The player plans by these pages, so each is read back and compared with the hotel.
import random
import ./drawing
import ./guests { Stay }
import ./house { Area, whole_house }
import ./porters { Habit, Porter }
import ./things { Condition, State }

// Joins each wrapped item's rows, which are indented further than any item is.
fn items(page: Page) -> List<Text> {
  var joined = List<Text>()
  for line in page.lines {
    text = line.words().list().join(" ")
    if line.starts_with("     ") { joined[joined.size - 1] += " {text}" } else { joined.push(text) }
  }

  joined
}

fn read_floor(word: Str) -> Floor { Floor.from_name(word) else panic("no such floor: {word}") }

fn read_area(words: Str) -> Area {
  if words == "all floors" { return whole_house }
  (low, high) = words.cut('-')
  Area { low: read_floor(low), high: read_floor(high else low) }
}

fn check_staff(hotel: Hotel) {
  var page = Page.new(), shift = Shift.evening, shown = List<Porter>()
  staff(edit page, hotel)
  for item in items(page) {
    (name, some(rest)) = item.cut(' ') else continue
    if rest == "SHIFT" {
      shift = Shift.from_name(name.lower_ascii()) else panic("no such shift: {item}")
    } else if Habit.all.first_where(each => rest.ends_with(each.statement)) is some(habit) {
      area = read_area(rest.trim_suffix(habit.statement).trim())
      shown.push(Porter { name, habit, area, shift })
    }
  }

  expect shown == hotel.porters.sorted_by(porter => Int(porter.shift))
}

fn check_map(hotel: Hotel) {
  var page = Page.new(), states = Map<Thing, State>(), stays = List<Stay>()
  look(edit page, hotel)
  lines = items(page)
  expect lines[..3].join(" ").words().filter_map(word => word.trim_suffix(".").to_int()) == [
    hotel.day,
    hotel.week_profit,
    200,
    hotel.day.round_up(7) - hotel.day + 1,
    hotel.till,
    hotel.porters.size,
    hotel.orders_left,
  ]

  for row in lines[3..9] {
    (name, some(contents)) = row.cut(' ') else panic("this should be a floor's row: {row}")
    floor = read_floor(name)
    if contents == "-" { continue }
    for item in contents.split_text(", ") {
      if Guest.all.first_where(each => item == "[{each.title}]") is some(guest) {
        stays.push(Stay { guest, floor })
        continue
      }

      [thing] = item.words().filter_map(word => Thing.from_name(word))
        else panic("this should name one thing: {item}")
      expect item.contains("(a bag)") == thing.is_bag
      states[thing] = State {
        place: if item.contains("(locked up)") { :locked(floor) } else { :on(floor) },
        condition: Condition.from_name(item.cut(' ').0) else panic("no such condition: {item}"),
      }
    }
  }

  expect stays == hotel.stays.sorted_by(stay => -Int(stay.floor))
  expect states == Map
    .of(Thing.all, thing => (thing, hotel.inventory.state(thing)))
    .filter((_, state) => state.place is not :away)
}

// A caller has to be shown with the belonging that a booking brings, and the fees that a bill pays.
fn check_callers(hotel: Hotel) {
  var page = Page.new()
  guest_list(edit page, hotel)
  text = items(page).join(" ").replace(" (a bag)", "")
  for guest in hotel.waiting() {
    var booked = copy hotel
    booked.accept(guest, :first)
    state = booked.inventory.state(guest.belonging)
    how = if state == hotel.inventory.state(guest.belonging) { "back for the" } else { "with a" }
    offers = guest.needs.map(need => "{bills.fee(need)} for {need_text(guest, need)}").join(" ")
    expect text.contains(
      "{guest.title}, {guest.story}, {how} {state.condition.name} {guest.belonging.label} {offers}"
    )
  }
}

test "in any game, the callers, the staff list and the map are shown as they are" (seed: Int) {
  var hotel = Hotel.new(seed), rng = random.new(seed)
  for _ in 0..8 {
    check_callers(hotel)
    drawing.play_day(edit hotel, edit rng)
    check_staff(hotel)
    check_map(hotel)
    _ = hotel.pass_night()
  }
}
