// The pages that show the hotel as it stands: the map, the guests and the staff list.
import ./bills
import ./guests { Guest, Need }
import ./guide
import ./hotel { Hotel }
import ./house { Floor, Shift }
import ./page { Page }
import ./things { Thing }

pub fn look(edit page: Page, hotel: Hotel) {
  page.heading("Day {hotel.day}")
  nights_left = guide.nights_in_week - guide.night_of_week(hotel.day) + 1
  page.say(
    "This week's profit: {hotel.week_profit} of the {guide.profit_for_five_stars} for five stars, with {nights_left.with_noun("night", "nights")} to go."
  )
  page.say(
    "Till: {hotel.till.with_noun("crown", "crowns")}. Porters: {hotel.porters.size}. {orders_left(hotel)}"
  )
  for floor in Floor.all.reversed() {
    contents = hotel.stays.filter(stay => stay.floor == floor).map(stay => "[{stay.guest.title}]")
      + hotel.inventory.things_on(floor).map(thing => described(hotel, thing))
    page.item(
      "  {floor.name.pad_end(8)}",
      if contents.is_empty() { "-" } else { contents.join(", ") },
    )
  }

  guest_list(edit page, hotel)
}

pub fn orders_left(hotel: Hotel) -> Text { "Orders left: {hotel.orders_left}." }

// Returns a thing as it is, or as it would arrive if it isn't in the hotel.
fn described(hotel: Hotel, thing: Thing) -> Text {
  state = hotel.inventory.state(thing)
  condition = if state.place is :away { thing.first_condition } else { state.condition }
  lock = if state.place is :locked(_) { " (locked up)" } else { "" }
  "{condition.name} {thing.label}{if thing.is_bag { " (a bag)" } else { "" }}{lock}"
}

pub fn guest_list(edit page: Page, hotel: Hotel) {
  if not hotel.stays.is_empty() { page.heading("Staying tonight") }
  for stay in hotel.stays {
    page.item("  ", "{stay.guest.title}, {stay.floor.location()}")
    needs(edit page, stay.guest)
  }

  waiting = hotel.waiting()
  if not waiting.is_empty() { page.heading("Waiting at the desk") }
  for guest in waiting {
    is_here = hotel.inventory.state(guest.belonging).place is not :away
    luggage =
      "{if is_here { "back for the" } else { "with a" }} {described(hotel, guest.belonging)}"
    page.item("  ", "{guest.title}, {guest.story}, {luggage}")
    needs(edit page, guest)
  }
}

fn needs(edit page: Page, guest: Guest) {
  for need in guest.needs {
    page.item("    {bills.fee(need)} for ", need_text(guest, need))
  }
}

pub fn need_text(guest: Guest, need: Need) -> Text {
  own = guest.belonging.label
  match need {
    :delivered => "my {own} on my floor"
    :made(condition) => "my {own} {condition.name}"
    :near(condition) => "something {condition.name} on my floor"
    :spared(condition) => "nothing {condition.name} on my floor"
    :lent(thing) => "the {thing.label} on my floor"
    :quiet(shift) => "no chores on my floor in the {shift.name} shift"
    :bustle(chores) => "at least {chores} chores on my floor"
    :passed(porters) => "my {own} handled by {porters} different porters"
  }
}

pub fn staff(edit page: Page, hotel: Hotel) {
  if hotel.porters.is_empty() { page.say("You have no porters. There is, however, a bell.") }
  for shift in Shift.all {
    on_shift = hotel.porters.filter(porter => porter.shift == shift)
    if not on_shift.is_empty() { page.heading("{shift.name} shift") }
    for porter in on_shift {
      page.item(
        "  {porter.name.pad_end(9)} {porter.area.title().pad_end(14)}",
        porter.habit.statement,
      )
    }
  }
}
