// The pages that the player can ask to see.
import ./commands { Verb }
import ./hotel { Hotel }
import ./house { Floor, Shift }
import ./page { Page }
import ./porters { Porter }

pub fn welcome(edit page: Page) {
  page.heading("Ring for Another Porter")
  page.say(
    "Your aunt has left you a hotel, a housekeeper and a desk bell. The note tied to the bell says: \"They are all very good. They do not stop.\""
  )
}

pub fn look(edit page: Page, hotel: Hotel) {
  page.heading("Day {hotel.day}")
  for floor in Floor.all.reversed() {
    things = hotel.inventory.things_on(floor)
      .map(thing => "{hotel.inventory.state(thing).condition.name} {thing.label}")
    page.item("  {floor.name.pad_end(8)}", if things.is_empty() { "-" } else { things.join(", ") })
  }
}

pub fn staff(edit page: Page, hotel: Hotel) {
  if hotel.porters.is_empty() { page.say("You have no porters. There is, however, a bell.") }
  for shift in Shift.all {
    on_shift = hotel.porters.filter(porter => porter.shift == shift)
    if not on_shift.is_empty() { page.heading("{shift.name} shift") }
    for porter in on_shift {
      page.item(
        "  {porter.name.pad_end(9)} {porter.area.title().pad_end(14)}",
        porter.habit.statement,
      )
    }
  }
}

pub fn arrival(edit page: Page, porter: Porter) {
  page.say("{porter.name} {porter.habit.entrance}.")
  page.item("  ", "{porter.name} {porter.habit.statement}. Always.")
  page.item("  ", posting(porter))
}

pub fn posting(porter: Porter) -> Text {
  "{porter.name} has the {porter.shift.name} shift: {porter.area.title()}."
}

pub fn help(edit page: Page) {
  page.heading("Commands")
  for verb in Verb.all {
    page.item("  {"{verb.name} {verb.operands}".pad_end(28)}", verb.summary)
  }
}
