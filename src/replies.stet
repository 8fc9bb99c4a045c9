// The short replies: what's said when a command has been carried out, or a line has been refused.
import ./commands { Misread }
import ./guests { Guest }
import ./hotel { Decision, Hotel }
import ./house { Floor }
import ./inventory { Entry }
import ./manual
import ./page { Page }
import ./porters { Porter }
import ./refusals { Refusal }
import ./screens
import ./tracing

pub fn to_ring(edit page: Page, porter: Porter) {
  page.say("Ding.")
  introduce(edit page, porter)
}

pub fn introduce(edit page: Page, porter: Porter) {
  page.say("{porter.name} {porter.habit.entrance}.")
  page.item("  ", "{porter.name} {porter.habit.statement}. Always.")
  page.item("  ", posting(porter))
}

pub fn to_assign(edit page: Page, porter: Porter) { page.say(posting(porter)) }

fn posting(porter: Porter) -> Text {
  "{porter.name} has the {porter.shift.name} shift: {porter.area.title()}."
}

pub fn to_accept(edit page: Page, hotel: Hotel, guest: Guest, floor: Floor) {
  page.say(
    "{guest.title} takes a room {floor.location()}. The {guest.belonging.label} is {hotel.inventory.state(guest.belonging).place.location()}."
  )
}

pub fn to_move(edit page: Page, guest: Guest, floor: Floor) {
  page.say("{guest.title} moves to {floor.title}.")
}

pub fn to_cancel(edit page: Page, hotel: Hotel, guest: Guest, orders_returned: Int) {
  page.say("{guest.title}'s booking is cancelled.")
  if orders_returned > 0 {
    page.say(
      "Taken back: {orders_returned.with_noun("order", "orders")} for the {guest.belonging.label}."
    )
    page.say(screens.orders_left(hotel))
  }
}

pub fn to_order(edit page: Page, hotel: Hotel, entry: Entry) {
  page.say(tracing.order_text(entry, "the {entry.thing.label}"))
  page.say(screens.orders_left(hotel))
}

pub fn to_undo(edit page: Page, hotel: Hotel, decision: Decision) {
  page.say("Taken back: {decision_text(decision)}.")
  page.say(screens.orders_left(hotel))
}

fn decision_text(decision: Decision) -> Text {
  match decision {
    :assignment(_, porter) => "{porter.name}'s assignment"
    :booking(guest) => "{guest.title}'s booking"
    :move(guest) => "{guest.title}'s move"
    :cancellation(guest) => "{guest.title}'s cancellation"
    :order(thing) => "the order for the {thing.label}"
  }
}

pub fn to_quit(edit page: Page) {
  page.say("You slip out by the kitchen. Behind you, the work goes on.")
}

pub fn misread_message(misread: Misread) -> Text {
  match misread {
    :unknown_command(word) => "Nobody here knows how to \"{word}\". Try: help"
    :usage(verb) => "Write it like this: {verb.usage()} ({verb.summary})"
    :unnamed_shift => "Which shift? {manual.shifts}"
    :not_a_posting(word) => "\"{word}\" isn't a floor or a shift. {manual.postings}"
    :not_a_floor(word) => "\"{word}\" isn't a floor. {manual.floors}"
    :not_a_guest(word) => "You don't know anyone called \"{word}\". Try: guests"
    :not_a_thing(word) => "You can't see any \"{word}\". Try: look"
  }
}

pub fn refusal_message(refusal: Refusal) -> Text {
  match refusal {
    :no_such_porter(name) => "No porter called \"{name}\" works here. Try: staff"
    :not_at_desk(guest) => "{guest.title} isn't waiting at the desk. Try: guests"
    :not_staying(guest) => "{guest.title} has no room tonight. Try: guests"
    :already_there(guest, floor) => "{guest.title} is already {floor.location()}."
    :not_here(thing) => "The {thing.label} isn't in the hotel."
    :already_done(thing) => "Mrs Plumb looks at the {thing.label}, and then at you. It already is."
    :no_orders_left => "Mrs Plumb has had her orders for today, and has put her feet up."
    :nothing_to_undo => "There's nothing to take back today."
    :no_room(floor) =>
      "There's no free room {floor.location()}. Floors 1, 2 and 3 have two rooms each."
  }
}
