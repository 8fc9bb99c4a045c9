// The pages that teach the game.
import ./bills
import ./chores
import ./commands { Verb }
import ./guide
import ./orders
import ./page { Page }

pub fn welcome(edit page: Page) {
  page.heading("Ring for Another Porter")
  page.say(
    "Your aunt has left you a hotel, a housekeeper named Mrs Plumb and a desk bell. The note on the bell says: \"They are all very good. They do not stop.\""
  )
  page.gap()
  page.say(
    "Make {guide.profit_for_five_stars} crowns in one week, and the Hotel Guide will give you five stars."
  )
}

pub fn first_steps(edit page: Page) {
  page.gap()
  page.say(
    "To begin, try \"ring\", then \"accept vole 1\", then \"night\". There's also \"help\" and \"rules\"."
  )
}

pub fn help(edit page: Page) {
  page.heading("Commands")
  for verb in Verb.all { page.item("  {verb.usage().pad_end(28)}", verb.summary) }
  page.gap()
  page.say("For example: assign hoist lobby-2 dawn, accept vole 1, carry cat attic.")
  page.say(postings)
}

// The refusals quote these too.
pub const floors: Str = "The floors are cellar, lobby, 1, 2, 3 and attic."
pub const shifts: Str = "The shifts are evening, midnight and dawn."

pub const postings: Text =
  "{floors} A porter can have one, a range such as lobby-2, or all. {shifts}"

pub fn rules(edit page: Page) {
  page.heading("Porters")
  bullet(
    edit page,
    "A porter has one habit and one shift, never leaves, and costs {bills.nightly_wage} crown a night.",
  )
  bullet(
    edit page,
    "Those on a shift take turns in the order they were hired, with {chores.actions_each_shift} actions each. Put two on different shifts, and the later one has the last word.",
  )
  bullet(
    edit page,
    "A porter sees only their own floors, and goes for whatever was brought in, moved or changed last. Carrying is one flight of stairs for each action.",
  )
  bullet(edit page, "A bag is attended once it's on its owner's floor. Anything bagged is a bag.")

  page.heading("Guests")
  bullet(
    edit page,
    "Floors 1, 2 and 3 have two rooms each. A guest stays one night, leaves one belonging in the lobby, and eats {bills.breakfast_cost} crowns' worth of breakfast.",
  )
  bullet(
    edit page,
    "After the dawn shift, they pay for each need that's met, and tip {bills.tip} if all are. Carrying counts as a chore on both floors.",
  )
  bullet(
    edit page,
    "A belonging goes home from the lobby or its owner's floor. Anywhere else it stays, and distracts the porters.",
  )
  bullet(edit page, "Moving a guest to another room is free. Their belonging stays where it is.")
  bullet(
    edit page,
    "Cancelling a booking is free, and the guest waits at the desk again. A belonging that they brought today goes back out, and any orders spent on it are returned. Lost property stays where it is.",
  )

  page.heading("The house")
  bullet(edit page, "A thing is dusty, wet, shiny, warm, ringing or bagged, one at a time.")
  bullet(edit page, "Mrs Plumb takes {orders.each_day} orders a day: carry, splash or lock.")
  bullet(
    edit page,
    "She foretells for free: tonight's bills, or where a thing would end up and why no porter would take it further. It all comes true if you go straight to bed.",
  )
  bullet(
    edit page,
    "You can undo today's assignments, bookings, moves, cancellations and orders, latest first. An order that's taken back is returned. A ring can't be undone.",
  )
  bullet(
    edit page,
    "After breakfast the roof leaks on the attic and the boiler warms the cellar. Elsewhere, whatever is warm or ringing turns dusty.",
  )
  bullet(edit page, "Keep an eye on the desk bell.")
}

fn bullet(edit page: Page, text: Str) { page.item("  - ", text) }
