// Tells the player what each guest found in the morning, and what the night earned.
import ./bills { Bill, Verdict }
import ./guide
import ./hotel { Hotel }
import ./outcome { Outcome }
import ./page { Page }
import ./screens
import ./tracing

pub fn write(edit page: Page, outcome: Outcome) {
  page.heading("Breakfast")
  for bill in outcome.bills { write_bill(edit page, bill) }
  if not outcome.bills.is_empty() { page.gap() }
  write_takings(edit page, outcome)
}

fn write_takings(edit page: Page, outcome: Outcome) {
  page.say(
    "Takings {outcome.takings()}, breakfasts {outcome.breakfasts()}, wages {outcome.wages()}: {result_text(outcome.profit())}."
  )
}

// Tells of what has changed in the hotel since the bills were paid.
pub fn write_news(edit page: Page, outcome: Outcome, hotel: Hotel) {
  page.gap()
  for stay in outcome.night.stays {
    thing = stay.guest.belonging
    place = hotel.inventory.state(thing).place
    if place is not :away {
      page.say("{stay.guest.title} leaves without the {thing.label}, which is {place.location()}.")
    }
  }

  // The map lists things in this order.
  for owner in outcome.sent_on_to.sorted_by(guest => Int(guest.belonging)) {
    page.say("The {owner.belonging.label} is sent on to {owner.title} from the lobby.")
  }

  for entry in outcome.weather {
    page.say(tracing.weather_text(entry, "the {entry.thing.label}"))
  }

  if outcome.summoned is some(porter) {
    page.gap()
    page.say("The desk bell rang in the night. It doesn't care who rings it.")
    screens.arrival(edit page, porter)
  }

  if outcome.reviewed_profit is some(profit) { write_review(edit page, profit) }
}

fn write_review(edit page: Page, profit: Int) {
  review = guide.review(profit)
  page.heading("The Hotel Guide")
  page.say(
    "The week ends with {result_text(profit)}: {review.stars().with_noun("star", "stars")} out of 5."
  )
  page.item("  {"*".repeat(review.stars()).pad_end(5, '.')}  ", "\"{review.remarks}\"")
  page.say(
    if review is :five_stars {
      "You have won. Nobody can get the porters to understand this, so play on as long as you like."
    } else {
      "The inspector will be back next week. So will the porters, who never left."
    }
  )
}

pub const teacup_line: Str = "Mrs Plumb peers into her teacup."

pub fn write_prophecy(edit page: Page, foretold: Outcome) {
  page.say(teacup_line)
  if foretold.bills.is_empty() {
    page.say("\"I see no guests,\" she says, \"because you haven't accepted any.\"")
  }

  for bill in foretold.bills {
    page.say("{bill.stay.guest.title} would pay {bill.total}.")
    write_verdicts(edit page, bill)
  }

  write_takings(edit page, foretold)
}

fn result_text(profit: Int) -> Text {
  "a {if profit < 0 { "loss" } else { "profit" }} of {profit.abs().with_noun("crown", "crowns")}"
}

fn write_bill(edit page: Page, bill: Bill) {
  page.say("{bill.stay.guest.title} {mood(bill)}.")
  write_verdicts(edit page, bill)
}

fn mood(bill: Bill) -> Text {
  if bill.verdicts.all(verdict => verdict.is_met) {
    return "is enchanted, and pays {bill.total}, including a tip of {bills.tip}"
  }

  if bill.total == 0 { "eats, glares and pays nothing" } else { "sighs and pays {bill.total}" }
}

fn write_verdicts(edit page: Page, bill: Bill) {
  for verdict in bill.verdicts {
    mark = if verdict.is_met { "+{bills.fee(verdict.need)}" } else { "no" }
    page.item("  {mark}  ", "{screens.need_text(bill.stay.guest, verdict.need)}{aside(verdict)}")
  }
}

// Returns what the guest found, where the mark alone doesn't say.
fn aside(verdict: Verdict) -> Text {
  match verdict.finding {
    :example(some(thing)) => " (the {thing.label} is)"
    :example(none) => ""
    _ if verdict.is_met => ""
    :place(place) => " (it's {place.location()})"
    :condition(condition) => " (it's {condition.name})"
    :count(count) => " (I counted {count})"
  }
}
