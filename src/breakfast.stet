// Tells the player what each guest found in the morning, and what the night earned.
import ./bills { Bill, Verdict }
import ./outcome { Outcome }
import ./page { Page }
import ./prose
import ./screens

pub fn write(edit page: Page, outcome: Outcome) {
  page.heading("Breakfast")
  for bill in outcome.bills { write_bill(edit page, bill) }
  if not outcome.bills.is_empty() { page.gap() }
  write_takings(edit page, outcome)
}

pub fn write_takings(edit page: Page, outcome: Outcome) {
  page.say(
    "Takings {outcome.takings()}, breakfasts {outcome.breakfasts()}, wages {outcome.wages()}: {prose.profit_or_loss(outcome.profit())}."
  )
}

fn write_bill(edit page: Page, bill: Bill) {
  page.say("{bill.stay.guest.title} {mood(bill)}.")
  write_verdicts(edit page, bill)
}

fn mood(bill: Bill) -> Text {
  if bill.verdicts.all(verdict => verdict.is_met) {
    return "is enchanted, and pays {bill.total}, including a tip of {bills.tip}"
  }

  if bill.total == 0 { "eats, glares and pays nothing" } else { "sighs and pays {bill.total}" }
}

pub fn write_verdicts(edit page: Page, bill: Bill) {
  for verdict in bill.verdicts {
    mark = if verdict.is_met { "+{bills.fee(verdict.need)}" } else { "no" }
    page.item("  {mark}  ", "{screens.need_text(bill.stay.guest, verdict.need)}{aside(verdict)}")
  }
}

// Returns what the guest found, where the mark alone doesn't say.
fn aside(verdict: Verdict) -> Text {
  match verdict.finding {
    :example(some(thing)) => " (the {thing.label} is)"
    :example(none) => ""
    _ if verdict.is_met => ""
    :place(place) => " (it's {place.location()})"
    :condition(condition) => " (it's {condition.name})"
    :count(count) => " (I counted {count})"
  }
}
