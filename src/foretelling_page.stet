// Tells the player what's foretold of tonight's bills, or of one thing.
import ./breakfast
import ./foretelling { Foretelling }
import ./night_log
import ./outcome { Outcome }
import ./page { Page }
import ./prose

const opening: Str = "Mrs Plumb peers into her teacup."

pub fn write_bills(edit page: Page, foretold: Outcome) {
  page.say(opening)
  if foretold.bills.is_empty() {
    page.say("\"I see no guests,\" she says, \"because you haven't accepted any.\"")
  }

  for bill in foretold.bills {
    page.say("{bill.stay.guest.title} would pay {bill.total}.")
    breakfast.write_verdicts(edit page, bill)
  }

  breakfast.write_takings(edit page, foretold)
}

pub fn write_thing(edit page: Page, foretold: Foretelling) {
  page.say(opening)
  if not foretold.chain.is_empty() {
    night_log.write_chain(edit page, foretold.night, foretold.chain)
  }

  page.say("It would end up {foretold.end.condition.name}, {foretold.end.place.location()}.")

  actions = foretold.night.actions_by_porter()
  for bystander in foretold.bystanders {
    name = foretold.night.porters[bystander.id].name
    reason = match bystander.excuse {
      :other_floors => "{name} doesn't cover that floor."
      :shift_over => "{name}'s shift is over by then."
      :out_of_actions => {
        spent_on = Set.of(actions[bystander.id]).map(thing => "the {thing.label}")
        "{name} runs out of actions, spent on {prose.list(spent_on)}."
      }
    }

    page.item("  ", reason)
  }
}
