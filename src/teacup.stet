// Tells the player what's foretold of one thing.
import ./breakfast
import ./chores { Night }
import ./fates { Fate }
import ./night_log
import ./page { Page }
import ./prose
import ./things { Thing }

pub fn write(edit page: Page, fate: Fate) {
  page.say(breakfast.teacup_line)
  if not fate.chain.is_empty() { night_log.write_chain(edit page, fate.night, fate.chain) }
  page.say("It would end up {fate.end.condition.name}, {fate.end.place.location()}.")

  handled = handled_by_each(fate.night)
  for bystander in fate.bystanders {
    name = fate.night.porters[bystander.id].name
    reason = match bystander.excuse {
      :other_floors => "{name} doesn't cover that floor."
      :shift_over => "{name}'s shift is over by then."
      :out_of_actions => {
        spent_on = handled[bystander.id].map(thing => "the {thing.label}")
        "{name} runs out of actions, spent on {prose.list(spent_on)}."
      }
    }

    page.item("  ", reason)
  }
}

// Returns each porter's things, in the order that they first handle them.
fn handled_by_each(night: Night) -> List<List<Thing>> {
  var handled = List.filled(night.porters.size, List<Thing>())
  for chore in night.chores {
    :chore(id, _) = chore.cause else panic("a night holds only chores")
    handled[id].push_unique(chore.thing)
  }

  handled
}
