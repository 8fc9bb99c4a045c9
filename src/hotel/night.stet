// Passing the night, in earnest or in a foretelling.
part of hotel

// Lets the porters work, settles the bills, sees the guests off and starts the next day.
pub fn Hotel.pass_night(edit self) -> Outcome {
  spec at_breakfast = old @inventory.journal + result.night.chores

  // The night log and the traces tell of the same night: the chores that are returned are the ones
  // that went into the journal, in that order, and it got no others.
  claim adds_no_chores(at_breakfast, @inventory.journal)
  claim result.night.porters == old @porters and result.night.stays == old @stays
  claim result.night.day == old @day
    and every chore in result.night.chores { chore.day == old @day }

  // Porters do what their habits call for, shift by shift, and neither more nor less.
  claim every chore in result.night.chores {
    chores.is_proper_chore(chore, old @porters, old @stays)
  }

  claim every id in 0..(old @porters).size { rulebook.chores_by(result.night.chores, id) <= 4 }
  claim rulebook.is_in_shift_order(result.night.chores)
  claim rulebook.nobody_stopped_early(
    old @inventory.journal,
    result.night.chores,
    old @porters,
    old @stays,
  )

  claim @day == old @day + 1 and @orders_left == 3 and @checkpoints.is_empty()

  // Guests judge things as the dawn shift left them, and by this night's chores alone.
  claim every bill in result.bills { bills.is_fair(bill, at_breakfast, result.night.chores) }

  // Each guest is billed once, and the till gets what they paid, less breakfasts and wages.
  claim result.bills.map(bill => bill.stay) == old @stays and @stays.is_empty()
  claim @till
    == old @till
      + result.bills.sum(bill => bill.total)
      - 4 * (old @stays).size
      - (old @porters).size

  // Every seventh night is followed by a review of what the till has gained since the last one.
  claim (result.reviewed_profit is not none) == (old @day % 7 == 0)
  claim (result.reviewed_profit else @week_profit) == old @week_profit + @till - old @till
  claim result.reviewed_profit is none or @week_profit == 0

  // Once the porters have stopped, only unlocking, departures and the weather change anything.
  claim every thing: Thing {
    @inventory.state(thing)
      == rulebook.after_morning(thing, state_after(at_breakfast, thing), old @stays)
  }

  claim rulebook.adds_morning_steps(at_breakfast, @inventory.journal, @day)

  // Only belongings leave. One whose owner had no room goes from the lobby, and is reported once.
  // Nothing else is reported.
  claim every thing: Thing {
    if rulebook.has_left(thing, at_breakfast, @inventory.journal) {
      any guest: Guest { guest.belonging == thing }
    }
  }

  claim every thing: Thing {
    result.sent_on.count(entry => entry.thing == thing) == Int(
      rulebook.has_left(thing, at_breakfast, @inventory.journal)
        and (old @stays).all(stay => stay.guest.belonging != thing)
    )
  }

  claim every entry in result.sent_on {
    state_after(at_breakfast, entry.thing).place is :on(:lobby) | :locked(:lobby)
  }

  // One porter comes if another struck the desk bell. Nobody else does, and nobody's post changes.
  claim (result.summoned is not none) == rulebook.is_bell_struck(result.night.chores, old @porters)
  claim @porters
    == if result.summoned is some(porter) { old @porters + [porter] } else { old @porters }

  night = chores.work_night(edit @inventory, @porters, @stays, @day)
  paid = @stays.map(stay => bills.bill_for(stay, @inventory, night.chores))

  @day += 1
  @orders_left = orders.each_day
  @checkpoints = []
  morning.unlock_cabinets(edit @inventory, @day)
  sent_on = morning.see_off(edit @inventory, @stays, @day)
  @stays = []
  weather = morning.apply_weather(edit @inventory, @day)

  // One porter answers however often the bell was struck, or the staff would grow exponentially.
  summoned: Porter? = if was_bell_struck(night) { @ring() } else { none }

  var outcome = Outcome { night, bills: paid, sent_on, weather, summoned }
  @till += outcome.profit()
  @week_profit += outcome.profit()
  if guide.night_of_week(night.day) == guide.nights_in_week {
    outcome.reviewed_profit = replace(edit @week_profit, 0)
  }

  outcome
}

fn was_bell_struck(night: Night) -> Bool {
  night.chores.any(
    chore => chore.thing is :bell
      and chore.before.condition is not :ringing
      and chore.after.condition is :ringing
  )
}

// Returns how tonight would go if nothing else changed.
pub fn Hotel.foretell(self) -> Outcome {
  var imagined = copy self
  imagined.pass_night()
}
