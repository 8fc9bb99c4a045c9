// The state of a game, and what the player can do to it.
import random
import ./bills { Bill }
import ./chores { Night }
import ./guests { Day, Guest, Stay }
import ./guide
import ./house { Area, Floor, Shift }
import ./inventory { Entry, Inventory, adds_no_chores, has_no_gaps, is_extended, state_after }
import ./morning
import ./orders { Order }
import ./porters { Agency, Porter }
import ./rulebook
import ./things { State, Thing }

const opening_till = 30

pub type Refusal =
  | no_such_porter(Text)
  | not_at_desk(Guest)
  | not_staying(Guest)
  | already_there(Guest, Floor)
  | no_room(Floor)
  | no_orders_left
  | nothing_to_undo

// Something that the player has done today, and can take back.
pub type Decision =
  | assignment(id: Size, before: Porter)
  | booking(Guest)
  | move(Guest)
  | cancellation(Guest)
  | order(Thing)

// A decision, with what it may have changed as it was just before. The staff list isn't here, since
// porters who come afterward have to stay.
data Checkpoint {
  decision: Decision,
  stays: List<Stay>,
  orders_left: Int,
  journal_size: Size,             // The decision left this much of the journal alone.
  later_steps: List<Entry> = [],  // The rest of it, which only a cancellation rewrites.
}

pub type Hotel {
  pub readonly day: Day = 1,
  pub readonly till: Int = opening_till,  // It goes below zero if the hotel is in debt.
  pub readonly week_profit: Int = 0,
  pub readonly orders_left: Int = orders.each_day,
  pub readonly inventory: Inventory,
  pub readonly porters: List<Porter> = [],
  pub readonly stays: List<Stay> = [],
  // One for each of today's decisions that stands, oldest first.
  checkpoints: List<Checkpoint> = [],
  agency: Agency,
  seed: Int,
}
  // No floor has more guests than rooms.
  claim every floor: Floor { @stays.count(stay => stay.floor == floor) <= floor.rooms }

  // Nobody has two rooms, and so two bills.
  claim every guest: Guest { @stays.count(stay => stay.guest == guest) <= 1 }

  // Only a booking or an undo gives a room to a guest who has none.
  claim every method except [accept, undo] {
    every stay in @stays { (old @stays).any(earlier => earlier.guest == stay.guest) }
  }

  // There are three orders a day, and only a new day or striking one out brings more.
  claim 0 <= @orders_left <= 3
  claim every method except [undo, cancel] { @orders_left <= old @orders_left or @day > old @day }

  // So no more than three of a day's orders ever stand in the traces.
  claim rulebook.orders_on(@day, @inventory.journal) + @orders_left == 3
  claim every entry in @inventory.journal { entry.day <= @day }

  // No porter ever leaves or changes habit.
  claim every method { all_stayed(old @porters, @porters) }

  // No past night or morning changes. Only undo and cancel take steps out of the journal, and only
  // those that the player put there today.
  claim every method except [undo, cancel] {
    is_extended(old @inventory.journal, @inventory.journal)
  }

  claim every method {
    rulebook.keeps_the_past(old @inventory.journal, @inventory.journal, old @day)
  }

  // Those steps come last, and only an arrival among them takes a thing in or out of the hotel.
  claim ends_in_pencil(@inventory.journal, @day)
  claim only_arrivals_enter(@inventory.journal)

  // Whatever is done, no chore is added that a habit didn't call for.
  claim every method {
    has_only_proper_chores(
      @inventory.journal,
      (old @inventory.journal).size,
      old @porters,
      old @stays,
    )
  }

  // A trace words a chore by its porter's habit, so that has to fit however old the chore is.
  claim every entry in @inventory.journal {
    if entry.cause is :chore(id, _) {
      id < @porters.size and rulebook.follows_habit(@porters[id].habit, entry.before, entry.after)
    }
  }

  // Porters do nothing by day.
  claim every method {
    @day > old @day or rulebook.keeps_the_past(@inventory.journal, old @inventory.journal, @day)
  }

  // Going back to a checkpoint keeps all of these rules.
  claim every checkpoint in @checkpoints { fits_the_rooms(checkpoint.stays) }
  claim every checkpoint in @checkpoints { fits_the_staff(checkpoint.decision, @porters) }
  claim fit_the_journal(@checkpoints, @inventory.journal, @day)

spec fn ends_in_pencil(journal: [Entry], day: Int) -> Bool {
  every at, entry in journal {
    if rulebook.is_pencilled(entry, day) { rulebook.is_in_pencil(journal, at, day) }
  }
}

spec fn only_arrivals_enter(journal: [Entry]) -> Bool {
  every entry in journal {
    if entry.cause is :arrival | :order {
      entry.after.place is not :away and (entry.before.place is :away) == (entry.cause is :arrival)
    }
  }
}

spec fn fits_the_rooms(stays: [Stay]) -> Bool {
  (every floor: Floor { stays.count(stay => stay.floor == floor) <= floor.rooms })
    and every guest: Guest { stays.count(stay => stay.guest == guest) <= 1 }
}

spec fn fits_the_staff(decision: Decision, porters: [Porter]) -> Bool {
  :assignment(id, before) = decision else return true
  id < porters.size and porters[id].name == before.name and porters[id].habit == before.habit
}

// Each checkpoint has to fit the journal that the ones after it go back to.
spec fn fit_the_journal(checkpoints: [Checkpoint], journal: [Entry], day: Int) -> Bool {
  last = checkpoints.last() else return true
  if last.journal_size > journal.size { return false }

  restored = journal[..last.journal_size] + last.later_steps
  rulebook.is_in_pencil(journal, last.journal_size, day)
    and rulebook.is_in_pencil(last.later_steps, 0, day)
    and only_arrivals_enter(last.later_steps)
    and has_no_gaps(restored)
    and rulebook.orders_on(day, restored) + last.orders_left == 3
    and last.orders_left >= 0
    and fit_the_journal(checkpoints[..checkpoints.size - 1], restored, day)
}

spec fn has_only_proper_chores(
  journal: [Entry],
  from: Int,
  porters: [Porter],
  stays: [Stay],
) -> Bool {
  every at in from..journal.size {
    journal[at].cause is not :chore(_, _) or chores.is_proper_chore(journal[at], porters, stays)
  }
}

spec fn all_stayed(before: [Porter], after: [Porter]) -> Bool {
  before.size <= after.size and every id, porter in before {
    after[id].name == porter.name and after[id].habit == porter.habit
  }
}

pub fn Hotel.new(seed: Int) -> Hotel {
  claim result.orders_left == 3 and result.porters.is_empty()
  claim result.day == 1 and result.week_profit == 0 and result.checkpoints.is_empty()

  var rng = random.new(seed)
  Hotel { inventory: Inventory.new(), agency: Agency.new(edit rng), seed }
}

pub fn Hotel.ring(edit self) -> Porter {
  claim @porters == old @porters + [result]
  claim result == @agency.porter((old @porters).size)
  claim identical(self, Hotel { ..old self, porters: @porters })

  porter = @agency.porter(@porters.size)
  @porters.push(porter)
  porter
}

fn Hotel.checkpoint(self, take decision: Decision) -> Checkpoint {
  Checkpoint {
    decision,
    stays: @stays,
    orders_left: @orders_left,
    journal_size: @inventory.journal.size,
  }
}

// Changes a porter's area, shift or both, and returns the porter.
pub fn Hotel.assign(edit self, name: Str, area: Area?, shift: Shift?) -> Porter {
  claim succeeds == any porter in old @porters { porter.name.equals_no_case_ascii(name) }
  claim if fails { identical(self, old self) }

  // The porter who was named gets what was asked for, and nothing else changes.
  claim if succeeds {
    any id, before in old @porters {
      before.name.equals_no_case_ascii(name)
        and result
          == Porter { ..before, area: area else before.area, shift: shift else before.shift }
        and @porters == (old @porters).with_item_at(id, result)
        and @checkpoints == old @checkpoints + [(old self).checkpoint(:assignment(id, before))]
    }
  }

  claim identical(self, Hotel { ..old self, porters: @porters, checkpoints: @checkpoints })

  id = @porters.find_where(porter => porter.name.equals_no_case_ascii(name))
    else fail Refusal.no_such_porter(name)
  @checkpoints.push(@checkpoint(:assignment(id, @porters[id])))
  edit porter = @porters[id]
  porter.area = area else porter.area
  porter.shift = shift else porter.shift
  porter
}

// Returns today's callers who haven't been given a room.
pub fn Hotel.waiting(self) -> List<Guest> {
  guests.callers_on(@day, @seed).filter(guest => not @stays.any(stay => stay.guest == guest))
}

pub fn Hotel.has_room(self, floor: Floor) -> Bool {
  @stays.count(stay => stay.floor == floor) < floor.rooms
}

// Gives a guest a room for tonight. They leave their belonging in the lobby, unless it's still
// somewhere in the hotel from an earlier visit.
pub fn Hotel.accept(edit self, guest: Guest, floor: Floor) {
  claim succeeds
    == (guests.callers_on(@day, @seed).has(guest)
      and (old @stays).all(stay => stay.guest != guest)
      and floor is :first | :second | :third
      and (old @stays).count(stay => stay.floor == floor) < 2)
  claim if fails { identical(self, old self) }

  claim if succeeds {
    @stays == old @stays + [Stay { guest, floor }]
      and @inventory.journal
        == old @inventory.journal
          + rulebook.brought_in(guest.belonging, old @inventory.journal, @day)
      and @checkpoints == old @checkpoints + [(old self).checkpoint(:booking(guest))]
  }

  claim identical(self, Hotel {
    ..old self,
    stays: @stays,
    inventory: @inventory,
    checkpoints: @checkpoints,
  })

  if not @waiting().has(guest) { fail Refusal.not_at_desk(guest) }
  if not @has_room(floor) { fail Refusal.no_room(floor) }

  @checkpoints.push(@checkpoint(:booking(guest)))
  @stays.push(Stay { guest, floor })
  thing = guest.belonging
  if @inventory.state(thing).place is :away {
    _ = @inventory.record(@day, :arrival, thing, State {
      place: :on(:lobby),
      condition: thing.first_condition,
    })
  }
}

// Gives one of tonight's guests another room. Their belonging stays where it is.
pub fn Hotel.move(edit self, guest: Guest, floor: Floor) {
  claim succeeds
    == ((old @stays).any(stay => stay.guest == guest and stay.floor != floor)
      and floor is :first | :second | :third
      and (old @stays).count(stay => stay.floor == floor) < 2)
  claim if fails { identical(self, old self) }

  claim if succeeds {
    @stays
        == (old @stays).map(stay => if stay.guest == guest { Stay { guest, floor } } else { stay })
      and @checkpoints == old @checkpoints + [(old self).checkpoint(:move(guest))]
  }

  claim identical(self, Hotel { ..old self, stays: @stays, checkpoints: @checkpoints })

  at = @stays.find_where(stay => stay.guest == guest) else fail Refusal.not_staying(guest)
  if @stays[at].floor == floor { fail Refusal.already_there(guest, floor) }
  if not @has_room(floor) { fail Refusal.no_room(floor) }

  @checkpoints.push(@checkpoint(:move(guest)))
  @stays[at].floor = floor
}

// Sends one of tonight's guests back to the desk. If their belonging came today, it's as if it
// never had. A trace can't start with an order, so any orders for it are struck out too, and
// returned.
pub fn Hotel.cancel(edit self, guest: Guest) {
  claim succeeds == (old @stays).any(stay => stay.guest == guest)
  claim if fails { identical(self, old self) }

  claim if succeeds {
    @stays == (old @stays).filter(stay => stay.guest != guest)
      and @inventory.journal == rulebook.sent_back(guest.belonging, old @inventory.journal, @day)
  }

  // It's free, and only orders for a belonging that goes back out are returned.
  claim @orders_left >= old @orders_left
  claim @orders_left == old @orders_left
    or (@inventory.state(guest.belonging).place is :away and any entry in old @inventory.journal {
      entry.thing == guest.belonging and entry.day == @day and entry.cause is :order
    })

  claim if succeeds and rulebook.was_brought_in(guest.belonging, old @inventory.journal, @day) {
    @inventory.state(guest.belonging).place is :away
  }

  claim if succeeds {
    @checkpoints.last() is some(last)
      and @checkpoints == old @checkpoints + [last]
      and last.decision == :cancellation(guest)
      and last.stays == old @stays
      and last.orders_left == old @orders_left
      and last.journal_size <= @inventory.journal.size
      and @inventory.journal[..last.journal_size] + last.later_steps == old @inventory.journal
  }

  claim identical(self, Hotel {
    ..old self,
    stays: @stays,
    orders_left: @orders_left,
    inventory: @inventory,
    checkpoints: @checkpoints,
  })

  at = @stays.find_where(stay => stay.guest == guest) else fail Refusal.not_staying(guest)
  thing = guest.belonging
  journal_size = @inventory.find_arrival(thing, @day) else @inventory.journal.size
  later_steps = copy @inventory.journal[journal_size..]

  @checkpoints.push(Checkpoint { ..@checkpoint(:cancellation(guest)), journal_size, later_steps })
  _ = @stays.remove(at)
  @orders_left += later_steps.count(step => step.thing == thing and step.cause is :order)
  proof cuts_at_the_arrival(@inventory.journal, journal_size, thing, @day)
  proof inventory.strike_out(@inventory.journal[..journal_size], later_steps, thing)
  @inventory.rewrite(journal_size, later_steps.filter(step => step.thing != thing))
}

// A thing that came today was away until then, so all of today's steps for it are from there on.
proof fn cuts_at_the_arrival(journal: [Entry], from: Size, thing: Thing, day: Int) {
  require has_no_gaps(journal), ends_in_pencil(journal, day), only_arrivals_enter(journal)
  require from <= journal.size
  require if from < journal.size {
    rulebook.was_brought_in(thing, [journal[from]], day)
  } else {
    not rulebook.was_brought_in(thing, journal, day)
  }

  spec earlier = journal[..from]
  spec later = journal[from..]
  spec left = earlier + later.filter(step => step.thing != thing)

  claim rulebook.sent_back(thing, journal, day) == left
  claim rulebook.is_in_pencil(left, from, day)
  claim rulebook.orders_on(day, left)
      + later.count(step => step.thing == thing and step.cause is :order)
    == rulebook.orders_on(day, journal)

  if from < journal.size {
    prove state_after(earlier, thing).place is :away
    prove inventory.size_at_last_step(earlier, thing) <= from
    prove every entry in earlier {
      not (entry.thing == thing and rulebook.is_pencilled(entry, day))
    }

    prove every entry in later { rulebook.is_pencilled(entry, day) }
    prove journal == earlier + later
  }
}

// Has the housekeeper do something to a thing, and returns the journal's entry for it.
pub fn Hotel.give_order(edit self, thing: Thing, order: Order) -> Entry {
  spec before = (old @inventory).state(thing)
  spec wanted = rulebook.as_ordered(order, before)

  claim succeeds == (old @orders_left > 0 and before.place is not :away and wanted != before)
  claim if fails { identical(self, old self) } else { @orders_left == old @orders_left - 1 }

  claim if succeeds {
    result == Entry { day: @day, cause: :order, thing, before, after: wanted }
      and @inventory.journal == old @inventory.journal + [result]
      and @checkpoints == old @checkpoints + [(old self).checkpoint(:order(thing))]
  }

  claim identical(self, Hotel {
    ..old self,
    orders_left: @orders_left,
    inventory: @inventory,
    checkpoints: @checkpoints,
  })

  if @orders_left == 0 { fail Refusal.no_orders_left }
  after = order.applied_to(thing, @inventory.state(thing))
  @checkpoints.push(@checkpoint(:order(thing)))
  @orders_left -= 1
  @inventory.record(@day, :order, thing, after)
}

// Takes back today's latest decision that still stands, and returns it.
pub fn Hotel.undo(edit self) -> Decision {
  claim succeeds == not (old @checkpoints).is_empty()
  claim if fails { identical(self, old self) }

  claim if succeeds and (old @checkpoints).last() is some(last) {
    @checkpoints + [last] == old @checkpoints
      and result == last.decision
      and @stays == last.stays
      and @orders_left == last.orders_left
      and @inventory.journal == (old @inventory.journal)[..last.journal_size] + last.later_steps
      and @porters
        == if result is :assignment(id, before) {
          (old @porters).with_item_at(id, before)
        } else {
          old @porters
        }
  }

  claim identical(self, Hotel {
    ..old self,
    porters: @porters,
    stays: @stays,
    orders_left: @orders_left,
    inventory: @inventory,
    checkpoints: @checkpoints,
  })

  checkpoint = @checkpoints.pop() else fail Refusal.nothing_to_undo
  if checkpoint.decision is :assignment(id, before) { @porters[id] = before }
  @stays = checkpoint.stays
  @orders_left = checkpoint.orders_left
  @inventory.rewrite(checkpoint.journal_size, checkpoint.later_steps)
  checkpoint.decision
}

// Returns how tonight would go if nothing else changed.
pub fn Hotel.foretell(self) -> Outcome {
  var imagined = copy self
  imagined.pass_night()
}

pub data Outcome {
  night: Night,
  bills: List<Bill>,
  sent_on_to: List<Guest>,  // Those who had no room, and whose lost property went home.
  weather: List<Entry>,
  summoned: Porter?,             // The porter who came because another one struck the bell.
  reviewed_profit: Int? = none,  // The week's profit, if this night ended a week.
}

pub fn Outcome.takings(self) -> Int { @bills.sum(bill => bill.total) }

pub fn Outcome.breakfasts(self) -> Int { @bills.size * bills.breakfast_cost }

pub fn Outcome.wages(self) -> Int { @night.porters.size * bills.nightly_wage }

pub fn Outcome.profit(self) -> Int { @takings() - @breakfasts() - @wages() }

// Lets the porters work, settles the bills, sees the guests off and starts the next day.
pub fn Hotel.pass_night(edit self) -> Outcome {
  spec at_breakfast = old @inventory.journal + result.night.chores

  // The night log and the traces tell of the same night: the chores that are returned are the ones
  // that went into the journal, in that order, and it got no others.
  claim adds_no_chores(at_breakfast, @inventory.journal)
  claim result.night.porters == old @porters and result.night.stays == old @stays
  claim result.night.day == old @day
    and every chore in result.night.chores { chore.day == old @day }

  // Porters do what their habits call for, shift by shift, and neither more nor less.
  claim every chore in result.night.chores {
    chores.is_proper_chore(chore, old @porters, old @stays)
  }

  claim every id in 0..(old @porters).size { rulebook.chores_by(result.night.chores, id) <= 4 }
  claim rulebook.is_in_shift_order(result.night.chores)
  claim rulebook.nobody_stopped_early(
    old @inventory.journal,
    result.night.chores,
    old @porters,
    old @stays,
  )

  claim @day == old @day + 1 and @orders_left == 3 and @checkpoints.is_empty()

  // Guests judge things as the dawn shift left them, and by this night's chores alone.
  claim every bill in result.bills { bills.is_fair(bill, at_breakfast, result.night.chores) }

  // Each guest is billed once, and the till gets what they paid, less breakfasts and wages.
  claim result.bills.map(bill => bill.stay) == old @stays and @stays.is_empty()
  claim @till
    == old @till
      + result.bills.sum(bill => bill.total)
      - 4 * (old @stays).size
      - (old @porters).size

  // Every seventh night is followed by a review of what the till has gained since the last one.
  claim (result.reviewed_profit is not none) == (old @day % 7 == 0)
  claim (result.reviewed_profit else @week_profit) == old @week_profit + @till - old @till
  claim result.reviewed_profit is none or @week_profit == 0

  // Once the porters have stopped, only unlocking, departures and the weather change anything.
  claim every thing: Thing {
    @inventory.state(thing)
      == rulebook.after_morning(thing, state_after(at_breakfast, thing), old @stays)
  }

  claim rulebook.adds_morning_steps(at_breakfast, @inventory.journal, @day)

  // Only belongings leave. One whose owner had no room goes from the lobby, and is reported once.
  // Nothing else is reported.
  claim every thing: Thing {
    if rulebook.has_left(thing, at_breakfast, @inventory.journal) {
      any guest: Guest { guest.belonging == thing }
    }
  }

  claim every guest: Guest {
    result.sent_on_to.count(owner => owner == guest) == Int(
      rulebook.has_left(guest.belonging, at_breakfast, @inventory.journal)
        and (old @stays).all(stay => stay.guest != guest)
    )
  }

  claim every owner in result.sent_on_to {
    state_after(at_breakfast, owner.belonging).place is :on(:lobby) | :locked(:lobby)
  }

  // One porter comes if another struck the desk bell. Nobody else does, and nobody's post changes.
  claim (result.summoned is not none) == rulebook.is_bell_struck(result.night.chores, old @porters)
  claim @porters
    == if result.summoned is some(porter) { old @porters + [porter] } else { old @porters }

  night = chores.work_night(edit @inventory, @porters, @stays, @day)
  paid = @stays.map(stay => bills.bill_for(stay, @inventory, night.chores))

  @day += 1
  @orders_left = orders.each_day
  @checkpoints = []
  morning.unlock_cabinets(edit @inventory, @day)
  prove every one: Guest {
    every other: Guest { one == other or one.belonging != other.belonging }
  }

  sent_on_to = morning.see_off(edit @inventory, @stays, @day)
  @stays = []
  weather = morning.apply_weather(edit @inventory, @day)

  // One porter answers however often the bell was struck, or the staff would grow exponentially.
  summoned: Porter? = if was_bell_struck(night) { @ring() } else { none }

  var outcome = Outcome { night, bills: paid, sent_on_to, weather, summoned }
  @till += outcome.profit()
  @week_profit += outcome.profit()
  if guide.night_of_week(night.day) == guide.nights_in_week {
    outcome.reviewed_profit = replace(edit @week_profit, 0)
  }

  outcome
}

fn was_bell_struck(night: Night) -> Bool {
  night.chores.any(
    chore => chore.thing is :bell
      and chore.before.condition is not :ringing
      and chore.after.condition is :ringing
  )
}
