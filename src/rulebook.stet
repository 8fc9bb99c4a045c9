// The rules of the house, written out again from the words that the player reads. Claims in the
// other modules hold the code to these, so the two mustn't share helpers.
import ./guests { Day, Guest, Need, Stay }
import ./house { Floor, Shift }
import ./inventory { Entry, state_after }
import ./orders { Order }
import ./porters { Habit, Porter }
import ./things { Condition, State, Thing }

// Says whether a thing is in the porter's area and sets off their habit.
pub spec fn has_work(porter: Porter, thing: Thing, state: State, stays: [Stay]) -> Bool {
  :on(floor) = state.place else return false
  Int(porter.area.low) <= Int(floor) <= Int(porter.area.high) and match porter.habit {
    :carry_bags => (thing.is_bag or state.condition is :bagged)
      and floor is not :attic
      and not any stay in stays { stay.floor == floor and stay.guest.belonging == thing }
    :polish_wet | :warm_wet => state.condition is :wet
    :water_shiny | :strike_shiny => state.condition is :shiny
    :wash_dusty => state.condition is :dusty
    :bag_ringing => state.condition is :ringing
    :dust_warm => state.condition is :warm
    :unwrap_bagged => state.condition is :bagged
    :lift_shiny => state.condition is :shiny and floor is not :attic
    :lift_warm => state.condition is :warm and floor is not :attic
    :lower_wet => state.condition is :wet and floor is not :cellar
    :lower_ringing => state.condition is :ringing and floor is not :cellar
  }
}

// Says whether a change is just what the habit does.
pub spec fn follows_habit(habit: Habit, before: State, after: State) -> Bool {
  match habit {
    :carry_bags | :lift_shiny | :lift_warm => is_carried(before, after, 1)
    :lower_wet | :lower_ringing => is_carried(before, after, -1)
    :polish_wet | :unwrap_bagged => after == State { ..before, condition: :shiny }
    :water_shiny | :wash_dusty => after == State { ..before, condition: :wet }
    :strike_shiny => after == State { ..before, condition: :ringing }
    :warm_wet => after == State { ..before, condition: :warm }
    :bag_ringing => after == State { ..before, condition: :bagged }
    :dust_warm => after == State { ..before, condition: :dusty }
  }
}

spec fn is_carried(before: State, after: State, flights: Int) -> Bool {
  before.place is :on(from)
    and after.place is :on(to)
    and Int(to) == Int(from) + flights
    and after.condition == before.condition
}

pub spec fn chores_by(entries: [Entry], id: Int) -> Int {
  entries.count(entry => entry.cause is :chore(porter, _) and porter == id)
}

// Returns the chores that had been done by the end of a shift.
pub spec fn done_by_end_of(shift: Shift, chores: [Entry]) -> [Entry] {
  chores.filter(chore => chore.cause is :chore(_, when) and Int(when) <= Int(shift))
}

// Says whether the evening's chores come first, then midnight's and then dawn's.
pub spec fn is_in_shift_order(chores: [Entry]) -> Bool {
  every shift: Shift { done_by_end_of(shift, chores).is_prefix_of(chores) }
}

// Says whether nothing sets a porter off, with things as the journal leaves them.
pub spec fn is_idle(journal: [Entry], porter: Porter, stays: [Stay]) -> Bool {
  every thing: Thing {
    not has_work(porter, thing, state_after(journal, thing), stays)
  }
}

// Says whether every porter ended their shift with no action left, or with nothing to use one on.
pub spec fn nobody_stopped_early(
  at_bedtime: [Entry],
  chores: [Entry],
  porters: [Porter],
  stays: [Stay],
) -> Bool {
  every id, porter in porters {
    chores_by(chores, id) == 4
      or is_idle(at_bedtime + done_by_end_of(porter.shift, chores), porter, stays)
  }
}

// Says whether a porter whose habit is to strike things got to the desk bell.
pub spec fn is_bell_struck(chores: [Entry], porters: [Porter]) -> Bool {
  any chore in chores {
    chore.thing is :bell
      and chore.cause is :chore(id, _)
      and porters.get(id)?.habit == :strike_shiny
  }
}

// Says whether a guest's need was met, given the journal at breakfast and that night's chores.
pub spec fn is_met(need: Need, stay: Stay, journal: [Entry], chores: [Entry]) -> Bool {
  own = stay.guest.belonging
  match need {
    :delivered => is_seen_on(stay.floor, state_after(journal, own))
    :lent(thing) => is_seen_on(stay.floor, state_after(journal, thing))
    :made(condition) => state_after(journal, own).condition == condition
    :near(condition) => has_something(stay.floor, condition, journal)
    :spared(condition) => not has_something(stay.floor, condition, journal)
    :quiet(shift) => not any chore in chores {
      chore.cause is :chore(_, when) and when == shift and is_heard_on(stay.floor, chore)
    }
    :bustle(wanted) => chores.count(chore => is_heard_on(stay.floor, chore)) >= wanted
    :passed(wanted) => handler_count(own, chores) >= wanted
  }
}

spec fn is_seen_on(floor: Floor, state: State) -> Bool {
  state.place == :on(floor) or state.place == :locked(floor)
}

pub spec fn has_something(floor: Floor, condition: Condition, journal: [Entry]) -> Bool {
  any thing: Thing {
    is_seen_on(floor, state_after(journal, thing))
      and state_after(journal, thing).condition == condition
  }
}

spec fn is_heard_on(floor: Floor, chore: Entry) -> Bool {
  (chore.before.place is :on(from) and from == floor)
    or (chore.after.place is :on(to) and to == floor)
}

pub spec fn has_handled(id: Int, thing: Thing, chores: [Entry]) -> Bool {
  any chore in chores {
    chore.thing == thing and chore.cause is :chore(porter, _) and porter == id
  }
}

// Counts each porter the first time that they handle the thing.
pub spec fn handler_count(thing: Thing, chores: [Entry]) -> Int {
  last = chores.last() else return 0
  earlier = chores[..chores.size - 1]
  is_first_time =
    last.thing == thing and last.cause is :chore(id, _) and not has_handled(id, thing, earlier)
  handler_count(thing, earlier) + Int(is_first_time)
}

// Returns what the journal gains when a belonging's owner takes a room.
pub spec fn brought_in(thing: Thing, journal: [Entry], day: Day) -> [Entry] {
  before = state_after(journal, thing)
  after = State { place: :on(:lobby), condition: thing.first_condition }
  if before.place is :away { [Entry { day, cause: :arrival, thing, before, after }] } else { [] }
}

// Returns the state that an order asks for, of a thing that's in the hotel.
pub spec fn as_ordered(order: Order, state: State) -> State {
  match order {
    :carry_to(floor) => State { ..state, place: :on(floor) }
    :splash => State { ..state, condition: :wet }
    :lock => if state.place is :on(floor) {
      State { ..state, place: :locked(floor) }
    } else {
      state
    }
  }
}

pub spec fn orders_on(day: Int, journal: [Entry]) -> Int {
  journal.count(entry => entry.day == day and entry.cause is :order)
}

// Says whether a step was the player's own doing, on this day.
pub spec fn is_pencilled(entry: Entry, day: Int) -> Bool {
  entry.day == day and entry.cause is :arrival | :order
}

// Says whether every step from this position on was.
pub spec fn is_in_pencil(journal: [Entry], from: Int, day: Int) -> Bool {
  every at, entry in journal { at < from or is_pencilled(entry, day) }
}

// Says whether every other step of one journal is in the same place in another.
pub spec fn keeps_the_past(one: [Entry], other: [Entry], day: Int) -> Bool {
  every at, entry in one {
    is_pencilled(entry, day) or (at < other.size and other[at] == entry)
  }
}

pub spec fn was_brought_in(thing: Thing, journal: [Entry], day: Int) -> Bool {
  any entry in journal {
    entry.thing == thing and entry.day == day and entry.cause is :arrival
  }
}

// Returns the journal once a belonging's owner has been sent back to the desk.
pub spec fn sent_back(thing: Thing, journal: [Entry], day: Int) -> [Entry] {
  if not was_brought_in(thing, journal, day) { return journal }
  journal.filter(entry => not (entry.thing == thing and is_pencilled(entry, day)))
}

// Returns how a thing starts the next day, given its state at breakfast.
pub spec fn after_morning(thing: Thing, state: State, stays: [Stay]) -> State {
  after_weather(after_departures(thing, after_unlocking(state), stays))
}

// Says whether all that a journal has gained is dated this morning, and names what really did it.
pub spec fn adds_morning_steps(before: [Entry], after: [Entry], day: Int) -> Bool {
  every at in before.size..after.size { after[at].day == day and is_morning_step(after[at]) }
}

spec fn is_morning_step(entry: Entry) -> Bool {
  entry.after != entry.before and match entry.cause {
    :unlocking => entry.after == after_unlocking(entry.before)
    :departure => entry.after == State { ..entry.before, place: :away }
    :weather => entry.after == after_weather(entry.before)
    :chore(_, _) | :arrival | :order => false
  }
}

pub spec fn after_unlocking(state: State) -> State {
  if state.place is :locked(floor) { State { ..state, place: :on(floor) } } else { state }
}

pub spec fn after_departures(thing: Thing, state: State, stays: [Stay]) -> State {
  is_posted = state.place == :on(:lobby) and any guest: Guest { guest.belonging == thing }
  is_taken = any stay in stays {
    stay.guest.belonging == thing and state.place == :on(stay.floor)
  }

  if is_posted or is_taken { State { ..state, place: :away } } else { state }
}

// Says whether the news has a line for a thing, given its state once the cabinets are unlocked.
pub spec fn is_sent_on(thing: Thing, state: State, stays: [Stay]) -> Bool {
  state.place == :on(:lobby)
    and (any guest: Guest { guest.belonging == thing })
    and every stay in stays { stay.guest.belonging != thing }
}

pub spec fn has_left(thing: Thing, before: [Entry], after: [Entry]) -> Bool {
  state_after(before, thing).place is not :away and state_after(after, thing).place is :away
}

pub spec fn after_weather(state: State) -> State {
  if is_seen_on(:attic, state) { return State { ..state, condition: :wet } }
  if is_seen_on(:cellar, state) { return State { ..state, condition: :warm } }
  fades = state.place is not :away and state.condition is :warm | :ringing
  if fades { State { ..state, condition: :dusty } } else { state }
}
