// How porters work through a night.
import ./guests { Stay }
import ./house { Floor, Shift }
import ./inventory { Entry, Inventory }
import ./porters { Habit, Porter }
import ./rulebook { chores_by, done_by_end_of, follows_habit, has_work, is_idle }
import ./things { Condition, State, Thing }

pub const actions_each_shift = 4

type Trigger = unattended_bag | anything(Condition)
type Action = carry_up | carry_down | make(Condition)

table workings(habit: Habit) -> (Trigger, Action) {
  :carry_bags    => (:unattended_bag, :carry_up)
  :polish_wet    => (:anything(:wet), :make(:shiny))
  :water_shiny   => (:anything(:shiny), :make(:wet))
  :wash_dusty    => (:anything(:dusty), :make(:wet))
  :strike_shiny  => (:anything(:shiny), :make(:ringing))
  :lift_shiny    => (:anything(:shiny), :carry_up)
  :lower_wet     => (:anything(:wet), :carry_down)
  :warm_wet      => (:anything(:wet), :make(:warm))
  :bag_ringing   => (:anything(:ringing), :make(:bagged))
  :lift_warm     => (:anything(:warm), :carry_up)
  :dust_warm     => (:anything(:warm), :make(:dusty))
  :unwrap_bagged => (:anything(:bagged), :make(:shiny))
  :lower_ringing => (:anything(:ringing), :carry_down)
}

fn is_attended(thing: Thing, floor: Floor, stays: [Stay]) -> Bool {
  stays.any(stay => stay.guest.belonging == thing and stay.floor == floor)
}

// Returns what the porter would make of a thing in this state, or none if it doesn't set them off.
pub fn reaction(porter: Porter, thing: Thing, state: State, stays: [Stay]) -> State? {
  claim (result is not none) == has_work(porter, thing, state, stays)
  claim if result is some(after) { follows_habit(porter.habit, state, after) }

  :on(floor) = state.place else return none
  if not porter.area.covers(floor) { return none }

  (trigger, action) = workings(porter.habit)
  is_triggered = match trigger {
    :unattended_bag =>
      (thing.is_bag or state.condition is :bagged) and not is_attended(thing, floor, stays)
    :anything(condition) => state.condition == condition
  }

  if not is_triggered { return none }
  match action {
    :carry_up => State { ..state, place: :on(try floor.above()) }
    :carry_down => State { ..state, place: :on(try floor.below()) }
    :make(condition) => State { ..state, condition }
  }
}

data Chore { thing: Thing, after: State }

// A porter goes for whatever was disturbed last, which is what keeps a chain of work going.
fn next_chore(inventory: Inventory, porter: Porter, stays: [Stay]) -> Chore? {
  claim match result {
    some(chore) => has_work(porter, chore.thing, inventory.state(chore.thing), stays)
      and follows_habit(porter.habit, inventory.state(chore.thing), chore.after)
    none => is_idle(inventory.journal, porter, stays)
  }

  Thing.all
    .filter_map(thing => Chore {
      thing,
      after: try reaction(porter, thing, inventory.state(thing), stays),
    })
    .max_by(chore => inventory.freshness(chore.thing))
}

pub spec fn is_proper_chore(entry: Entry, porters: [Porter], stays: [Stay]) -> Bool {
  entry.cause is :chore(id, shift)
    and id < porters.size
    and porters[id].shift == shift
    and has_work(porters[id], entry.thing, entry.before, stays)
    and follows_habit(porters[id].habit, entry.before, entry.after)
}

spec fn are_proper_chores(
  entries: [Entry],
  porters: [Porter],
  stays: [Stay],
  day: Int,
  shift: Shift,
) -> Bool {
  every entry in entries {
    is_proper_chore(entry, porters, stays)
      and entry.day == day
      and entry.cause is :chore(_, when)
      and when == shift
  }
}

// What happened in one night, and who was there.
pub data Night { day: Int, porters: List<Porter>, stays: List<Stay>, chores: List<Entry> }

// Returns who did one of a night's chores, and when.
pub fn porter_and_shift(chore: Entry) -> (Size, Shift) {
  :chore(id, shift) = chore.cause else panic("a night holds only chores")
  (id, shift)
}

// Returns, for each porter, the thing that each of their actions was spent on, in order.
pub fn Night.actions_by_porter(self) -> List<List<Thing>> {
  var actions = List.filled(@porters.size, List<Thing>())
  for chore in @chores {
    (id, _) = porter_and_shift(chore)
    actions[id].push(chore.thing)
  }

  actions
}

pub fn work_night(edit inventory: Inventory, porters: [Porter], stays: [Stay], day: Int) -> Night {
  claim terminates
  claim result.day == day and result.porters == porters and result.stays == stays
  claim inventory.journal == old inventory.journal + result.chores
  claim every entry in result.chores { is_proper_chore(entry, porters, stays) and entry.day == day }
  claim every id in 0..porters.size { chores_by(result.chores, id) <= 4 }
  claim rulebook.is_in_shift_order(result.chores)
  claim rulebook.nobody_stopped_early(old inventory.journal, result.chores, porters, stays)

  evening = work_shift(edit inventory, porters, stays, day, :evening)
  midnight = work_shift(edit inventory, porters, stays, day, :midnight)
  dawn = work_shift(edit inventory, porters, stays, day, :dawn)
  Night { day, porters, stays, chores: evening + midnight + dawn }
}

// The porters on a shift take turns, in the order they were hired, until none of them can act.
// Returns the entries that this adds to the journal.
fn work_shift(
  edit inventory: Inventory,
  porters: [Porter],
  stays: [Stay],
  day: Int,
  shift: Shift,
) -> List<Entry> {
  claim terminates
  claim inventory.journal == old inventory.journal + result
  claim are_proper_chores(result, porters, stays, day, shift)
  claim every id, porter in porters {
    chores_by(result, id) <= if porter.shift == shift { 4 } else { 0 }
  }

  claim every other: Shift {
    done_by_end_of(other, result) == if Int(shift) <= Int(other) { result } else { [] }
  }

  // Nobody on the shift stops early with work in sight.
  claim every id, porter in porters {
    if porter.shift == shift {
      chores_by(result, id) == 4 or is_idle(inventory.journal, porter, stays)
    }
  }

  var actions_left = porters.map(porter => allowance(porter, shift)), done = List<Entry>()
  loop {
    decreases actions_left.sum()
    invariant is_accounted_for(done, actions_left, porters, shift)

    round = work_round(edit inventory, edit actions_left, porters, stays, day, shift)
    if round.is_empty() { return done }
    done.append(round)
  }
}

fn allowance(porter: Porter, shift: Shift) -> Size {
  if porter.shift == shift { actions_each_shift } else { 0 }
}

spec fn is_accounted_for(
  done: [Entry],
  actions_left: [Size],
  porters: [Porter],
  shift: Shift,
) -> Bool {
  actions_left.size == porters.size and every id, porter in porters {
    chores_by(done, id) + actions_left[id] == allowance(porter, shift)
  }
}

// Gives each porter who has an action left one turn.
fn work_round(
  edit inventory: Inventory,
  edit actions_left: List<Size>,
  porters: [Porter],
  stays: [Stay],
  day: Int,
  shift: Shift,
) -> List<Entry> {
  proved require actions_left.size == porters.size
  proved require every id, porter in porters { actions_left[id] == 0 or porter.shift == shift }
  claim inventory.journal == old inventory.journal + result
  claim are_proper_chores(result, porters, stays, day, shift)
  claim actions_left.size == porters.size
  claim actions_left.sum() + result.size == (old actions_left).sum()
  claim every id, left in actions_left { left + chores_by(result, id) == (old actions_left)[id] }
  claim if result.is_empty() {
    every id, porter in porters {
      actions_left[id] == 0 or is_idle(inventory.journal, porter, stays)
    }
  }

  var done = List<Entry>()
  for id, porter in porters {
    // Until somebody acts nothing changes, so everyone who has passed still has nothing to do.
    invariant if done.is_empty() {
      every other in 0..id {
        actions_left[other] == 0 or is_idle(inventory.journal, porters[other], stays)
      }
    }

    if actions_left[id] == 0 { continue }
    chore = next_chore(inventory, porter, stays) else continue
    actions_left[id] -= 1
    done.push(inventory.record(day, :chore(id, shift), chore.thing, chore.after))
  }

  done
}
