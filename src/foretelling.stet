// Foretells what tonight would do to one thing, and why its chain of work would stop where it does.
import ./chores { Night }
import ./hotel { Hotel }
import ./house { Floor, Shift, whole_house }
import ./inventory { Entry, state_after }
import ./porters { Porter }
import ./refusals { Refusal }
import ./rulebook
import ./things { State, Thing }

// Why a porter leaves a thing alone, though it would set off their habit.
pub type Excuse = other_floors | shift_over | out_of_actions

pub data Bystander { id: Size, excuse: Excuse }

pub data Foretelling {
  night: Night,
  chain: List<Entry>,
  end: State,  // As the dawn shift leaves it, before the morning changes anything.
  bystanders: List<Bystander>,
}

pub fn of_thing(hotel: Hotel, thing: Thing) -> Foretelling {
  claim succeeds == (hotel.inventory.state(thing).place is not :away)
  claim if succeeds {
    result.night == hotel.foretell().night
      and result.chain == result.night.chores.filter(chore => chore.thing == thing)
      and result.end == state_after(hotel.inventory.journal + result.night.chores, thing)
  }

  // Nobody is said to run out of actions who would have one left.
  claim if succeeds {
    every bystander in result.bystanders {
      if bystander.excuse is :out_of_actions {
        rulebook.chores_by(result.night.chores, bystander.id) == 4
      }
    }
  }

  start = hotel.inventory.state(thing)
  if start.place is :away { fail Refusal.not_here(thing) }

  night = hotel.foretell().night
  chain = night.chores.filter(chore => chore.thing == thing)
  end = chain.last()?.after else start
  proof ends_as_last_handled(hotel.inventory.journal, night.chores, thing)
  Foretelling { night, chain, end, bystanders: bystanders_of(thing, end, chain.last(), night) }
}

fn bystanders_of(thing: Thing, end: State, last_chore: Entry?, night: Night) -> List<Bystander> {
  claim every bystander in result {
    bystander.id < night.porters.size
      and (bystander.excuse is :out_of_actions)
        == (rulebook.has_work(night.porters[bystander.id], thing, end, night.stays)
          and not is_later(last_chore, night.porters[bystander.id].shift))
  }

  :on(floor) = end.place else return []
  var found = List<Bystander>()
  for id, porter in night.porters {
    if chores.reaction(Porter { ..porter, area: whole_house }, thing, end, night.stays)
        is not none {
      found.push(Bystander { id, excuse: excuse_for(porter, floor, last_chore) })
    }
  }

  found
}

fn excuse_for(porter: Porter, floor: Floor, last_chore: Entry?) -> Excuse {
  if not porter.area.covers(floor) { return :other_floors }
  if last_chore?.cause is some(:chore(_, shift)) and Int(shift) > Int(porter.shift) {
    return :shift_over
  }

  // The thing lay like this when their shift ended, and a habit is unbreakable.
  :out_of_actions
}

spec fn is_later(chore: Entry?, shift: Shift) -> Bool {
  chore?.cause is some(:chore(_, when)) and Int(when) > Int(shift)
}

// A thing stays as its last chore left it, from the end of that shift on.
proof fn ends_as_last_handled(journal: [Entry], done: [Entry], thing: Thing) {
  require every entry in done { entry.cause is :chore(_, _) }

  spec last = done.filter(chore => chore.thing == thing).last()
  spec end = last?.after else state_after(journal, thing)

  claim state_after(journal + done, thing) == end
  claim every shift: Shift {
    is_later(last, shift)
      or state_after(journal + rulebook.done_by_end_of(shift, done), thing) == end
  }

  if done.size > 0 { ends_as_last_handled(journal, done[..done.size - 1], thing) }
}
