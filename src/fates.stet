// What tonight would do to one thing, and why its chain of work would stop where it does.
import ./chores { Night }
import ./hotel { Hotel }
import ./house { Floor, whole_house }
import ./inventory { Entry }
import ./orders { Objection }
import ./porters { Porter }
import ./things { State, Thing }

// Why a porter leaves a thing alone, though it would set off their habit.
pub type Excuse = other_floors | shift_over | out_of_actions

pub data Bystander { id: Size, excuse: Excuse }

pub data Fate {
  night: Night,
  chain: List<Entry>,
  end: State,  // As the dawn shift leaves it, before the morning changes anything.
  bystanders: List<Bystander>,
}

pub fn foretell(hotel: Hotel, thing: Thing) -> Fate {
  start = hotel.inventory.state(thing)
  if start.place is :away { fail Objection.not_here(thing) }

  night = hotel.foretell().night
  chain = night.chores.filter(chore => chore.thing == thing)
  end = chain.last()?.after else start
  Fate { night, chain, end, bystanders: bystanders_of(thing, end, chain.last(), night) }
}

fn bystanders_of(thing: Thing, end: State, last_chore: Entry?, night: Night) -> List<Bystander> {
  :on(floor) = end.place else return []
  var found = List<Bystander>()
  for id, porter in night.porters {
    if chores.reaction(Porter { ..porter, area: whole_house }, thing, end, night.stays)
        is not none {
      found.push(Bystander { id, excuse: excuse_for(porter, floor, last_chore) })
    }
  }

  found
}

fn excuse_for(porter: Porter, floor: Floor, last_chore: Entry?) -> Excuse {
  if not porter.area.covers(floor) { return :other_floors }
  if last_chore?.cause is some(:chore(_, shift)) and Int(shift) > Int(porter.shift) {
    return :shift_over
  }

  // The thing lay like this when their shift ended, and a habit is unbreakable.
  :out_of_actions
}
