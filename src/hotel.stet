// The state of a game, and the rules that it always keeps.
// Its parts have the day's decisions, undoing them, and the night.
import random
import ./bills
import ./chores { Night }
import ./guests { Day, Guest, Stay }
import ./guide
import ./house { Area, Floor, Shift }
import ./inventory { Entry, Inventory, adds_no_chores, has_no_gaps, is_extended, state_after }
import ./morning
import ./orders { Order }
import ./outcome { Outcome }
import ./porters { Agency, Porter }
import ./refusals { Refusal }
import ./rulebook
import ./things { State, Thing }

part hotel/day, hotel/undo, hotel/night, hotel/proofs

const opening_till = 30

pub type Hotel {
  pub readonly day: Day = 1,
  pub readonly till: Int = opening_till,  // It goes below zero if the hotel is in debt.
  pub readonly week_profit: Int = 0,
  pub readonly orders_left: Int = orders.each_day,
  pub readonly inventory: Inventory,
  pub readonly porters: List<Porter> = [],
  pub readonly stays: List<Stay> = [],
  // One for each of today's decisions that stands, oldest first.
  checkpoints: List<Checkpoint> = [],
  agency: Agency,
  seed: Int,
}
  // No floor has more guests than rooms. Nobody has two rooms, and so two bills.
  claim fits_the_rooms(@stays)

  // Only a booking or an undo gives a room to a guest who has none.
  claim every method except [accept, undo] {
    every stay in @stays { (old @stays).any(earlier => earlier.guest == stay.guest) }
  }

  // There are three orders a day, and only a new day or striking one out brings more.
  claim 0 <= @orders_left <= 3
  claim every method except [undo, cancel] { @orders_left <= old @orders_left or @day > old @day }

  // So no more than three of a day's orders ever stand in the traces.
  claim rulebook.orders_on(@day, @inventory.journal) + @orders_left == 3
  claim every entry in @inventory.journal { entry.day <= @day }

  // No porter ever leaves or changes habit.
  claim every method { all_stayed(old @porters, @porters) }

  // No past night or morning changes. Only undo and cancel take steps out of the journal, and only
  // those that the player put there today.
  claim every method except [undo, cancel] {
    is_extended(old @inventory.journal, @inventory.journal)
  }

  claim every method {
    rulebook.keeps_the_past(old @inventory.journal, @inventory.journal, old @day)
  }

  // Those steps come last, and only an arrival among them takes a thing in or out of the hotel.
  claim ends_in_pencil(@inventory.journal, @day)
  claim only_arrivals_enter(@inventory.journal)

  // Whatever is done, no chore is added that a habit didn't call for.
  claim every method {
    has_only_proper_chores(
      @inventory.journal,
      (old @inventory.journal).size,
      old @porters,
      old @stays,
    )
  }

  // A trace words a chore by its porter's habit, so that has to fit however old the chore is.
  claim every entry in @inventory.journal {
    if entry.cause is :chore(id, _) {
      id < @porters.size and rulebook.follows_habit(@porters[id].habit, entry.before, entry.after)
    }
  }

  // Porters do nothing by day.
  claim every method {
    @day > old @day or rulebook.keeps_the_past(@inventory.journal, old @inventory.journal, @day)
  }

  // Going back to a checkpoint keeps all of these rules.
  claim every checkpoint in @checkpoints { fits_the_rooms(checkpoint.stays) }
  claim every checkpoint in @checkpoints { fits_the_staff(checkpoint.decision, @porters) }
  claim fit_the_journal(@checkpoints, @inventory.journal, @day)

pub fn Hotel.new(seed: Int) -> Hotel {
  claim result.orders_left == 3 and result.porters.is_empty()
  claim result.day == 1 and result.week_profit == 0 and result.checkpoints.is_empty()

  var rng = random.new(seed)
  Hotel { inventory: Inventory.new(), agency: Agency.new(edit rng), seed }
}

pub fn Hotel.ring(edit self) -> Porter {
  claim @porters == old @porters + [result]
  claim result == @agency.porter((old @porters).size)
  claim identical(self, Hotel { ..old self, porters: @porters })

  porter = @agency.porter(@porters.size)
  @porters.push(porter)
  porter
}

// Returns today's callers who haven't been given a room.
pub fn Hotel.waiting(self) -> List<Guest> {
  guests.callers_on(@day, @seed).filter(guest => not @stays.any(stay => stay.guest == guest))
}

pub fn Hotel.has_room(self, floor: Floor) -> Bool {
  @stays.count(stay => stay.floor == floor) < floor.rooms
}

spec fn fits_the_rooms(stays: [Stay]) -> Bool {
  (every floor: Floor { stays.count(stay => stay.floor == floor) <= floor.rooms })
    and every guest: Guest { stays.count(stay => stay.guest == guest) <= 1 }
}

spec fn all_stayed(before: [Porter], after: [Porter]) -> Bool {
  before.size <= after.size and every id, porter in before {
    after[id].name == porter.name and after[id].habit == porter.habit
  }
}

spec fn ends_in_pencil(journal: [Entry], day: Int) -> Bool {
  every at, entry in journal {
    if rulebook.is_pencilled(entry, day) { rulebook.is_in_pencil(journal, at, day) }
  }
}

spec fn only_arrivals_enter(journal: [Entry]) -> Bool {
  every entry in journal {
    if entry.cause is :arrival | :order {
      entry.after.place is not :away and (entry.before.place is :away) == (entry.cause is :arrival)
    }
  }
}

spec fn has_only_proper_chores(
  journal: [Entry],
  from: Int,
  porters: [Porter],
  stays: [Stay],
) -> Bool {
  every at in from..journal.size {
    journal[at].cause is not :chore(_, _) or chores.is_proper_chore(journal[at], porters, stays)
  }
}
