// What guests pay. They judge by what they find when the dawn shift ends, however it came about.
import ./guests { Need, Stay }
import ./house { Floor, Shift }
import ./inventory { Entry, Inventory }
import ./rulebook
import ./things { Condition, Place, Thing }

// Money is in whole crowns.
pub const tip = 4  // A guest adds this if every need was met.
pub const breakfast_cost = 4
pub const nightly_wage = 1

// What a direct order can do by itself pays less than what takes porters.
pub table fee(need: Need) -> Size {
  :spared(_) or :quiet(_) => 2
  :delivered or :lent(_)  => 4
  :near(_) or :made(:wet) => 5
  :bustle(_)              => 7
  :made(_) or :passed(_)  => 9
}

// What a guest saw when they looked into a need.
pub type Finding = place(Place) | condition(Condition) | example(Thing?) | count(Int)

pub data Verdict { need: Need, is_met: Bool, finding: Finding }

pub data Bill { stay: Stay, verdicts: List<Verdict>, total: Int }

pub fn bill_for(stay: Stay, inventory: Inventory, chores: [Entry]) -> Bill {
  claim result.stay == stay
  claim result.verdicts == stay.guest.needs.map(need => judge(need, stay, inventory, chores))
  claim is_fair(result, inventory.journal, chores)

  // Nobody pays for a stay in which nothing went right, and the hotel never pays a guest.
  claim (result.total == 0) == result.verdicts.all(verdict => not verdict.is_met)
  claim result.total >= 0

  verdicts = stay.guest.needs.map(need => judge(need, stay, inventory, chores))
  met = verdicts.filter(verdict => verdict.is_met)
  extra = if met.size == verdicts.size { tip } else { 0 }
  Bill { stay, verdicts, total: met.sum(verdict => fee(verdict.need)) + extra }
}

// Says whether a bill charges for just the needs that were met, given the journal at breakfast and
// that night's chores.
pub spec fn is_fair(bill: Bill, journal: [Entry], chores: [Entry]) -> Bool {
  bill.verdicts.map(verdict => verdict.need) == bill.stay.guest.needs
    and bill.total == owed(bill.verdicts)
    and every verdict in bill.verdicts {
      verdict.is_met == rulebook.is_met(verdict.need, bill.stay, journal, chores)
    }
}

spec fn owed(verdicts: [Verdict]) -> Int {
  verdicts.sum(verdict => if verdict.is_met { fee(verdict.need) } else { 0 })
    + if verdicts.all(verdict => verdict.is_met) { 4 } else { 0 }
}

fn judge(need: Need, stay: Stay, inventory: Inventory, chores: [Entry]) -> Verdict {
  claim result.need == need
  claim result.is_met == rulebook.is_met(need, stay, inventory.journal, chores)

  own = stay.guest.belonging
  match need {
    :delivered | :lent(_) => {
      place = inventory.state(if need is :lent(thing) { thing } else { own }).place
      Verdict { need, is_met: place.floor() == stay.floor, finding: :place(place) }
    }
    :made(wanted) => {
      condition = inventory.state(own).condition
      Verdict { need, is_met: condition == wanted, finding: :condition(condition) }
    }
    :near(condition) | :spared(condition) => {
      example = example_of(condition, stay.floor, inventory)
      Verdict {
        need,
        is_met: (example is none) == (need is :spared(_)),
        finding: :example(example),
      }
    }
    :quiet(shift) => {
      count = chores.count(chore => touches(chore, stay.floor) and is_during(chore, shift))
      Verdict { need, is_met: count == 0, finding: :count(count) }
    }
    :bustle(wanted) => {
      count = chores.count(chore => touches(chore, stay.floor))
      Verdict { need, is_met: count >= wanted, finding: :count(count) }
    }
    :passed(wanted) => {
      count = handlers_of(own, chores)
      Verdict { need, is_met: count >= wanted, finding: :count(count) }
    }
  }
}

fn example_of(condition: Condition, floor: Floor, inventory: Inventory) -> Thing? {
  claim (result is not none) == rulebook.has_something(floor, condition, inventory.journal)

  inventory.things_on(floor).first_where(thing => inventory.state(thing).condition == condition)
}

// Carrying a thing is heard on both floors.
fn touches(chore: Entry, floor: Floor) -> Bool {
  chore.before.place == :on(floor) or chore.after.place == :on(floor)
}

fn is_during(chore: Entry, shift: Shift) -> Bool {
  chore.cause is :chore(_, when) and when == shift
}

fn handlers_of(thing: Thing, chores: [Entry]) -> Int {
  claim result == rulebook.handler_count(thing, chores)

  var handlers = Set<Size>()
  for at, chore in chores {
    invariant every id: Size {
      handlers.has(id) == rulebook.has_handled(id, thing, chores[..at])
    }

    if chore.thing == thing and chore.cause is :chore(id, _) { handlers.add(id) }
  }

  handlers.size
}
