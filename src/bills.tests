import ./guests { Guest }
import ./placing { inventory_with }
import ./things { State }

fn Bill.met(self) -> List<Need> {
  @verdicts.filter(verdict => verdict.is_met).map(verdict => verdict.need)
}

fn carried(
  thing: Thing,
  from: Floor,
  to: Floor,
  porter: Size = 0,
  shift: Shift = :evening,
) -> Entry {
  before = State { place: :on(from), condition: :dusty }
  Entry {
    day: 1,
    cause: :chore(porter, shift),
    thing,
    before,
    after: State { ..before, place: :on(to) },
  }
}

fn on_second(guest: Guest, states: [(Thing, Floor, Condition)], chores: [Entry] = []) -> Bill {
  bill_for(Stay { guest, floor: :second }, inventory_with(states), chores)
}

test "a guest pays for each need that was met, and tips if they all were" {
  expect on_second(:ague, [(:satchel, :lobby, :warm), (:cat, :second, :wet)]).total == 0
  expect on_second(:ague, [(:satchel, :third, :wet)]).met() == [:spared(:wet)]
  expect on_second(:ague, [(:satchel, :second, :wet), (:cat, :second, :warm)]).total == 4 + 5
  expect on_second(:ague, [(:satchel, :second, :warm)]).total == 4 + 5 + 2 + 4
}

test "a belonging's condition counts wherever it is, and a loan has to be on the guest's floor" {
  expect on_second(:frond, [(:orchid, :attic, :wet), (:fern, :first, :wet)]).met() == [:made(:wet)]
  expect on_second(:frond, [(:orchid, :second, :shiny), (:fern, :second, :wet)]).met()
    == [:lent(:fern)]
}

fn is_quiet(chore: Entry) -> Bool { on_second(:vole, [], [chore]).met() == [:quiet(:midnight)] }

test "quiet is broken by a chore that starts or ends on the floor, in that shift alone" {
  expect not is_quiet(carried(:cat, :first, :second, shift: :midnight))
  expect not is_quiet(carried(:cat, :second, :third, shift: :midnight))
  expect is_quiet(carried(:cat, :first, :second, shift: :dawn))
  expect is_quiet(carried(:cat, :lobby, :first, shift: :midnight))
}

test "bustle counts the whole night's chores on the floor" {
  chores = [
    carried(:cat, :first, :second),
    carried(:fern, :lobby, :first),
    carried(:cat, :second, :third, shift: :dawn),
  ]
  expect on_second(:bluster, [], chores[..2]).met() == []
  expect on_second(:bluster, [], chores).met() == [:bustle(2)]
}

test "a porter who handles a belonging twice counts once" {
  chores = [
    carried(:egg, :lobby, :first, 0),
    carried(:egg, :first, :second, 0),
    carried(:cat, :first, :lobby, 1),
    carried(:egg, :second, :third, 2),
  ]

  expect on_second(:gander, [], chores[..3]).met() == []
  expect on_second(:gander, [], chores).met() == [:passed(2)]
}
