import ./house { whole_house }
import ./porters { Habit }
import ./things

test "the first three porters are the same in every game" (seed: Int) {
  var hotel = Hotel.new(seed)
  expect [hotel.ring().habit, hotel.ring().habit, hotel.ring().habit]
    == [Habit.carry_bags, :polish_wet, :water_shiny]
}

test "the bell never runs out of porters, and each has a name of their own" (seed: Int) {
  var hotel = Hotel.new(seed)
  for _ in 0..40 { _ = hotel.ring() }

  expect Set.of(hotel.porters.map(porter => porter.name)).size == 40
  expect Set.of(hotel.porters[..13].map(porter => porter.habit)).size == 13
  expect hotel.porters[13].name == "Hoist-2"
}

test "an assignment changes only what it names" {
  var hotel = Hotel.new(1)
  _ = hotel.ring()
  upstairs = Area.between(:third, :first)

  expect hotel.assign("hoist", none, :dawn)
    == Porter { name: "Hoist", habit: :carry_bags, area: whole_house, shift: :dawn }
  expect hotel.assign("hoist", upstairs, none)
    == Porter { name: "Hoist", habit: :carry_bags, area: upstairs, shift: :dawn }
  expect hotel.assign("buffle", upstairs, none) fails :no_such_porter(_)
}

test "a guest takes a room, and leaves their belonging in the lobby" {
  var hotel = Hotel.new(1)
  hotel.accept(:vole, :second)

  expect hotel.stays == [Stay { guest: :vole, floor: :second }]
  expect hotel.inventory.state(:carpetbag) == State { place: :on(:lobby), condition: :dusty }
  expect hotel.waiting().size == 3
  expect hotel.accept(:vole, :first) fails :not_at_desk(:vole)
}

test "each guest floor has two rooms, and the others have none" {
  var hotel = Hotel.new(1)
  hotel.accept(:vole, :first)
  hotel.accept(:bluster, :first)
  expect hotel.accept(:frond, each(:cellar, :lobby, :first, :attic)) fails :no_room(_)
}

test "a move frees the old room, and leaves the guest's place in the list and their belonging" {
  var hotel = Hotel.new(1)
  hotel.accept(:vole, :first)
  hotel.accept(:bluster, :first)
  _ = hotel.give_order(:carpetbag, :carry_to(:first))
  hotel.move(:vole, :third)

  expect hotel.stays
    == [Stay { guest: :vole, floor: :third }, Stay { guest: :bluster, floor: :first }]
  expect hotel.has_room(:first) and hotel.orders_left == 2
  expect hotel.inventory.state(:carpetbag).place == :on(:first)

  // The bag is no longer attended, so Hoist takes it to the new room, and it goes home from there.
  _ = hotel.ring()
  expect hotel.pass_night().bills[0].total == 10
  expect hotel.inventory.state(:carpetbag).place == :away
}

test "a cancellation returns the orders for a belonging that goes back out, and no others" {
  var hotel = Hotel.new(1)
  hotel.accept(:vole, :first)
  _ = hotel.give_order(:carpetbag, :carry_to(:attic))
  splashed = hotel.give_order(:cat, :splash)
  _ = hotel.give_order(:carpetbag, :lock)
  before = copy hotel

  expect hotel.cancel(:vole) == 2
  expect hotel.stays == [] and hotel.orders_left == 2
  expect hotel.inventory.journal == [splashed]
  expect hotel.inventory.state(:carpetbag).place == :away
  expect hotel.undo() == :cancellation(:vole) and hotel == before
}

test "a cancellation leaves lost property, and today's orders for it, alone" {
  var hotel = Hotel.new(7)
  hotel.accept(:vole, :first)
  _ = hotel.give_order(:carpetbag, :carry_to(:attic))
  for _ in 0..5 { _ = hotel.pass_night() }
  hotel.accept(:vole, :first)
  _ = hotel.give_order(:carpetbag, :carry_to(:lobby))
  before = copy hotel.inventory

  expect hotel.cancel(:vole) == 0
  expect hotel.stays == [] and hotel.orders_left == 2 and hotel.inventory == before
}

test "a guest who left this morning, and is booked and cancelled, keeps their earlier trace" {
  var seed = 0
  while not guests.callers_on(6, seed).has(guests.callers_on(5, seed)[0]) { seed += 1 }
  var hotel = Hotel.new(seed)
  for _ in 0..4 { _ = hotel.pass_night() }
  guest = hotel.waiting()[0]
  hotel.accept(guest, :first)
  _ = hotel.pass_night()
  morning_trace = hotel.inventory.trace_of(guest.belonging)
  hotel.accept(guest, :first)
  _ = hotel.cancel(guest)

  expect morning_trace.map(step => (step.day, step.cause is :departure)) == [(5, false), (6, true)]
  expect hotel.inventory.trace_of(guest.belonging) == morning_trace
}

test "guests leave with what's in the lobby or on their floor, and the rest stays until they return" {
  var hotel = Hotel.new(1)
  _ = hotel.assign(hotel.ring().name, Area.between(:lobby, :lobby), none)
  floor = each(Floor.first, Floor.third)
  hotel.accept(:vole, floor)
  hotel.accept(:bluster, :second)
  _ = hotel.pass_night()

  expect hotel.day == 2 and hotel.stays == []
  expect hotel.inventory.state(:helmet).place == :away
  expect hotel.inventory.state(:carpetbag).place
    == if floor is :first { :away } else { :on(:first) }

  while not hotel.waiting().has(:vole) { _ = hotel.pass_night() }
  hotel.accept(:vole, :first)
  expect hotel.inventory.state(:carpetbag).place
    == :on(if floor is :first { :lobby } else { :first })
}

test "there are three orders a day, and a pointless one isn't spent" {
  var hotel = Hotel.new(1)
  expect hotel.give_order(:fern, :splash) fails Refusal.already_done(:fern)
  expect hotel.give_order(:tuba, :lock) fails Refusal.not_here(:tuba)

  _ = hotel.give_order(:cat, :splash)
  _ = hotel.give_order(:cat, :carry_to(:attic))
  _ = hotel.give_order(:piano, :lock)
  expect hotel.inventory.state(:cat) == State { place: :on(:attic), condition: :wet }
  expect hotel.give_order(:cat, :lock) fails Refusal.no_orders_left
  expect hotel.foretell().night.day == 1

  _ = hotel.pass_night()
  expect hotel.orders_left == 3
}

test "a locked thing is safe from porters for one night, and still counts for a guest" {
  var hotel = Hotel.new(1)
  for _ in 0..2 { _ = hotel.ring() }
  hotel.accept(:frond, :second)
  _ = hotel.give_order(:fern, :carry_to(:second))
  _ = hotel.give_order(:fern, :lock)
  foretold = hotel.foretell()
  outcome = hotel.pass_night()

  expect outcome.takings() == 4 and outcome == foretold
  expect hotel.inventory.state(:fern) == State { place: :on(:second), condition: :wet }
}

test "each morning the attic wets and the cellar warms, and warmth fades elsewhere" {
  var hotel = Hotel.new(1)
  _ = hotel.give_order(:cat, :carry_to(:attic))
  _ = hotel.give_order(:piano, :carry_to(:cellar))
  _ = hotel.give_order(:kettle, :carry_to(:lobby))

  expect hotel.pass_night().weather.map(entry => (entry.thing, entry.after.condition))
    == [(Thing.kettle, things.Condition.dusty), (:cat, :wet), (:piano, :warm)]
}

test "a porter who strikes the desk bell summons another, who isn't paid for that night" {
  var hotel = Hotel.new(1)
  for _ in 0..13 {
    _ = hotel.assign(hotel.ring().name, Area.between(:attic, :attic), none)
  }

  for name in ["suds", "buffle", "clang"] {
    _ = hotel.assign(name, Area.between(:lobby, :lobby), none)
  }

  outcome = hotel.pass_night()

  expect outcome.summoned?.name == "Hoist-2" and hotel.porters.size == 14
  expect outcome.wages() == 13

  _ = hotel.give_order(:bell, :lock)
  expect hotel.pass_night().summoned is none and hotel.porters.size == 14
}

test "every seventh night is followed by a review of that week alone" {
  var hotel = Hotel.new(1)
  for profit in [-7, -14] {
    _ = hotel.ring()
    for _ in 0..6 { expect hotel.pass_night().reviewed_profit is none }
    expect hotel.pass_night().reviewed_profit == profit
  }
}
