import ./house { whole_house }
import ./porters { Habit }

test "the first three porters are the same in every game" (seed: Int) {
  var hotel = Hotel.new(seed)
  expect [hotel.ring().habit, hotel.ring().habit, hotel.ring().habit]
    == [Habit.carry_bags, :polish_wet, :water_shiny]
}

test "the bell never runs out of porters, and each has a name of their own" (seed: Int) {
  var hotel = Hotel.new(seed)
  for _ in 0..40 { _ = hotel.ring() }

  expect Set.of(hotel.porters.map(porter => porter.name)).size == 40
  expect Set.of(hotel.porters[..13].map(porter => porter.habit)).size == 13
  expect hotel.porters[13].name == "Hoist-2"
}

test "an assignment changes only what it names" {
  var hotel = Hotel.new(1)
  _ = hotel.ring()
  upstairs = Area.between(:third, :first)

  expect hotel.assign("hoist", none, :dawn)
    == Porter { name: "Hoist", habit: :carry_bags, area: whole_house, shift: :dawn }
  expect hotel.assign("hoist", upstairs, none)
    == Porter { name: "Hoist", habit: :carry_bags, area: upstairs, shift: :dawn }
  expect hotel.assign("buffle", upstairs, none) fails :no_such_porter(_)
}
