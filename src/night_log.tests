import ./hotel { Hotel }
import ./house { Area }

// Returns a hotel with Hoist, Buffle and Drizzle, all in the lobby for the evening.
fn staffed_hotel() -> Hotel {
  var hotel = Hotel.new(1)
  for _ in 0..3 {
    _ = hotel.assign(hotel.ring().name, Area.between(:lobby, :lobby), none)
  }

  hotel
}

fn log_of(take hotel: Hotel) -> Text {
  var page = Page.new()
  write(edit page, hotel.pass_night().night)
  page.lines.join("\n")
}

test "a circular chore is told once, with a count of its laps" {
  var hotel = staffed_hotel()
  hotel.accept(:bluster, :first)

  expect log_of(hotel) == """
    NIGHT LOG, NIGHT 1
    The helmet, wet in the lobby:
      evening   Buffle polishes it until it shines.
                That sets off Drizzle, who waters it.
                Round it goes again, 3 times more.

    Out of actions: Buffle and Drizzle.
    Did nothing: Hoist.
    """
}

test "a chain is followed from one shift to the next" {
  var hotel = staffed_hotel()
  _ = hotel.assign("drizzle", none, :dawn)
  _ = hotel.assign("hoist", Area.between(:lobby, :third), :midnight)
  hotel.accept(:vole, :second)

  expect log_of(hotel) == """
    NIGHT LOG, NIGHT 1
    The fern, wet in the lobby:
      evening   Buffle polishes it until it shines.
      dawn      That sets off Drizzle, who waters it.

    The carpetbag, dusty in the lobby:
      midnight  Hoist carries it up to the first floor.
                Hoist carries it up to the second floor.

    """
}

expect log_of(Hotel.new(1)) == "NIGHT LOG, NIGHT 1\nNothing stirs."
