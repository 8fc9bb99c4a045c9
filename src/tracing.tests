import ./orders

fn trace_text(hotel: Hotel, thing: Thing) -> Text {
  var page = Page.new()
  write(edit page, hotel, thing)
  page.lines.join("\n")
}

test "a belonging is traced from its arrival to its departure" {
  var hotel = Hotel.new(1)
  _ = hotel.ring()
  expect trace_text(hotel, :carpetbag) == "The carpetbag has never been in the hotel."

  hotel.accept(:vole, :second)
  _ = hotel.pass_night()
  expect trace_text(hotel, :carpetbag) == """
    TRACE OF THE CARPETBAG
      day 1              Its owner leaves it in the lobby, dusty.
      night 1, evening   Hoist carries it up to the first floor.
      night 1, evening   Hoist carries it up to the second floor.
      day 2              It goes home from the second floor.
    It's now out of the hotel, and dusty.
    """
}

expect trace_text(Hotel.new(1), :cat) == """
  TRACE OF THE CAT
  It came with the hotel, shiny on the first floor.
  It's now on the first floor, and shiny.
  """

test "the housekeeper's work is traced too" {
  var hotel = Hotel.new(1)
  for order in [orders.Order.carry_to(:third), :lock, :splash] { _ = hotel.give_order(:cat, order) }
  _ = hotel.pass_night()

  expect trace_text(hotel, :cat) == """
    TRACE OF THE CAT
    It came with the hotel, shiny on the first floor.
      day 1              Mrs Plumb carries it to the third floor.
      day 1              Mrs Plumb locks it in the glass cabinet on the third
                         floor.
      day 1              Mrs Plumb empties a jug over it.
      day 2              Mrs Plumb lets it out of the cabinet.
    It's now on the third floor, and wet.
    """
}
