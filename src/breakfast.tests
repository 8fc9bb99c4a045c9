test "breakfast says what each guest found, and adds up the night" {
  var hotel = Hotel.new(1), page = Page.new()
  _ = hotel.ring()
  _ = hotel.ring()
  hotel.accept(:vole, :first)
  hotel.accept(:bluster, :second)
  hotel.accept(:frond, :third)
  write(edit page, hotel.pass_night())

  expect hotel.till == 30 + 5
  expect page.lines.join("\n") == """
    BREAKFAST
    Miss Vole is enchanted, and pays 10, including a tip of 4.
      +4  my carpetbag on my floor
      +2  no chores on my floor in the midnight shift
    Colonel Bluster sighs and pays 9.
      +9  my helmet shiny
      no  at least 2 chores on my floor (I counted 0)
    Dr Frond eats, glares and pays nothing.
      no  my orchid wet (it's shiny)
      no  the fern on my floor (it's in the lobby)

    Takings 19, breakfasts 12, wages 2: a profit of 5 crowns.
    """
}

test "the morning's news has lost property and the weather" {
  var hotel = Hotel.new(1), page = Page.new()
  hotel.accept(:vole, :first)
  _ = hotel.give_order(:carpetbag, :carry_to(:attic))
  _ = hotel.give_order(:cat, :carry_to(:cellar))
  _ = hotel.give_order(:kettle, :carry_to(:first))
  outcome = hotel.pass_night()
  write_news(edit page, outcome, hotel)

  expect page.lines.join("\n") == """
    Miss Vole leaves without the carpetbag, which is in the attic.
    Dust settles on the kettle, no longer warm.
    The boiler warms the cat.
    The roof leaks on the carpetbag.
    """
}

test "a review gives stars, and five of them win" {
  var page = Page.new()
  write_review(edit page, 60)
  expect page.lines[1..3] == [
    "The week ends with a profit of 60 crowns: 2 stars out of 5.",
    "  **...  \"Things are done here, and some of them were asked for.\"",
  ]

  write_review(edit page, 200)
  expect page.lines.count(line => line.starts_with("You have won.")) == 1
}
