import ./commands { Verb }

fn replies(edit hotel: Hotel, lines: [Str]) -> Text {
  var said = ""
  for line in lines { said += answer(edit hotel, line).lines.join("\n") }
  said
}

test "the opening's advice earns a tip" {
  var hotel = Hotel.new(1)
  expect greet(hotel).join(" ").contains(`try "ring", then "accept vole 1", then "night"`)
  expect replies(edit hotel, ["ring", "accept vole 1", "night"]).contains("Miss Vole is enchanted")
}

test "help lists every command, and the rules give the limits" {
  var hotel = Hotel.new(1)
  verb = each(Verb.all)
  expect replies(edit hotel, ["help"]).contains("\n  {verb.usage()} ")
  expect replies(edit hotel, ["rules"]).contains("3 orders a day")
}

test "a line that's refused gets a reason, and changes nothing" {
  (line, reason) = each(
    ("accept vole", "Write it like this: accept GUEST FLOOR"),
    ("accept vole attic", "There's no free room in the attic."),
    ("assign hoist dawn", "No porter called \"hoist\" works here."),
    ("assign hoist noon", "\"noon\" isn't a floor or a shift."),
    ("splash fern", "It already is."),
    ("lock tuba", "The tuba isn't in the hotel."),
  )
  var hotel = Hotel.new(1)
  before = replies(edit hotel, ["look"])

  expect replies(edit hotel, [line]).contains(reason)
  expect replies(edit hotel, ["look"]) == before
}
