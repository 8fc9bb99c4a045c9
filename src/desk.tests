import ./commands { Verb }
import ./house { Floor, Shift }
import ./things { Thing }

fn replies(edit hotel: Hotel, lines: [Str]) -> Text {
  var said = ""
  for line in lines { said += answer(edit hotel, line).lines.join("\n") }
  said
}

test "the opening's advice earns a tip" {
  var hotel = Hotel.new(1)
  expect greet(hotel).join(" ").contains(`try "ring", then "accept vole 1", then "night"`)
  expect replies(edit hotel, ["ring", "accept vole 1", "night"]).contains("Miss Vole is enchanted")
}

test "help lists every command, and the rules give the limits" {
  var hotel = Hotel.new(1)
  verb = each(Verb.all)
  expect replies(edit hotel, ["help"]).contains("\n  {verb.usage()} ")
  expect replies(edit hotel, ["rules"]).contains("3 orders a day")
}

test "a line that's refused gets a reason, and changes nothing" {
  (line, reason) = each(
    ("accept vole", "Write it like this: accept GUEST FLOOR"),
    ("accept vole attic", "There's no free room in the attic."),
    ("assign hoist dawn", "No porter called \"hoist\" works here."),
    ("assign hoist noon", "\"noon\" isn't a floor or a shift."),
    ("splash fern", "It already is."),
    ("lock tuba", "The tuba isn't in the hotel."),
  )
  var hotel = Hotel.new(1)
  before = replies(edit hotel, ["look"])

  expect replies(edit hotel, [line]).contains(reason)
  expect replies(edit hotel, ["look"]) == before
}

type Move =
  | ring
  | assign(porter: u8, Floor, Floor, Shift)
  | accept(caller: u8, Floor)
  | carry(Thing, Floor)
  | splash(Thing)
  | lock(Thing)
  | trace(Thing)
  | ask(Verb)
  | noise(Text)
  | night

fn Move.line(self, hotel: Hotel) -> Text {
  match self {
    :ring => "ring"
    :assign(porter, low, high, shift) => "assign {hotel.porters.get(porter % 14)?.name else "nobody"} {low.name}-{high.name} {shift.name}"
    :accept(caller, floor) =>
      "accept {hotel.waiting().get(caller % 4)?.name else "vole"} {floor.name}"
    :carry(thing, floor) => "carry {thing.name} {floor.name}"
    :splash(thing) => "splash {thing.name}"
    :lock(thing) => "lock {thing.name}"
    :trace(thing) => "trace {thing.name}"
    :ask(verb) => verb.name
    :noise(text) => text
    :night => "night"
  }
}

type Rings = Int where 0 <= it <= 15

test "in any game, the map shows each thing once, on the floor where its trace ends" (
  seed: Int,
  rings: Rings,
  moves: List<Move>,
) {
  var hotel = Hotel.new(seed)
  for _ in 0..rings { _ = hotel.ring() }
  for move in moves {
    line = move.line(hotel)
    lines = answer(edit hotel, line).lines
    expect lines.all(each => not each.has('\n'))
    if move is not :noise(_) {
      expect lines.size > 0 and lines.all(each => each.char_count() < 80)
    }
  }

  // The map starts after three lines of heading, and ends at the first gap.
  page = answer(edit hotel, "look").lines
  var floor = Floor.attic, shown = List<(Thing, Floor)>()
  for row in page[3..page.find("") else panic("a reply ends with a gap")] {
    for word in row.replace(",", "").words() {
      floor = Floor.from_name(word) else floor
      if Thing.from_name(word) is some(thing) { shown.push((thing, floor)) }
    }
  }

  for thing in Thing.all {
    place = hotel.inventory.trace_of(thing).last()?.after.place else thing.first_place
    expect shown.filter(each => each.0 == thing)
      == if place.floor() is some(only) { [(thing, only)] } else { [] }
  }
}
