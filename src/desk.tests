import random
import ./commands { Verb }
import ./drawing { draw, likely_line }
import ./guests { Guest }
import ./house { Area }
import ./reading
import ./things { Thing }
import ./typing { Line }

fn answers(edit hotel: Hotel, lines: [Str]) -> Text {
  var said = ""
  for line in lines { said += answer(edit hotel, line).lines.join("\n") }
  said
}

test "the opening's advice earns a tip" {
  var hotel = Hotel.new(1)
  expect greet(hotel).join(" ").contains(`try "ring", then "accept vole 1", then "night"`)
  expect answers(edit hotel, ["ring", "accept vole 1", "night"]).contains("Miss Vole is enchanted")
}

test "a later shift gives Buffle the last word" {
  var hotel = Hotel.new(7)
  _ = answers(edit hotel, ["ring", "ring", "ring", "accept vole 1", "accept bluster 2"])
  expect answers(edit hotel, ["assign buffle dawn"]) == "Buffle has the dawn shift: all floors.\n"
  expect answers(edit hotel, ["night"]).contains("+9  my helmet shiny")
}

const readme: [u8] = embed "../README.md"

test "the README's first day runs as shown, in order" {
  text = readme.utf8() else panic("README.md should be UTF-8")
  (_, some(rest)) = text.cut_text("### A first day\n") else panic("the example has moved")
  example = rest.cut_text("\n#").0.lines().filter_map(line => line.strip_prefix("    "))
  expect example.size > 0

  var hotel = Hotel.new(7), unread = List<Text>()
  for line in example {
    if line.strip_prefix("> ") is some(typed) {
      unread = answer(edit hotel, typed).lines
    } else {
      at = unread.find(line) else panic("the reply doesn't go on to say: {line}")
      unread = unread.split_off(at + 1)
    }
  }
}

test "help lists every command, and the rules give the limits" {
  var hotel = Hotel.new(1)
  verb = each(Verb.all)
  expect answers(edit hotel, ["help"]).contains("\n  {verb.usage()} ")
  expect answers(edit hotel, ["rules"]).contains("3 orders a day: carry, splash or lock.")
}

test "a refusal describes its command in the same words as help" {
  var hotel = Hotel.new(1)
  verb = each(Verb.all.filter(each => each is not :help))  // Nothing after `help` is refused.

  rows = reading.items(answer(edit hotel, "help").lines)
  [description] = rows.filter_map(row => row.strip_prefix("{verb.usage()} "))
    else panic("help should have one row for {verb.name}")

  expect reading.unwrapped(answer(edit hotel, "{verb.name} 1 2 3 1").lines)
    == ["Write it like this: {verb.usage()} ({description.trim()})", ""]
}

test "help and the rules tell of cancelling, and of undoing it" {
  var hotel = Hotel.new(1)
  expect answers(edit hotel, ["help"]).contains(
    "give a guest another room\n  cancel GUEST                send a guest back to the desk\n"
  )

  words = answers(edit hotel, ["help", "rules"]).words().list().join(" ")
  expect words.contains("undo take back an assignment, booking, move, cancellation or order")
  expect words.contains("Cancelling a booking is free")
  expect words.contains("undo today's assignments, bookings, moves, cancellations and orders")
}

test "foretelling needs no order, and ends with the takings even if there are no guests" {
  var hotel = Hotel.new(7)
  _ = answers(edit hotel, ["ring", "lock cat", "lock fern", "lock piano"])
  expect answers(edit hotel, ["foretell"]) == """
    Mrs Plumb peers into her teacup.
    "I see no guests," she says, "because you haven't accepted any."
    Takings 0, breakfasts 0, wages 1: a loss of 1 crown.

    """
}

test "a line that's refused gets a reason, and changes nothing" {
  (line, reason) = each(
    ("accept vole", "Write it like this: accept GUEST FLOOR"),
    ("accept mole 1", "You don't know anyone called \"mole\"."),
    ("move vole", "Write it like this: move GUEST FLOOR"),
    ("move mole roof", "You don't know anyone called \"mole\"."),
    ("move vole roof", "\"roof\" isn't a floor."),
    ("cancel", "Write it like this: cancel GUEST"),
    ("cancel vole 1", "Write it like this: cancel GUEST"),
    ("cancel mole", "You don't know anyone called \"mole\"."),
    ("cancel vole", "Miss Vole has no room tonight. Try: guests"),
    ("carry cat roof", "\"roof\" isn't a floor."),
    ("accept vole attic", "There's no free room in the attic."),
    ("assign hoist dawn", "No porter called \"hoist\" works here."),
    ("assign hoist noon", "\"noon\" isn't a floor or a shift."),
    ("splash fern", "It already is."),
    ("lock tuba", "The tuba isn't in the hotel."),
    ("foretell tuba", "The tuba isn't in the hotel."),
    ("foretell dog", "You can't see any \"dog\"."),
    ("foretell cat fern", "Write it like this: foretell [THING]"),
    ("undo", "There's nothing to take back today."),
    (
      "undo 2",
      "Write it like this: undo (take back an assignment, booking, move, cancellation\nor order)",
    ),
    ("ring the alarm", "Write it like this: ring"),
    ("night shift", "Write it like this: night"),
    ("floors", "Nobody here knows how to \"floors\"."),
  )
  var hotel = Hotel.new(1)
  before = answers(edit hotel, ["look"])

  expect answers(edit hotel, [line]).contains(reason)
  expect answers(edit hotel, ["look"]) == before
}

test "a move is answered with the first refusal that applies, if any" {
  (line, reply) = each(
    ("move frond 1", "Dr Frond has no room tonight. Try: guests\n"),
    ("move vole 1", "Miss Vole is already on the first floor.\n"),
    ("move pekoe 1", "There's no free room on the first floor. "),
    ("move vole lobby", "There's no free room in the lobby. "),
    ("move vole 2", "Miss Vole moves to the second floor.\n"),
  )
  var hotel = Hotel.new(7)
  _ = answers(edit hotel, ["accept vole 1", "accept bluster 1", "accept pekoe 2"])
  expect answers(edit hotel, [line]).starts_with(reply)
}

test "every porter answers to their own name, and nobody else does" (seed: Int) {
  var hotel = Hotel.new(seed)
  for _ in 0..30 { _ = hotel.ring() }
  for id in 0..30 {
    var expected = copy hotel.porters
    expected[id].area = Area { low: :second, high: :second }
    expected[id].shift = :dawn
    _ = answer(edit hotel, "assign {expected[id].name} 2 dawn")
    expect hotel.porters == expected
  }
}

type Rings = Int where 0 <= it <= 15

test "in any game, the map shows each thing once, on the floor where its trace ends" (
  seed: Int,
  rings: Rings,
  lines: List<Line>,
) {
  var hotel = Hotel.new(seed)
  for _ in 0..rings { _ = hotel.ring() }
  for line in lines {
    rows = answer(edit hotel, line.text(hotel)).lines
    expect rows.all(each => not each.has('\n'))
    if line is not :noise(_) {
      expect rows.size > 0 and rows.all(each => each.char_count() < 80)
    }
  }

  shown = reading.map_in(answer(edit hotel, "look").lines)
  for thing in Thing.all {
    end = hotel.inventory.trace_of(thing).last()?.after else thing.first_state()
    expect shown.states_of(thing) == if end.place is :away { [] } else { [end] }
  }
}

test "a typed line does to the hotel just what it says" (
  seed: Int,
  rings: Rings,
  lines: List<Line>,
) {
  var hotel = Hotel.new(seed)
  for _ in 0..rings { _ = hotel.ring() }
  var expected = copy hotel
  for line in lines {
    _ = answer(edit hotel, line.text(hotel))

    // A line that's refused has to be refused at the desk too.
    line.carry_out(edit expected) catch _ {}
    expect hotel == expected
  }
}

// Returns what `undo` would call a line that was obeyed, or none if it would pass over it.
fn name_for_undo(line: Str) -> Text? {
  match try (commands.parse(line) catch _ { none }) {
    :assign(name, _, _) => "{name[..1].upper_ascii()}{name[1..]}'s assignment"
    :accept(guest, _) => "{guest.title}'s booking"
    :move(guest, _) => "{guest.title}'s move"
    :cancel(guest) => "{guest.title}'s cancellation"
    :order(thing, _) => "the order for the {thing.label}"
    else => none
  }
}

// The model keeps the day's lines. To undo, it strikes one out and plays the rest from the morning.
test "after an undo, the hotel is as if that line had never been typed" (seed: Int) {
  var hotel = Hotel.new(seed), rng = random.new(seed)
  for _ in 0..7 {
    morning = copy hotel
    var standing = List<Text>()
    for _ in 0..60 {
      line = likely_line(edit rng, hotel)
      text = line.text(hotel)
      if line is not :undo {
        line.carry_out(edit hotel) catch _ { continue }
        standing.push(text)
        continue
      }

      at = standing.find_last_where(each => name_for_undo(each) is not none)
      name = if at is some(found) { name_for_undo(standing.remove(found)) } else { none }
      var replayed = copy morning
      for kept in standing { _ = answer(edit replayed, kept) }

      expect answers(edit hotel, [text]) == match name {
        some(words) => "Taken back: {words}.\nOrders left: {replayed.orders_left}.\n"
        none => "There's nothing to take back today.\n"
      }

      expect hotel == replayed
    }

    _ = hotel.pass_night()
  }
}

// Says whether a line is about a guest, or about a belonging that they didn't leave here before.
fn goes_with(line: Str, guest: Guest, morning: Hotel) -> Bool {
  is_lost_property = morning.inventory.state(guest.belonging).place is not :away
  line.words().has(guest.name) or (line.words().has(guest.belonging.name) and not is_lost_property)
}

// The model is what a player had to do before: go back, and type the day again without the guest.
test "after a cancellation, the hotel is as if that guest had never been booked" (seed: Int) {
  var hotel = Hotel.new(seed), rng = random.new(seed)
  for _ in 0..11 {
    morning = copy hotel
    var standing = List<Text>()
    for _ in 0..25 {
      line = likely_line(edit rng, hotel)
      if line is :undo { continue }
      text = line.text(hotel)
      line.carry_out(edit hotel) catch _ { continue }
      some(:cancel(guest)) = (commands.parse(text) catch _ { none }) else {
        standing.push(text)
        continue
      }

      standing.retain(kept => not goes_with(kept, guest, morning))
      var replayed = copy morning
      for kept in standing { _ = answer(edit replayed, kept) }

      expect hotel.stays == replayed.stays and hotel.porters == replayed.porters
      expect hotel.inventory == replayed.inventory
      expect answers(edit hotel, ["look"]) == answers(edit replayed, ["look"])
    }

    _ = hotel.pass_night()
  }
}

test "whenever a line changes how many orders are left, its reply gives the new number" (
  seed: Int,
) {
  var hotel = Hotel.new(seed), rng = random.new(seed)
  for turn in 1..=800 {
    line: Line = if turn % 40 == 0 { :night } else { likely_line(edit rng, hotel) }
    before = copy hotel
    reply = answers(edit hotel, [line.text(hotel)])
    count = "Orders left: {hotel.orders_left}.\n"
    expect hotel.orders_left == before.orders_left or reply.contains(count)
    expect reply.count("Orders left") == reply.count(count)

    :cancel(booking) = line else continue
    guest = before.stays.get(booking % 4)?.guest else continue
    struck = orders_in_trace(before, guest.belonging) - orders_in_trace(hotel, guest.belonging)
    expect reply
      == "{guest.title}'s booking is cancelled.\n" + match struck {
        0 => ""
        1 => "Taken back: 1 order for the {guest.belonging.label}.\n{count}"
        else => "Taken back: {struck} orders for the {guest.belonging.label}.\n{count}"
      }
  }
}

test "a cancellation counts the orders that it returns, up to all three" {
  (count, words) = each((1, "1 order"), (2, "2 orders"), (3, "3 orders"))
  var hotel = Hotel.new(1)
  orders = ["splash carpetbag", "carry carpetbag attic", "lock carpetbag"]
  _ = answers(edit hotel, ["accept vole 1"])
  _ = answers(edit hotel, orders[..count])

  expect answers(edit hotel, ["cancel vole"])
    == "Miss Vole's booking is cancelled.\nTaken back: {words} for the carpetbag.\nOrders left: 3.\n"
}

fn orders_in_trace(hotel: Hotel, thing: Thing) -> Int {
  hotel.inventory.trace_of(thing).count(step => step.cause is :order)
}

// Leaves out some of a line's operands, and puts "shift" and perhaps a stray word among the rest.
fn speaking_of_a_shift(edit rng: random.Rng, line: Str) -> List<Text> {
  var words = line.words().map(word => "{word}")
  while words.size > 1 and rng.below(3) == 0 { _ = words.remove(1 + rng.below(words.size - 1)) }
  if rng.below(3) == 0 {
    stray = draw(edit rng, ["the", "floor", "third", "2", "all", "last", "dawn", "shift"])
    words.insert(1 + rng.below(words.size), stray)
  }

  words.insert(1 + rng.below(words.size), "shift")
  words
}

test "a line that speaks of a shift changes nothing, unless it's an assignment that names one" (
  seed: Int,
) {
  var hotel = Hotel.new(seed), rng = random.new(seed)
  for _ in 0..100 {
    line = if rng.below(4) == 0 {
      Line.ask(draw(edit rng, Verb.all))
    } else {
      likely_line(edit rng, hotel)
    }

    words = speaking_of_a_shift(edit rng, line.text(hotel))
    text = words.join(" ")
    var played = copy hotel, expected = copy hotel
    reply = answer(edit played, text)

    if words[0] != "assign" {
      // It fares like a word that the game has never heard of.
      other = answer(edit expected, text.replace("shift", "sheep"))
      expect reply.lines == other.lines.map(each => each.replace("sheep", "shift"))
      expect played == hotel and not reply.ends_game
    } else if words.any(word => word is "evening" | "midnight" | "dawn") {
      expect reply == answer(edit expected, text.replace("shift", "")) and played == expected
    } else {
      expect reply.lines == ["Which shift? The shifts are evening, midnight and dawn.", ""]
      expect played == hotel
    }

    line.carry_out(edit hotel) catch _ {}
  }
}
