import random
import ./drawing
import ./house { Floor, Shift }
import ./orders
import ./reading
import ./things { Condition, Place, State }

fn trace_text(hotel: Hotel, thing: Thing) -> Text {
  var page = Page.new()
  write(edit page, hotel, thing)
  page.lines.join("\n")
}

test "a belonging is traced from its arrival to its departure" {
  var hotel = Hotel.new(1)
  _ = hotel.ring()
  expect trace_text(hotel, :carpetbag) == "The carpetbag has never been in the hotel."

  hotel.accept(:vole, :second)
  _ = hotel.pass_night()
  expect trace_text(hotel, :carpetbag) == """
    TRACE OF THE CARPETBAG
      day 1              Its owner leaves it in the lobby, dusty.
      night 1, evening   Hoist carries it up to the first floor.
      night 1, evening   Hoist carries it up to the second floor.
      day 2              It goes home from the second floor.
    It's now out of the hotel, and dusty.
    """
}

expect trace_text(Hotel.new(1), :cat) == """
  TRACE OF THE CAT
  It came with the hotel, shiny on the first floor.
  It's now on the first floor, and shiny.
  """

test "the housekeeper's work is traced too" {
  var hotel = Hotel.new(1)
  for order in [orders.Order.carry_to(:third), :lock, :splash] { _ = hotel.give_order(:cat, order) }
  _ = hotel.pass_night()

  expect trace_text(hotel, :cat) == """
    TRACE OF THE CAT
    It came with the hotel, shiny on the first floor.
      day 1              Mrs Plumb carries it to the third floor.
      day 1              Mrs Plumb locks it in the glass cabinet on the third
                         floor.
      day 1              Mrs Plumb empties a jug over it.
      day 2              Mrs Plumb lets it out of the cabinet.
    It's now on the third floor, and wet.
    """
}

test "carrying a locked thing is traced as letting it out, and as a move only if it moved" {
  (floor, step) = each(
    (Floor.first, "Mrs Plumb lets it out of the cabinet."),
    (Floor.attic, "Mrs Plumb lets it out of the cabinet, and carries it to the attic."),
  )
  var hotel = Hotel.new(1), page = Page.new()
  for order in [orders.Order.lock, :carry_to(floor)] { _ = hotel.give_order(:cat, order) }
  write(edit page, hotel, :cat)

  expect reading.unwrapped(page.lines[1..])[2] == "  day 1              {step}"
}

// Returns how a step that isn't a porter's says that a thing was left.
fn after_event(words: Str, before: State) -> State {
  if words.starts_with("Its owner leaves it ") {
    expect before.place is :away
    condition = Condition.all.first_where(each => words.ends_with(", {each.name}."))
      else panic("this should name a condition: {words}")
    return State { place: :on(reading.floor_in(words)), condition }
  }

  floor = before.place.floor() else panic("nothing happens to a thing that's away")
  if words.contains(" carries it to ") {
    to = reading.floor_in(words)
    release = if before.place is :locked(_) { "lets it out of the cabinet, and " } else { "" }
    expect words == "Mrs Plumb {release}carries it to {to.title}." and to != floor
    return State { ..before, place: :on(to) }
  }

  meanings: List<(Text, State)> = [
    ("It goes home from {floor.title}.", State { ..before, place: :away }),
    (
      "Mrs Plumb locks it in the glass cabinet {floor.location()}.",
      State { ..before, place: :locked(floor) },
    ),
    ("Mrs Plumb lets it out of the cabinet.", State { ..before, place: :on(floor) }),
    ("Mrs Plumb empties a jug over it.", State { ..before, condition: :wet }),
    ("The roof leaks on it.", State { ..before, condition: :wet }),
    ("The boiler warms it.", State { ..before, condition: :warm }),
    (
      "Dust settles on it, no longer {before.condition.name}.",
      State { ..before, condition: :dusty },
    ),
  ]
  meaning = meanings.first_where(each => each.0 == words) else panic("this makes no sense: {words}")
  meaning.1
}

test "every order is told as just what it does to a thing, however the thing was" {
  floor = each(Floor.all)
  for place in [Place.on(floor), :locked(floor)] {
    for order in Floor.all.map(to => orders.Order.carry_to(to)) + [:splash, :lock] {
      for condition in Condition.all {
        before = State { place, condition }
        after = order.applied_to(:cat, before) catch :already_done(_) { continue }
        entry = Entry { day: 1, cause: :order, thing: :cat, before, after }
        expect after_event(order_text(entry, "it"), before) == after
      }
    }
  }
}

test "in any game, a printed trace leads to the thing, by the same chores as the nights had" (
  seed: Int,
) {
  var hotel = Hotel.new(seed), rng = random.new(seed), done = List<Entry>()
  for _ in 0..12 {
    drawing.play_day(edit hotel, edit rng)
    done.extend(hotel.pass_night().night.chores)
  }

  for thing in Thing.all {
    var page = Page.new(), state = thing.first_state(), told = List<Entry>()
    write(edit page, hotel, thing)
    for line in reading.unwrapped(page.lines[1..]) {
      words = line.words().list()
      match words[..] {
        ["day", ..] => state = after_event(words[2..].join(" "), state)
        ["night", night, shift_name, name, ..] => {
          day = night.trim_suffix(",").to_int() else panic("no such night: {line}")
          shift = Shift.from_name(shift_name) else panic("no such shift: {line}")
          id = hotel.porters.find_where(porter => porter.name == name)
            else panic("no such porter: {line}")
          after = reading.after_deed(words[4..].join(" "), state)
          told.push(Entry { day, cause: :chore(id, shift), thing, before: state, after })
          state = after
        }
        ["It's", ..] =>
          expect line == "It's now {state.place.location()}, and {state.condition.name}."
        else =>
          expect line == "It came with the hotel, {state.condition.name} {state.place.location()}."
      }
    }

    expect state == hotel.inventory.state(thing)
    expect told == done.filter(chore => chore.thing == thing)
  }
}
