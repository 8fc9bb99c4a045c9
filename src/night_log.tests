import random
import ./drawing { draw }
import ./guests { Guest, Stay }
import ./hotel { Hotel }
import ./house { Area, Floor, Shift }
import ./inventory { Inventory }
import ./porters { Agency }
import ./reading
import ./things { Condition, State, Thing }

// Returns a hotel with Hoist, Buffle and Drizzle, all in the lobby for the evening.
fn staffed_hotel() -> Hotel {
  var hotel = Hotel.new(1)
  for _ in 0..3 {
    _ = hotel.assign(hotel.ring().name, Area.between(:lobby, :lobby), none)
  }

  hotel
}

fn log_of(take hotel: Hotel) -> Text {
  var page = Page.new()
  write(edit page, hotel.pass_night().night)
  page.lines.join("\n")
}

test "a circular chore is told once, with a count of its laps" {
  var hotel = staffed_hotel()
  hotel.accept(:bluster, :first)

  expect log_of(hotel) == """
    NIGHT LOG, NIGHT 1
    The helmet, wet in the lobby:
      evening   Buffle polishes it until it shines.
                That sets off Drizzle, who waters it.
                Round it goes again: the last 2 steps, 3 times more.

    Out of actions: Buffle and Drizzle.
    Did nothing: Hoist.
    """
}

test "a circle that other steps lead up to says how many of them go round" {
  var inventory = Inventory.new()
  staff = [Habit.wash_dusty, :polish_wet, :water_shiny].map(habit => Porter {
    name: habit.surname,
    habit,
    area: Area.between(:second, :second),
  })

  var page = Page.new()
  write(edit page, chores.work_night(edit inventory, staff, [], 1))

  expect page.lines[1..6].join("\n") == """
    The piano, dusty on the second floor:
      evening   Suds washes it and leaves it wet.
                That sets off Buffle, who polishes it until it shines.
                That sets off Drizzle, who waters it.
                Round it goes again: the last 2 steps, 3 times more.
    """
}

test "a chain is followed from one shift to the next" {
  var hotel = staffed_hotel()
  _ = hotel.assign("drizzle", none, :dawn)
  _ = hotel.assign("hoist", Area.between(:lobby, :third), :midnight)
  hotel.accept(:vole, :second)

  expect log_of(hotel) == """
    NIGHT LOG, NIGHT 1
    The fern, wet in the lobby:
      evening   Buffle polishes it until it shines.
      dawn      That sets off Drizzle, who waters it.

    The carpetbag, dusty in the lobby:
      midnight  Hoist carries it up to the first floor.
                Hoist carries it up to the second floor.

    """
}

expect log_of(Hotel.new(1)) == "NIGHT LOG, NIGHT 1\nNothing stirs."

// Porters seldom meet if every post is drawn evenly, so most have the whole house, and some nights
// use fewer shifts.
fn drawn_night(seed: Int) -> Night {
  var rng = random.new(seed), inventory = Inventory.new(), stays = List<Stay>()
  for guest in Guest.all {
    if rng.below(5) > 0 { continue }
    stays.push(Stay { guest, floor: draw(edit rng, [Floor.first, :second, :third]) })
    state = State {
      place: :on(draw(edit rng, Floor.all)),
      condition: draw(edit rng, Condition.all),
    }

    _ = inventory.record(1, :arrival, guest.belonging, state)
  }

  agency = Agency.new(edit rng)
  shifts = Shift.all[rng.below(3)..]
  var staff = List<Porter>()
  for hired in 0..rng.below(40) {
    if rng.below(2) > 0 { continue }
    var porter = Porter { ..agency.porter(hired), shift: draw(edit rng, shifts) }
    if rng.below(4) == 0 {
      porter.area = Area.between(draw(edit rng, Floor.all), draw(edit rng, Floor.all))
    }

    staff.push(porter)
  }

  rng.shuffle(edit staff)
  chores.work_night(edit inventory, staff, stays, 1 + rng.below(99))
}

// Reads a line such as "The helmet, wet in the lobby:".
fn read_opening(line: Str) -> (Thing, State) {
  thing = Thing.all.first_where(each => line.starts_with("The {each.label}, "))
    else panic("this should name a thing: {line}")
  condition = Condition.all.first_where(each => line.contains(", {each.name} "))
    else panic("this should name a condition: {line}")
  (thing, State { place: :on(reading.floor_in(line)), condition })
}

data Step { shift: Shift?, is_set_off: Bool, porter: Size, deed: Text }

// Reads a line such as "dawn  That sets off Drizzle, who waters it.".
fn read_step(line: Str, staff: [Porter]) -> Step {
  shift = Shift.from_name(line.cut(' ').0)
  sentence = line.trim_prefix(shift?.name else "").trim()
  for porter, each in staff {
    if sentence.strip_prefix("That sets off {each.name}, who ") is some(deed) {
      return Step { shift, is_set_off: true, porter, deed }
    }

    if sentence.strip_prefix("{each.name} ") is some(deed) {
      return Step { shift, is_set_off: false, porter, deed }
    }
  }

  panic("this should name a porter: {line}")
}

// A porter has four actions, so no circle can go round more often than this.
table further_laps(words: Str) -> Int? {
  "once more."    => 1
  "twice more."   => 2
  "3 times more." => 3
  else            => none
}

data Repeat { steps: Int, laps: Int }

// Reads a line such as "Round it goes again: the last 2 steps, once more.".
fn read_repeat(line: Str) -> Repeat? {
  (steps, laps) = (try line.strip_prefix("Round it goes again: the last ")).cut_text(" steps, ")
  Repeat { steps: try steps.to_int(), laps: try further_laps(try laps) }
}

// Turns one thing's paragraph back into chores, and checks each "That sets off" on the way. It
// never looks at the night's own chores.
fn read_chain(paragraph: [Text], day: Int, staff: [Porter], stays: [Stay]) -> List<Entry> {
  (thing, start) = read_opening(paragraph[0])
  var chain = List<Entry>(), shift: Shift? = none
  for line in paragraph[1..] {
    now = chain.last()?.after else start
    if read_repeat(line.trim()) is some(repeat) {
      lap = copy chain[chain.size - repeat.steps..]
      for _ in 0..repeat.laps { chain.extend(lap) }
      continue
    }

    step = read_step(line.trim(), staff)
    expect step.shift is none or step.shift != shift
    shift = step.shift else shift

    // A step sets a porter off if the thing was no work for them until then.
    expect step.is_set_off
      == (chain.last() is some(previous)
        and chores.reaction(staff[step.porter], thing, previous.before, stays) is none)

    chain.push(Entry {
      day,
      cause: :chore(step.porter, shift else panic("a chain should start by naming its shift")),
      thing,
      before: now,
      after: reading.after_deed(step.deed, now),
    })
  }

  chain
}

// Reads the names from a line such as "Did nothing: Hoist, Buffle and Drizzle.", if there is one.
fn read_names(roll_call: [Text], label: Str) -> List<Text> {
  var names = List<Text>()
  for line in roll_call {
    listed = line.strip_prefix(label) else continue
    for word in listed.words() {
      if word != "and" { names.push(word.trim_suffix(",").trim_suffix(".")) }
    }
  }

  names
}

fn names_of_those_who_did(count: Int, night: Night) -> List<Text> {
  var names = List<Text>()
  for id, porter in night.porters {
    if night.chores.count(chore => chore.cause == :chore(id, porter.shift)) == count {
      names.push(porter.name)
    }
  }

  names
}

// Checks all that a night's log says, and returns its paragraph for each thing.
fn checked_chains(night: Night) -> List<List<Text>> {
  var page = Page.new()
  write(edit page, night)
  expect page.lines[0] == "NIGHT LOG, NIGHT {night.day}"
  expect page.lines.has("Nothing stirs.") == night.chores.is_empty()

  lines = reading.unwrapped(page.lines[1..])
  var paragraphs = lines.split_where(line => line.is_empty()).map(paragraph => copy paragraph)
  roll_call = paragraphs.pop() else panic("there's always a last part")
  expect read_names(roll_call, "Out of actions:") == names_of_those_who_did(4, night)
  expect read_names(roll_call, "Did nothing:") == names_of_those_who_did(0, night)

  // Each paragraph takes up the earliest chore that's still untold, and follows that thing all
  // night.
  var untold = copy night.chores
  for paragraph in paragraphs {
    thing = untold[0].thing
    expect read_chain(paragraph, night.day, night.porters, night.stays)
      == untold.filter(chore => chore.thing == thing)
    untold.retain(chore => chore.thing != thing)
  }

  expect untold == []
  paragraphs
}

test "any night's log reads back as just that night's chores" (seed: Int) {
  _ = checked_chains(drawn_night(seed))
}

// Returns a letter for each line: R for a circle's repeats, S for a step that's said to be set off,
// and P for a plain one.
fn shape_of(paragraph: [Text]) -> Text {
  paragraph[1..]
    .map(line => if line.contains("Round") {
      "R"
    } else if line.contains("sets off") {
      "S"
    } else {
      "P"
    })
    .join("")
}

test "the logs that are read back include the awkward ones" {
  var shapes = List<Text>()
  for seed in 0..300 {
    shapes.append(checked_chains(drawn_night(seed)).map(shape_of))
  }

  expect shapes.any(shape => shape.count("R") > 1)
  for part in ["RS", "RP", "SP", "PPR", "SSSR"] { expect shapes.any(shape => shape.contains(part)) }
}
