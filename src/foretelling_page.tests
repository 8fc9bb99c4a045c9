import random
import ./chores { Night }
import ./drawing
import ./foretelling
import ./hotel { Hotel }
import ./house { Area }
import ./inventory { Entry }
import ./reading
import ./things { State, Thing }

fn foretold_lines(hotel: Hotel, thing: Thing) -> List<Text> {
  var page = Page.new()
  write_thing(edit page, foretelling.of_thing(hotel, thing))
  page.lines
}

test "a thing's foretelling has its chain, its end and why it stops there" {
  var hotel = Hotel.new(7)
  for _ in 0..3 { _ = hotel.ring() }
  hotel.accept(:bluster, :second)

  expect foretold_lines(hotel, :helmet).join("\n") == """
    Mrs Plumb peers into her teacup.
    The helmet, wet in the lobby:
      evening   Buffle polishes it until it shines.
                That sets off Drizzle, who waters it.
                Round it goes again: the last 2 steps, 3 times more.
    It would end up wet, in the lobby.
      Buffle runs out of actions, spent on the helmet.
    """
}

test "a bag that's attended, at the top of the stairs or locked up sets nobody off" {
  var hotel = Hotel.new(7)
  _ = hotel.assign(hotel.ring().name, Area.between(:cellar, :cellar), none)
  hotel.accept(:vole, :first)
  expect foretold_lines(hotel, :carpetbag)[2..] == ["  Hoist doesn't cover that floor."]

  entry = hotel.give_order(:carpetbag, each(:carry_to(:first), :carry_to(:attic), :lock))
  expect foretold_lines(hotel, :carpetbag)[1..]
    == ["It would end up dusty, {entry.after.place.location()}."]
}

// A model of the reasons, which looks back on a night that has really passed.
fn model_reasons(thing: Thing, end: State, night: Night) -> List<Text> {
  floor = end.place.floor() else panic("no porter takes a thing out of the hotel")
  var reasons = List<Text>()
  for id, porter in night.porters {
    var posted_there = copy porter
    posted_there.area = Area.between(floor, floor)
    if chores.reaction(posted_there, thing, end, night.stays) is none { continue }

    if Int(floor) < Int(porter.area.low) or Int(floor) > Int(porter.area.high) {
      reasons.push("  {porter.name} doesn't cover that floor.")
    } else if night.chores.any(
      chore => chore.thing == thing and shift_of(chore) > Int(porter.shift)
    ) {
      reasons.push("  {porter.name}'s shift is over by then.")
    } else {
      own = night.chores.filter(chore => chore.cause == :chore(id, porter.shift))
      expect own.size == 4
      spent_on = Set.of(own.map(chore => "the {chore.thing.label}")).keys()
      reasons.push("  {porter.name} runs out of actions, spent on {prose.list(spent_on)}.")
    }
  }

  reasons
}

fn shift_of(chore: Entry) -> Int {
  :chore(_, shift) = chore.cause else panic("a night holds only chores")
  Int(shift)
}

// Checks each thing's foretelling against the night that follows, and returns all the reasons
// given.
fn checked_reasons(seed: Int) -> List<Text> {
  var hotel = Hotel.new(seed), rng = random.new(seed), given = List<Text>()
  for _ in 0..8 {
    drawing.play_day(edit hotel, edit rng)
    at_bedtime = copy hotel
    night = hotel.pass_night().night
    var log = Page.new()
    night_log.write(edit log, night)
    paragraphs = log.lines[1..].split_where(line => line.is_empty()).map(each => copy each)

    for thing in Thing.all {
      start = at_bedtime.inventory.state(thing)
      if start.place is :away {
        expect foretold_lines(at_bedtime, thing) fails :not_here(_)
        continue
      }

      told = paragraphs.first_where(
        each => each.any(line => line.starts_with("The {thing.label}, "))
      ) else []
      end = hotel.inventory.trace_of(thing).last_where(step => step.day <= night.day)?.after
        else start
      reasons = model_reasons(thing, end, night)

      lines = foretold_lines(at_bedtime, thing)
      expect lines[0] == "Mrs Plumb peers into her teacup." and lines[1..1 + told.size] == told
      expect lines[1 + told.size] == "It would end up {end.condition.name}, {end.place.location()}."
      expect reading.unwrapped(lines[2 + told.size..]) == reasons
      given.append(reasons)
    }
  }

  given
}

test "in any game, all that's foretold of a thing comes true" (seed: Int) {
  _ = checked_reasons(seed)
}

test "the foretellings that are checked include every kind of reason" {
  var given = List<Text>()
  for seed in 0..10 { given.append(checked_reasons(seed)) }
  for part in ["doesn't cover", "is over", "spent on", " and the "] {
    expect given.any(reason => reason.contains(part))
  }
}
