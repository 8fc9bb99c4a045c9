import random
import ./drawing
import ./foretelling_page
import ./hotel { Hotel }
import ./house { Floor, Shift }
import ./inventory { Entry }
import ./things { Condition, State, Thing }

test "breakfast says what each guest found, and adds up the night" {
  var hotel = Hotel.new(1), page = Page.new()
  _ = hotel.ring()
  _ = hotel.ring()
  hotel.accept(:vole, :first)
  hotel.accept(:bluster, :second)
  hotel.accept(:frond, :third)
  write(edit page, hotel.pass_night())

  expect hotel.till == 30 + 5
  expect page.lines.join("\n") == """
    BREAKFAST
    Miss Vole is enchanted, and pays 10, including a tip of 4.
      +4  my carpetbag on my floor
      +2  no chores on my floor in the midnight shift
    Colonel Bluster sighs and pays 9.
      +9  my helmet shiny
      no  at least 2 chores on my floor (I counted 0)
    Dr Frond eats, glares and pays nothing.
      no  my orchid wet (it's shiny)
      no  the fern on my floor (it's in the lobby)

    Takings 19, breakfasts 12, wages 2: a profit of 5 crowns.
    """
}

data Judgment { is_met: Bool, fee: Int, aside: Text }

fn judgment(is_met: Bool, fee: Int, complaint: Str) -> Judgment {
  Judgment { is_met, fee, aside: if is_met { "" } else { " ({complaint})" } }
}

// A model of a guest, which reads a need as the player is shown it.
fn model_judgment(need: Str, floor: Floor, states: Map<Thing, State>, chores: [Entry]) -> Judgment {
  condition = Condition.all.first_where(each => need.words().has(each.name))
  number = need.words().filter_map(word => word.to_int()).first()
  heard = chores.filter(chore => [chore.before.place, chore.after.place].has(:on(floor)))

  if need.starts_with("no chores") {
    count = heard.count(chore => chore.cause is :chore(_, shift) and need.contains(shift.name))
    return judgment(count == 0, 2, "I counted {count}")
  }

  if need.starts_with("at least") and number is some(least) {
    return judgment(heard.size >= least, 7, "I counted {heard.size}")
  }

  if need.starts_with("something") or need.starts_with("nothing") {
    examples = states
      .filter((_, state) => state.place.floor() == floor and state.condition == condition)
      .keys()
    aside = if examples.first() is some(thing) { " (the {thing.label} is)" } else { "" }
    if need.starts_with("nothing") {
      return Judgment { is_met: examples.is_empty(), fee: 2, aside }
    }

    return Judgment { is_met: not examples.is_empty(), fee: 5, aside }
  }

  thing = Thing.all.first_where(each => need.contains(" {each.label} "))
    else panic("the model doesn't know this need: {need}")
  state = states.get(thing) else panic("everything has a state")
  if need.ends_with("different porters") and number is some(least) {
    count = Set.of(chores.filter(chore => chore.thing == thing).map(chore => chore.cause)).size
    judgment(count >= least, 9, "I counted {count}")
  } else if need.ends_with("on my floor") {
    judgment(state.place.floor() == floor, 4, "it's {state.place.location()}")
  } else {
    fee = if condition == :wet { 5 } else { 9 }
    judgment(state.condition == condition, fee, "it's {state.condition.name}")
  }
}

test "in any game, breakfast goes by the needs as they're worded, and by what was foretold" (
  seed: Int,
) {
  var hotel = Hotel.new(seed), rng = random.new(seed)
  for _ in 0..12 {
    drawing.play_day(edit hotel, edit rng)
    var states = Map.of(Thing.all, thing => (thing, hotel.inventory.state(thing)))
    foretold = hotel.foretell()
    outcome = hotel.pass_night()
    expect foretold == outcome

    var served = Page.new(), all_foretold = Page.new()
    write(edit served, outcome)
    foretelling_page.write_bills(edit all_foretold, foretold)
    expect all_foretold.lines.last() == served.lines.last()

    for chore in outcome.night.chores { states[chore.thing] = chore.after }
    for bill in outcome.bills {
      var page = Page.new(), fees = 0, tip = 4
      write_bill(edit page, bill)
      guest = bill.stay.guest
      expect page.lines.size == 1 + guest.needs.size
      for at, need in guest.needs {
        words = screens.need_text(guest, need)
        model = model_judgment(words, bill.stay.floor, states, outcome.night.chores)
        mark = if model.is_met { "+{model.fee}" } else { "no" }
        expect page.lines[1 + at] == "  {mark}  {words}{model.aside}"
        if model.is_met { fees += model.fee } else { tip = 0 }
      }

      pays = if tip > 0 {
        "{fees + tip}, including a tip of {tip}"
      } else if fees > 0 {
        "{fees}"
      } else {
        "nothing"
      }

      expect page.lines[0].starts_with(guest.title) and page.lines[0].ends_with(" pays {pays}.")

      var one_foretold = Page.new()
      foretelling_page.write_bills(edit one_foretold, Outcome { ..foretold, bills: [bill] })
      expect one_foretold.lines[1] == "{guest.title} would pay {fees + tip}."
      expect one_foretold.lines[2..one_foretold.lines.size - 1] == page.lines[1..]
    }
  }
}
