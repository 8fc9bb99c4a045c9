// Tells all that has happened to one thing, porter by porter.
import ./hotel { Hotel }
import ./inventory { Entry }
import ./night_log
import ./page { Page }
import ./things { Thing }

pub fn write(edit page: Page, hotel: Hotel, thing: Thing) {
  steps = hotel.inventory.trace_of(thing)
  if steps.is_empty() and thing.first_place is :away {
    page.say("The {thing.label} has never been in the hotel.")
    return
  }

  page.heading("Trace of the {thing.label}")
  if thing.first_place is not :away {
    page.say("It came with the hotel, {thing.first_condition.name} {thing.first_place.location()}.")
  }

  for entry in steps {
    page.item("  {time_of(entry).pad_end(18)} ", event(entry, hotel))
  }

  now = hotel.inventory.state(thing)
  page.say("It's now {now.place.location()}, and {now.condition.name}.")
}

fn time_of(entry: Entry) -> Text {
  match entry.cause {
    :chore(_, shift) => "night {entry.day}, {shift.name}"
    :arrival | :departure | :order | :unlocking | :weather => "day {entry.day}"
  }
}

fn event(entry: Entry, hotel: Hotel) -> Text {
  match entry.cause {
    :chore(id, _) => "{hotel.porters[id].name} {night_log.deed(hotel.porters[id].habit, entry)}."
    :arrival => "Its owner leaves it {entry.after.place.location()}, {entry.after.condition.name}."
    :departure => "It goes home from {entry.before.place.title()}."
    :order => order_text(entry, "it")
    :unlocking => "{release_text("it")}."
    :weather => weather_text(entry, "it")
  }
}

pub fn order_text(entry: Entry, object: Str) -> Text {
  if entry.after.place == entry.before.place { return "Mrs Plumb empties a jug over {object}." }
  match (entry.before.place, entry.after.place) {
    (_, :locked(floor)) => "Mrs Plumb locks {object} in the glass cabinet {floor.location()}."
    (:locked(from), :on(to)) if from == to => "{release_text(object)}."
    (:locked(_), to) => "{release_text(object)}, and carries it to {to.title()}."
    (_, to) => "Mrs Plumb carries {object} to {to.title()}."
  }
}

fn release_text(object: Str) -> Text { "Mrs Plumb lets {object} out of the cabinet" }

pub fn weather_text(entry: Entry, object: Str) -> Text {
  match entry.after.condition {
    :wet => "The roof leaks on {object}."
    :warm => "The boiler warms {object}."
    :dusty => "Dust settles on {object}, no longer {entry.before.condition.name}."
    :shiny | :ringing | :bagged => panic("the weather only wets, warms or dusts")
  }
}
