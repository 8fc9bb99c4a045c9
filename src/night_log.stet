// Tells the night's chores as one chain of work for each thing.
import ./chores { Night }
import ./inventory { Entry }
import ./page { Page }
import ./porters { Habit, Porter }
import ./prose

pub fn write(edit page: Page, night: Night) {
  page.heading("Night log, night {night.day}")
  if night.chores.is_empty() { page.say("Nothing stirs.") }
  for _, chain in night.chores.group_by(entry => entry.thing) {
    write_chain(edit page, night, chain)
    page.gap()
  }

  write_roll_call(edit page, night)
}

// Writes the paragraph for one thing, given its chores, of which there's at least one.
pub fn write_chain(edit page: Page, night: Night, chain: [Entry]) {
  start = chain[0].before
  page.say("The {chain[0].thing.label}, {start.condition.name} {start.place.location()}:")

  var at = 0
  while at < chain.size {
    circle = circle_at_start(chain[at..])
    for step in at..at + (circle?.length else 1) { write_step(edit page, night, chain, step) }

    if circle is some(found) {
      page.item(
        margin(""),
        "Round it goes again: the last {found.length} steps, {prose.times(found.laps - 1)} more.",
      )
      at += found.length * found.laps
    } else {
      at += 1
    }
  }
}

fn margin(label: Str) -> Text { "  {label.pad_end(10)}" }

fn write_step(edit page: Page, night: Night, chain: [Entry], step: Int) {
  entry = chain[step]
  (id, shift) = chores.porter_and_shift(entry)
  porter = night.porters[id]
  previous = chain.get(step - 1)

  // A porter who could have acted before the previous step was only waiting for a turn.
  was_set_off = previous is some(cause)
    and chores.reaction(porter, entry.thing, cause.before, night.stays) is none
  is_same_shift = previous?.cause is some(:chore(_, earlier)) and earlier == shift
  sentence = if was_set_off {
    "That sets off {porter.name}, who {deed(porter.habit, entry)}."
  } else {
    "{porter.name} {deed(porter.habit, entry)}."
  }

  page.item(margin(if is_same_shift { "" } else { shift.name }), sentence)
}

// Returns what a porter did, to follow their name.
pub fn deed(habit: Habit, entry: Entry) -> Text {
  to = entry.after.place.title()
  match habit {
    :carry_bags => "carries it up to {to}"
    :polish_wet => "polishes it until it shines"
    :water_shiny => "waters it"
    :wash_dusty => "washes it and leaves it wet"
    :strike_shiny => "strikes it and leaves it ringing"
    :lift_shiny => "spirits it up to {to}"
    :lower_wet => "hauls it, dripping, down to {to}"
    :warm_wet => "hugs it until it's warm"
    :bag_ringing => "shushes it into a bag"
    :lift_warm => "serves it up to {to}"
    :dust_warm => "dusts it with pipe ash"
    :unwrap_bagged => "unwraps it, shiny as new"
    :lower_ringing => "rushes it down to {to}"
  }
}

data Circle { length: Int, laps: Int }

// Finds a run of chores that brings a thing back to where it started, and is then repeated exactly.
fn circle_at_start(chain: [Entry]) -> Circle? {
  length = (try chain.find_where(entry => entry.after == chain[0].before)) + 1
  var laps = 1
  while chain[laps * length..].first_items(length) == chain[..length] { laps += 1 }
  if laps > 1 { Circle { length, laps } } else { none }
}

// Says who ran out of actions and who never used one, since both call for a new assignment.
fn write_roll_call(edit page: Page, night: Night) {
  actions = night.actions_by_porter()
  for (label, count) in [("Out of actions", chores.actions_each_shift), ("Did nothing", 0)] {
    var names = List<Text>()
    for id, porter in night.porters {
      if actions[id].size == count { names.push(porter.name) }
    }

    if not names.is_empty() { page.item("{label}: ", "{prose.list(names)}.") }
  }
}
