// Where everything is, and how it got there. A thing's state is only ever read from the journal,
// so nothing can move without leaving a trace.
import ./house { Floor, Shift }
import ./things { State, Thing }

pub type Cause =
  | chore(porter: Size, Shift)  // A porter's id is their position in the order of hiring.
  | arrival
  | departure
  | order
  | unlocking
  | weather

pub data Entry { day: Int, cause: Cause, thing: Thing, before: State, after: State }

// Replays a journal to find a thing's state.
pub spec fn state_after(journal: [Entry], thing: Thing) -> State {
  last = journal.last() else return thing.first_state()
  if last.thing == thing { last.after } else { state_after(journal[..journal.size - 1], thing) }
}

// Counts a journal's entries, up to and including a thing's last one.
pub spec fn size_at_last_step(journal: [Entry], thing: Thing) -> Int {
  claim 0 <= result <= journal.size
  claim every at in result..journal.size { journal[at].thing != thing }
  claim if result == 0 {
    state_after(journal, thing) == thing.first_state()
  } else {
    journal[result - 1].thing == thing and state_after(journal, thing) == journal[result - 1].after
  }

  last = journal.last() else return 0
  if last.thing == thing {
    journal.size
  } else {
    size_at_last_step(journal[..journal.size - 1], thing)
  }
}

pub spec fn is_extended(before: [Entry], after: [Entry]) -> Bool {
  before.size <= after.size and every at, entry in before { after[at] == entry }
}

pub spec fn adds_no_chores(before: [Entry], after: [Entry]) -> Bool {
  is_extended(before, after)
    and every at in before.size..after.size { after[at].cause is not :chore(_, _) }
}

// Says whether each entry picks a thing up as the entries before it left it.
pub spec fn has_no_gaps(journal: [Entry]) -> Bool {
  every at, entry in journal { entry.before == state_after(journal[..at], entry.thing) }
}

pub type Inventory {
  pub readonly journal: List<Entry> = [],
  latest: Map<Thing, Size> = Map(),  // The position of each thing's last entry.
}
  claim every _, at in @latest { at < @journal.size }

  // Each thing is where the journal left it.
  claim every thing: Thing {
    state_in(@journal, @latest, thing) == state_after(@journal, thing)
  }

  // The journal alone decides which thing draws a porter, so a step that's taken back leaves no
  // mark.
  claim every thing: Thing {
    size_at_last_step(@journal, thing) == if @latest.get(thing) is some(at) { at + 1 } else { 0 }
  }

  claim has_no_gaps(@journal)

fn state_in(journal: [Entry], latest: Map<Thing, Size>, thing: Thing) -> State {
  if latest.get(thing) is some(at) { journal[at].after } else { thing.first_state() }
}

pub proof fn journal_decides_all(one: Inventory, other: Inventory) {
  claim if one.journal == other.journal { one == other }
}

// Striking out one thing's later steps puts it back as it was, and leaves no gap in any trace.
pub proof fn strike_out(earlier: [Entry], later: [Entry], thing: Thing) {
  require has_no_gaps(earlier + later)

  spec left = earlier + later.filter(step => step.thing != thing)

  claim has_no_gaps(left)
  claim state_after(left, thing) == state_after(earlier, thing)
  claim every other: Thing {
    other == thing or state_after(left, other) == state_after(earlier + later, other)
  }

  if later.size > 0 { strike_out(earlier, later[..later.size - 1], thing) }
}

pub fn Inventory.new() -> Inventory {
  claim result.journal.is_empty()

  Inventory {}
}

pub fn Inventory.state(self, thing: Thing) -> State {
  claim result == state_after(@journal, thing)

  state_in(@journal, @latest, thing)
}

// Returns a number that's higher the more recently a thing was disturbed.
pub fn Inventory.freshness(self, thing: Thing) -> Int {
  if @latest.get(thing) is some(at) { at + 1 } else { 0 }
}

// Returns the position in the journal at which a thing was brought in on that day.
pub fn Inventory.find_arrival(self, thing: Thing, day: Int) -> Size? {
  @journal.find_last_where(
    entry => entry.day == day and entry.cause is :arrival and entry.thing == thing
  )
}

// This is the only way to put a thing in a new state. Returns the new entry.
pub fn Inventory.record(edit self, day: Int, cause: Cause, thing: Thing, after: State) -> Entry {
  claim result == Entry { day, cause, thing, before: (old self).state(thing), after }
  claim @journal == old @journal + [result]

  entry = Entry { day, cause, thing, before: @state(thing), after }
  @latest[thing] = @journal.size
  @journal.push(entry)
  entry
}

// Keeps the journal's first entries, and puts these steps in place of the rest. Things then lie and
// draw porters as if nothing else had ever happened.
pub fn Inventory.rewrite(edit self, size: Size, steps: [Entry]) {
  proved require size <= @journal.size and has_no_gaps(@journal[..size] + steps)
  claim @journal == (old @journal)[..size] + steps

  while @journal.size > size { @erase_last() }
  for step in steps { _ = @record(step.day, step.cause, step.thing, step.after) }
}

fn Inventory.erase_last(edit self) {
  proved require @journal.size > 0
  claim @journal == (old @journal)[..(old @journal).size - 1]

  thing = @journal.remove(@journal.size - 1).thing
  prove every other: Thing {
    other == thing or state_after(@journal, other) == state_after(old @journal, other)
  }

  if @journal.find_last_where(entry => entry.thing == thing) is some(at) {
    prove size_at_last_step(@journal, thing) == at + 1
    @latest[thing] = at
  } else {
    prove size_at_last_step(@journal, thing) == 0
    @latest.swap_remove(thing)
  }
}

pub fn Inventory.things_on(self, floor: Floor) -> List<Thing> {
  // A thing is listed for the floor that it's on, and so for no other.
  claim every thing: Thing { result.has(thing) == (@state(thing).place.floor() == floor) }

  @those_on(floor, Thing.all)
}

// This takes any list, since its proof is unreliable when the prover can see all 27 things.
fn Inventory.those_on(self, floor: Floor, among: [Thing]) -> List<Thing> {
  claim every thing: Thing {
    result.has(thing) == (among.has(thing) and @state(thing).place.floor() == floor)
  }

  among.filter(thing => @state(thing).place.floor() == floor)
}

// Returns all that has happened to a thing, oldest first.
pub fn Inventory.trace_of(self, thing: Thing) -> List<Entry> {
  claim result == @journal.filter(entry => entry.thing == thing)

  // The trace runs from where the thing began to where it is now, with no gaps.
  claim if result.size > 0 { result[0].before == thing.first_state() }
  claim every at in 1..result.size { result[at].before == result[at - 1].after }
  claim @state(thing) == if result.last() is some(last) { last.after } else { thing.first_state() }

  var steps = List<Entry>()
  for at, entry in @journal {
    invariant state_after(@journal[..at], thing)
      == if steps.last() is some(last) { last.after } else { thing.first_state() }

    if entry.thing == thing { steps.push(entry) }
  }

  steps
}
