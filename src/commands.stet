// Turns a line that the player typed into a command.
import ./guests { Guest }
import ./house { Area, Floor, Shift, whole_house }
import ./orders { Order }
import ./things { Thing }

pub type Command =
  | look
  | ring
  | staff
  | assign(name: Text, area: Area?, shift: Shift?)
  | guests
  | accept(Guest, Floor)
  | move(Guest, Floor)
  | cancel(Guest)
  | order(Thing, Order)
  | undo
  | foretell(Thing?)
  | night
  | trace(Thing)
  | rules
  | help
  | quit

pub type Misread =
  | unknown_command(Text)
  | usage(Verb)
  | unnamed_shift
  | not_a_posting(Text)
  | not_a_floor(Text)
  | not_a_guest(Text)
  | not_a_thing(Text)

// The player starts a line with a case's name.
pub table Verb | operands: Str         | summary: Str {
  look         | ""                    | "see the hotel"
  ring         | ""                    | "ring for another porter, who stays forever"
  staff        | ""                    | "list the porters and their habits"
  assign       | "PORTER FLOORS SHIFT" | "set a porter's floors, shift or both"
  guests       | ""                    | "list today's guests and their needs"
  accept       | "GUEST FLOOR"         | "give a guest a room for tonight"
  move         | "GUEST FLOOR"         | "give a guest another room"
  cancel       | "GUEST"               | "send a guest back to the desk"
  carry        | "THING FLOOR"         | "order: take a thing to any floor"
  splash       | "THING"               | "order: make a thing wet"
  lock         | "THING"               | "order: keep a thing from the porters tonight"
  undo         | ""                    | "take back an assignment, booking, move, cancellation or order"
  foretell     | "[THING]"             | "learn tonight's bills, or one thing's fate"
  night        | ""                    | "go to bed, and let the porters work"
  trace        | "THING"               | "follow a thing, porter by porter"
  rules        | ""                    | "learn how the hotel works"
  help         | ""                    | "show this page"
  quit         | ""                    | "leave the hotel"
}

pub fn Verb.usage(self) -> Text { "{@name} {@operands}".trim_end() }

// Skips small words and the rest of a full name, so that "accept Miss Vole on the first floor"
// works too.
fn without_fillers(words: [Str]) -> List<Str> {
  named_things = Thing.all.filter(thing => words.has(thing.name))
  named_guests = Guest.all.filter(guest => words.has(guest.name))
  kept = words.filter(word => {
    is_filler = word is "the" | "to" | "on" | "in" | "at" | "floor" | "floors"
      or named_things.any(thing => thing.name != word and thing.label.words().has(word))
      or named_guests.any(guest => guest.honorific().equals_no_case_ascii(word))
    not is_filler
  })

  // With nothing beside them they aren't fillers: "ring in" doesn't mean "ring".
  if kept.is_empty() { words } else { kept }
}

// The word "shift" can be skipped only if a shift is named. Otherwise "the third shift" would be
// read as the third floor.
fn skip_word_shift(edit words: List<Str>) {
  if not words.has("shift") { return }
  if not Shift.all.any(shift => words.has(shift.name)) { fail Misread.unnamed_shift }
  words.retain(word => word != "shift")
}

// Returns none for a line that has nothing on it.
pub fn parse(line: Str) -> Command? {
  lowered = line.lower_ascii()
  var words = lowered.words().list()
  first = try words.first()
  verb = Verb.from_name(first) else fail Misread.unknown_command(first)
  if verb is :assign { skip_word_shift(edit words) }
  operands = without_fillers(words[1..])
  match (verb, operands[..]) {
    (:look, []) => :look
    (:ring, [] | ["bell"]) => :ring
    (:staff, []) => :staff
    (:assign, [name, _, ..]) => parse_assignment(name, operands[1..])
    (:guests, []) => :guests
    (:accept, [name, floor]) => :accept(read_guest(name), read_floor(floor))
    (:move, [name, floor]) => :move(read_guest(name), read_floor(floor))
    (:cancel, [name]) => :cancel(read_guest(name))
    (:carry, [thing, floor]) => :order(read_thing(thing), :carry_to(read_floor(floor)))
    (:splash, [thing]) => :order(read_thing(thing), :splash)
    (:lock, [thing]) => :order(read_thing(thing), :lock)
    (:undo, []) => :undo
    (:foretell, []) => :foretell(none)
    (:foretell, [thing]) => :foretell(read_thing(thing))
    (:night, []) => :night
    (:trace, [thing]) => :trace(read_thing(thing))
    (:rules, []) => :rules
    (:help, _) => :help
    (:quit, []) => :quit
    else => fail Misread.usage(verb)
  }
}

fn parse_floor(word: Str) -> Floor? {
  match word {
    "1" => :first
    "2" => :second
    "3" => :third
    else => Floor.from_name(word)
  }
}

fn read_floor(word: Str) -> Floor { parse_floor(word) else fail Misread.not_a_floor(word) }

fn read_guest(word: Str) -> Guest { Guest.from_name(word) else fail Misread.not_a_guest(word) }

fn read_thing(word: Str) -> Thing { Thing.from_name(word) else fail Misread.not_a_thing(word) }

// The floors and the shift may come in either order.
fn parse_assignment(name: Str, words: [Str]) -> Command {
  var floors = List<Floor>(), shifts = List<Shift>()
  for word in words {
    if word == "all" {
      floors.extend([whole_house.low, whole_house.high])
    } else if Shift.from_name(word) is some(shift) {
      shifts.push(shift)
    } else {
      for end in word.split('-') {
        floors.push(parse_floor(end) else fail Misread.not_a_posting(word))
      }
    }
  }

  if shifts.size > 1 { fail Misread.usage(:assign) }
  area: Area? = match floors[..] {
    [] => none
    [only] => Area.between(only, only)
    [one, other] => Area.between(one, other)
    else => fail Misread.usage(:assign)
  }

  :assign(name, area, shifts.first())
}
