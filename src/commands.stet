// Turns a line that the player typed into a command.
import ./house { Area, Floor, Shift, whole_house }

pub type Command =
  | look
  | ring
  | staff
  | assign(name: Text, area: Area?, shift: Shift?)
  | help
  | quit

pub type Misread = unknown_command(Text) | usage(Verb) | not_a_posting(Text)

// The player starts a line with a case's name.
pub table Verb | operands: Str         | summary: Str {
  look         | ""                    | "see the hotel"
  ring         | ""                    | "ring for another porter, who stays forever"
  staff        | ""                    | "list the porters and their habits"
  assign       | "PORTER FLOORS SHIFT" | "set floors, shift or both: assign hoist lobby-2 dawn"
  help         | ""                    | "show this page"
  quit         | ""                    | "leave the hotel"
}

// These are skipped, so that "assign Hoist to the first floor at dawn" works too.
const filler_words: List<Text> = ["the", "to", "on", "in", "at", "floor", "floors", "shift"]

// Returns none for a line that has nothing on it.
pub fn parse(line: Str) -> Command? {
  lowered = line.lower_ascii()
  words = lowered.words().filter(word => not filler_words.any(filler => filler == word))
  first = try words.first()
  verb = Verb.from_name(first) else fail Misread.unknown_command(first)

  match (verb, words[1..]) {
    (:look, []) => :look
    (:ring, [] | ["bell"]) => :ring
    (:staff, []) => :staff
    (:assign, [name, _, ..]) => parse_assignment(name, words[2..])
    (:help, _) => :help
    (:quit, []) => :quit
    else => fail Misread.usage(verb)
  }
}

fn parse_floor(word: Str) -> Floor? {
  match word {
    "1" => :first
    "2" => :second
    "3" => :third
    else => Floor.from_name(word)
  }
}

// The floors and the shift may come in either order.
fn parse_assignment(name: Str, words: [Str]) -> Command {
  var floors = List<Floor>(), shifts = List<Shift>()
  for word in words {
    if word == "all" {
      floors.extend([whole_house.low, whole_house.high])
    } else if Shift.from_name(word) is some(shift) {
      shifts.push(shift)
    } else {
      for end in word.split('-') {
        floors.push(parse_floor(end) else fail Misread.not_a_posting(word))
      }
    }
  }

  if shifts.size > 1 { fail Misread.usage(:assign) }
  area: Area? = match floors[..] {
    [] => none
    [only] => Area.between(only, only)
    [one, other] => Area.between(one, other)
    else => fail Misread.usage(:assign)
  }

  :assign(name, area, shifts.first())
}
