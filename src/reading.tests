// Helps tests read the game's pages as a player would, from the words alone.
import ./guests { Guest, Stay }
import ./house { Floor }
import ./things { Condition, Place, State, Thing }

// Joins each wrapped row to the unfinished one above it, and keeps the gaps. The items of a list
// have no full stop to finish them, so for a list, say how far in a wrapped row starts at least.
pub fn unwrapped(rows: [Text], min_indent: Size = 0) -> List<Text> {
  var joined = List<Text>(), is_open = false
  for row in rows {
    if is_open and not row.is_empty() and row.starts_with(" ".repeat(min_indent)) {
      joined[joined.size - 1] += " {row.trim()}"
    } else {
      joined.push(row)
    }

    is_open = not (row.is_empty() or row.ends_with(".") or row.ends_with(":"))
  }

  joined
}

// Reads a page of lists, such as the map or help. No item there starts more than four spaces in.
pub fn items(rows: [Text]) -> List<Text> { unwrapped(rows, 5).map(item => "{item.trim()}") }

pub fn floor_named(word: Str) -> Floor { Floor.from_name(word) else panic("no such floor: {word}") }

pub fn floor_in(words: Str) -> Floor {
  [floor] = Floor.all.filter(each => words.contains(each.title))
    else panic("this should name one floor: {words}")
  floor
}

const telling_words: List<(Text, Condition)> = [
  ("dusts", :dusty),
  ("waters", :wet),
  ("wet", :wet),
  ("shines", :shiny),
  ("shiny", :shiny),
  ("warm", :warm),
  ("ringing", :ringing),
  ("into a bag", :bagged),
]

// Returns how a porter's deed, such as "waters it", says that a thing was left.
pub fn after_deed(deed: Str, before: State) -> State {
  if deed.contains(" up to ") or deed.contains(" down to ") {
    from = before.place.floor() else panic("a porter can't reach the street")
    to = floor_in(deed)
    expect Int(to) - Int(from) == if deed.contains(" up to ") { 1 } else { -1 }
    return State { ..before, place: :on(to) }
  }

  [(_, condition)] = telling_words.filter(each => deed.contains(each.0))
    else panic("this should tell of one condition: {deed}")
  State { ..before, condition }
}

// What the map shows, in the order that it's written.
pub data ShownMap { figures: List<Int>, stays: List<Stay>, things: List<(Thing, State)> }

pub fn ShownMap.states_of(self, thing: Thing) -> List<State> {
  @things.filter(each => each.0 == thing).map(each => each.1)
}

// Reads the reply to `look`, which has three lines of heading and then a row for each floor.
pub fn map_in(rows: [Text]) -> ShownMap {
  lines = items(rows[..rows.find("") else rows.size])
  expect lines.size == 3 + Floor.all.size
  figures = lines[..3].join(" ").words().filter_map(word => word.trim_suffix(".").to_int())
  var shown = ShownMap { figures, stays: [], things: [] }
  for row in lines[3..] {
    (name, some(contents)) = row.cut(' ') else panic("this should be a floor's row: {row}")
    floor = floor_named(name)
    if contents.trim() == "-" { continue }
    for item in contents.trim().split_text(", ") {
      if Guest.all.first_where(each => item == "[{each.title}]") is some(guest) {
        shown.stays.push(Stay { guest, floor })
      } else {
        shown.things.push(thing_in(item, floor))
      }
    }
  }

  shown
}

// Reads an item of the map, such as "dusty carpetbag (a bag) (locked up)".
fn thing_in(item: Str, floor: Floor) -> (Thing, State) {
  [thing] = item.words().filter_map(word => Thing.from_name(word))
    else panic("this should name one thing: {item}")
  expect item.contains("(a bag)") == thing.is_bag
  condition = Condition.from_name(item.cut(' ').0) else panic("no such condition: {item}")
  place: Place = if item.contains("(locked up)") { :locked(floor) } else { :on(floor) }
  (thing, State { place, condition })
}
