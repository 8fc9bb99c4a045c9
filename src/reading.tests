// Helps tests read the game's pages as a player would, from the words alone.
import ./house { Floor }
import ./things { Condition, State }

// Joins the rows of each wrapped sentence, and keeps the gaps.
pub fn sentences(lines: [Text]) -> List<Text> {
  var joined = List<Text>(), is_open = false
  for line in lines {
    if is_open { joined[joined.size - 1] += " {line.trim()}" } else { joined.push(line) }
    is_open = not (line.is_empty() or line.ends_with(".") or line.ends_with(":"))
  }

  joined
}

pub fn floor_in(words: Str) -> Floor {
  [floor] = Floor.all.filter(each => words.contains(each.title))
    else panic("this should name one floor: {words}")
  floor
}

const telling_words: List<(Text, Condition)> = [
  ("dusts", :dusty),
  ("waters", :wet),
  ("wet", :wet),
  ("shines", :shiny),
  ("shiny", :shiny),
  ("warm", :warm),
  ("ringing", :ringing),
  ("into a bag", :bagged),
]

// Returns how a porter's deed, such as "waters it", says that a thing was left.
pub fn after_deed(deed: Str, before: State) -> State {
  if deed.contains(" up to ") or deed.contains(" down to ") {
    from = before.place.floor() else panic("a porter can't reach the street")
    to = floor_in(deed)
    expect Int(to) - Int(from) == if deed.contains(" up to ") { 1 } else { -1 }
    return State { ..before, place: :on(to) }
  }

  [(_, condition)] = telling_words.filter(each => deed.contains(each.0))
    else panic("this should tell of one condition: {deed}")
  State { ..before, condition }
}
