expect parse("  ") is none
expect parse("Ring the bell") == :ring
expect parse("dance") fails :unknown_command("dance")
expect parse("look out") fails :usage(:look)

test "an assignment can be written in several ways" {
  line = each(
    "assign hoist lobby-2 dawn",
    "assign hoist dawn second-lobby",
    "Assign Hoist to the lobby to the second floor at dawn",
  )
  expect parse(line) == :assign("hoist", Area { low: :lobby, high: :second }, :dawn)
}

expect parse("assign hoist-2 all") == :assign("hoist-2", whole_house, none)
expect parse("assign hoist midnight") == :assign("hoist", none, :midnight)
expect parse("assign hoist") fails :usage(:assign)
expect parse("assign hoist dawn evening") fails :usage(:assign)
expect parse("assign hoist 1 2 3") fails :usage(:assign)
expect parse("assign shift") fails :unnamed_shift
expect parse("assign dawn shift") fails :usage(:assign)
expect parse("assign hoist 1-9") fails :not_a_posting("1-9")

test "a guest can be called by their full title" {
  guest = each(Guest.all)
  expect parse("accept {guest.title} on the third floor") == :accept(guest, :third)
  expect parse("move {guest.title} to the third floor") == :move(guest, :third)
  expect parse("cancel {guest.title}") == :cancel(guest)
}

expect parse("accept vole") fails :usage(:accept)
expect parse("accept mole 1") fails :not_a_guest("mole")
expect parse("accept vole roof") fails :not_a_floor("roof")

test "a thing can be called by its full label" {
  thing = each(Thing.all)
  expect parse("trace the {thing.label}") == :trace(thing)
  expect parse("foretell the {thing.label}") == :foretell(thing)
}

expect parse("trace dog") fails :not_a_thing("dog")
expect parse("carry the cat to the attic") == :order(:cat, :carry_to(:attic))
expect parse("splash cat") == :order(:cat, :splash)
expect parse("lock cat") == :order(:cat, :lock)
expect parse("carry cat") fails :usage(:carry)

const small_words: List<Text> = ["the", "to", "on", "in", "at", "floor", "floors"]

// Returns the words that the game itself teaches a player.
fn vocabulary() -> List<Text> {
  phrases = Verb.all.map(verb => "{verb.name}")
    + Floor.all.map(floor => floor.location())
    + Shift.all.map(shift => "{shift.name} shift")
    + Thing.all.map(thing => "{thing.label}")
    + Guest.all.map(guest => guest.title.lower_ascii())
    + small_words
  Set.of(phrases.join(" ").words().map(word => "{word}")).keys()
}

// Returns the words for what a command is done to.
fn objects_of(command: Command) -> Text {
  match command {
    :ring => "desk bell"
    :accept(guest, floor) | :move(guest, floor) => "{guest.title.lower_ascii()} {floor.name}"
    :cancel(guest) => guest.title.lower_ascii()
    :order(thing, :carry_to(floor)) => "{thing.label} {floor.name}"
    :order(thing, _) | :trace(thing) | :foretell(some(thing)) => "{thing.label}"
    :assign(name, area, shift) => {
      when = shift.map(each => "{each.name} shift") else ""
      "{name} {area?.low.name else ""} {area?.high.name else ""} {when}"
    }
    :look | :staff | :guests | :undo | :foretell(none) | :night | :rules | :help | :quit => ""
  }
}

// A line may be refused. Otherwise it has to be read as a command that accounts for all its words.
fn check_reading(words: [Text]) {
  parsed = parse(words.join(" ")) catch _ { return }
  command = parsed else panic("{words} would get no answer")
  expect Verb.from_name(words[0]) is not none
  if command is :help { return }

  objects = objects_of(command)
  rest = words[1..]
  expect rest.all(word => small_words.has(word) or objects.words().has(word))
  expect rest.is_empty() or rest.any(word => objects.words().has(word))
}

test "a stray word is never dropped to make a line into a command" {
  line = each(
    "",
    "ring",
    "ring the bell",
    "night",
    "undo",
    "foretell",
    "foretell the stuffed moose",
    "quit",
    "assign hoist lobby",
    "assign hoist dawn",
    "accept miss vole first",
    "move miss vole to the second floor",
    "cancel miss vole",
    "carry the cat to the attic",
    "splash the alarm clock",
    "lock armour",
    "trace",
  )
  words = line.words().map(word => "{word}")
  for stray in vocabulary() {
    for at in 0..=words.size { check_reading(words[..at] + [stray] + words[at..]) }
  }
}
