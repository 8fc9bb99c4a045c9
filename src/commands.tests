expect parse("  ") is none
expect parse("Ring the bell") == :ring
expect parse("dance") fails :unknown_command("dance")
expect parse("look out") fails :usage(:look)

test "an assignment can be written in several ways" {
  line = each(
    "assign hoist lobby-2 dawn",
    "assign hoist dawn second-lobby",
    "Assign Hoist to the lobby to the second floor at dawn",
  )
  expect parse(line) == :assign("hoist", Area { low: :lobby, high: :second }, :dawn)
}

expect parse("assign hoist-2 all") == :assign("hoist-2", whole_house, none)
expect parse("assign hoist midnight") == :assign("hoist", none, :midnight)
expect parse("assign hoist") fails :usage(:assign)
expect parse("assign hoist dawn evening") fails :usage(:assign)
expect parse("assign hoist 1 2 3") fails :usage(:assign)
expect parse("assign hoist 1-9") fails :not_a_posting("1-9")

test "a guest can be called by their full title" {
  guest = each(Guest.all)
  expect parse("accept {guest.title} on the third floor") == :accept(guest, :third)
}

expect parse("accept vole") fails :usage(:accept)
expect parse("accept mole 1") fails :not_a_guest("mole")
expect parse("accept vole roof") fails :not_a_floor("roof")

test "a thing can be called by its full label" {
  thing = each(Thing.all)
  expect parse("trace the {thing.label}") == :trace(thing)
}

expect parse("trace dog") fails :not_a_thing("dog")
expect parse("carry the cat to the attic") == :order(:cat, :carry_to(:attic))
expect parse("splash cat") == :order(:cat, :splash)
expect parse("lock cat") == :order(:cat, :lock)
expect parse("carry cat") fails :usage(:carry)
