import random
import ./drawing
import ./guests { Guest }
import ./reading
import ./things { Thing }

test "the morning's news has lost property and the weather" {
  var hotel = Hotel.new(1), page = Page.new()
  hotel.accept(:vole, :first)
  _ = hotel.give_order(:carpetbag, :carry_to(:attic))
  _ = hotel.give_order(:cat, :carry_to(:cellar))
  _ = hotel.give_order(:kettle, :carry_to(:first))
  outcome = hotel.pass_night()
  write(edit page, outcome, hotel)

  expect page.lines.join("\n") == """
    Miss Vole leaves without the carpetbag, which is in the attic.
    Dust settles on the kettle, no longer warm.
    The boiler warms the cat.
    The roof leaks on the carpetbag.
    """
}

test "in any game, the news tells of all that's left behind, sent on or changed, and no more" (
  seed: Int,
) {
  var hotel = Hotel.new(seed), rng = random.new(seed)
  for _ in 0..12 {
    drawing.play_day(edit hotel, edit rng)
    lodgers = hotel.stays.map(stay => stay.guest)
    var at_dawn = Map.of(Thing.all, thing => (thing, hotel.inventory.state(thing)))
    outcome = hotel.pass_night()
    for chore in outcome.night.chores { at_dawn[chore.thing] = chore.after }

    var left = List<Text>(), sent = List<Text>(), changed = List<Thing>()
    for guest in lodgers {
      :on(floor) = hotel.inventory.state(guest.belonging).place else continue
      left.push(
        "{guest.title} leaves without the {guest.belonging.label}, which is {floor.location()}."
      )
    }

    // The map lists a floor's things in this order too.
    for thing, before in at_dawn {
      now = hotel.inventory.state(thing)
      if now.condition != before.condition { changed.push(thing) }
      if before.place is :away or now.place is not :away { continue }
      owner = Guest.all.first_where(guest => guest.belonging == thing)
        else panic("the hotel's own things never leave")
      if not lodgers.has(owner) {
        sent.push("The {thing.label} is sent on to {owner.title} from {before.place.title()}.")
      }
    }

    // A new porter has a paragraph of their own.
    var page = Page.new()
    write(edit page, Outcome { ..outcome, summoned: none }, hotel)
    news = reading.unwrapped(page.lines)
    expect news.first_items(left.size + sent.size) == left + sent
    weather = news[left.size + sent.size..]
    expect weather.size == changed.size
    for at, thing in changed { expect weather[at].contains(" the {thing.label}") }
  }
}
