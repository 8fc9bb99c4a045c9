// What the prover has to be told about the hotel's methods. Nothing here runs.
part of hotel

// A thing that came today was away until then, so all of today's steps for it are from there on.
proof fn cuts_at_the_arrival(journal: [Entry], from: Size, thing: Thing, day: Int) {
  require has_no_gaps(journal), ends_in_pencil(journal, day), only_arrivals_enter(journal)
  require from <= journal.size
  require if from < journal.size {
    rulebook.was_brought_in(thing, [journal[from]], day)
  } else {
    not rulebook.was_brought_in(thing, journal, day)
  }

  spec earlier = journal[..from]
  spec later = journal[from..]
  spec left = earlier + later.filter(step => step.thing != thing)

  claim rulebook.sent_back(thing, journal, day) == left
  claim rulebook.is_in_pencil(left, from, day)
  claim rulebook.orders_on(day, left)
      + later.count(step => step.thing == thing and step.cause is :order)
    == rulebook.orders_on(day, journal)

  // The prover needs these steps to see that filtering the whole journal leaves `earlier` alone.
  if from < journal.size {
    prove state_after(earlier, thing).place is :away
    prove inventory.size_at_last_step(earlier, thing) <= from
    prove every entry in earlier {
      not (entry.thing == thing and rulebook.is_pencilled(entry, day))
    }

    prove every entry in later { rulebook.is_pencilled(entry, day) }
    prove journal == earlier + later
  }
}
