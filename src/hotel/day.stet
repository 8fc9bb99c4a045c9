// The decisions that the player makes by day. Each one leaves a checkpoint for undo.
part of hotel

// Changes a porter's area, shift or both, and returns the porter.
pub fn Hotel.assign(edit self, name: Str, area: Area?, shift: Shift?) -> Porter {
  claim succeeds == any porter in old @porters { porter.name.equals_no_case_ascii(name) }
  claim if fails { identical(self, old self) }

  // The porter who was named gets what was asked for, and nothing else changes.
  claim if succeeds {
    any id, before in old @porters {
      before.name.equals_no_case_ascii(name)
        and result
          == Porter { ..before, area: area else before.area, shift: shift else before.shift }
        and @porters == (old @porters).with_item_at(id, result)
        and @checkpoints == old @checkpoints + [(old self).checkpoint(:assignment(id, before))]
    }
  }

  claim identical(self, Hotel { ..old self, porters: @porters, checkpoints: @checkpoints })

  id = @porters.find_where(porter => porter.name.equals_no_case_ascii(name))
    else fail Refusal.no_such_porter(name)
  @checkpoints.push(@checkpoint(:assignment(id, @porters[id])))
  edit porter = @porters[id]
  porter.area = area else porter.area
  porter.shift = shift else porter.shift
  porter
}

// Gives a guest a room for tonight. They leave their belonging in the lobby, unless it's still
// somewhere in the hotel from an earlier visit.
pub fn Hotel.accept(edit self, guest: Guest, floor: Floor) {
  claim succeeds
    == (guests.callers_on(@day, @seed).has(guest)
      and (old @stays).all(stay => stay.guest != guest)
      and floor is :first | :second | :third
      and (old @stays).count(stay => stay.floor == floor) < 2)
  claim if fails { identical(self, old self) }

  claim if succeeds {
    @stays == old @stays + [Stay { guest, floor }]
      and @inventory.journal
        == old @inventory.journal
          + rulebook.brought_in(guest.belonging, old @inventory.journal, @day)
      and @checkpoints == old @checkpoints + [(old self).checkpoint(:booking(guest))]
  }

  claim identical(self, Hotel {
    ..old self,
    stays: @stays,
    inventory: @inventory,
    checkpoints: @checkpoints,
  })

  if not @waiting().has(guest) { fail Refusal.not_at_desk(guest) }
  if not @has_room(floor) { fail Refusal.no_room(floor) }

  @checkpoints.push(@checkpoint(:booking(guest)))
  @stays.push(Stay { guest, floor })
  thing = guest.belonging
  if @inventory.state(thing).place is :away {
    _ = @inventory.record(@day, :arrival, thing, State {
      place: :on(:lobby),
      condition: thing.first_condition,
    })
  }
}

// Gives one of tonight's guests another room. Their belonging stays where it is.
pub fn Hotel.move(edit self, guest: Guest, floor: Floor) {
  claim succeeds
    == ((old @stays).any(stay => stay.guest == guest and stay.floor != floor)
      and floor is :first | :second | :third
      and (old @stays).count(stay => stay.floor == floor) < 2)
  claim if fails { identical(self, old self) }

  claim if succeeds {
    @stays
        == (old @stays).map(stay => if stay.guest == guest { Stay { guest, floor } } else { stay })
      and @checkpoints == old @checkpoints + [(old self).checkpoint(:move(guest))]
  }

  claim identical(self, Hotel { ..old self, stays: @stays, checkpoints: @checkpoints })

  at = @stays.find_where(stay => stay.guest == guest) else fail Refusal.not_staying(guest)
  if @stays[at].floor == floor { fail Refusal.already_there(guest, floor) }
  if not @has_room(floor) { fail Refusal.no_room(floor) }

  @checkpoints.push(@checkpoint(:move(guest)))
  @stays[at].floor = floor
}

// Sends one of tonight's guests back to the desk. If their belonging came today, it's as if it
// never had. A trace can't start with an order, so any orders for it are struck out too, and the
// player gets them back. Returns how many.
pub fn Hotel.cancel(edit self, guest: Guest) -> Int {
  claim succeeds == (old @stays).any(stay => stay.guest == guest)
  claim if fails { identical(self, old self) }

  claim if succeeds {
    @stays == (old @stays).filter(stay => stay.guest != guest)
      and @inventory.journal == rulebook.sent_back(guest.belonging, old @inventory.journal, @day)
  }

  // It's free, and only orders for a belonging that goes back out are returned.
  claim if succeeds { result >= 0 and @orders_left == old @orders_left + result }
  claim @orders_left == old @orders_left
    or (@inventory.state(guest.belonging).place is :away and any entry in old @inventory.journal {
      entry.thing == guest.belonging and entry.day == @day and entry.cause is :order
    })

  claim if succeeds and rulebook.was_brought_in(guest.belonging, old @inventory.journal, @day) {
    @inventory.state(guest.belonging).place is :away
  }

  claim if succeeds {
    @checkpoints.last() is some(last)
      and @checkpoints == old @checkpoints + [last]
      and last.decision == :cancellation(guest)
      and last.stays == old @stays
      and last.orders_left == old @orders_left
      and last.journal_size <= @inventory.journal.size
      and @inventory.journal[..last.journal_size] + last.later_steps == old @inventory.journal
  }

  claim identical(self, Hotel {
    ..old self,
    stays: @stays,
    orders_left: @orders_left,
    inventory: @inventory,
    checkpoints: @checkpoints,
  })

  at = @stays.find_where(stay => stay.guest == guest) else fail Refusal.not_staying(guest)
  thing = guest.belonging
  checkpoint = @checkpoint(:cancellation(guest), @inventory.find_arrival(thing, @day))
  from = checkpoint.journal_size
  steps = checkpoint.later_steps
  returned = steps.count(step => step.thing == thing and step.cause is :order)
  _ = @stays.remove(at)
  @orders_left += returned

  // The prover needs both lemmas: that these steps hold all that's to be struck out, and that
  // striking it out leaves no gap in any trace.
  proof cuts_at_the_arrival(@inventory.journal, from, thing, @day)
  proof inventory.strike_out(@inventory.journal[..from], steps, thing)
  @inventory.rewrite(from, steps.filter(step => step.thing != thing))
  @checkpoints.push(checkpoint)
  returned
}

// Has the housekeeper do something to a thing, and returns the journal's entry for it.
pub fn Hotel.give_order(edit self, thing: Thing, order: Order) -> Entry {
  spec before = (old @inventory).state(thing)
  spec wanted = rulebook.as_ordered(order, before)

  claim succeeds == (old @orders_left > 0 and before.place is not :away and wanted != before)
  claim if fails { identical(self, old self) } else { @orders_left == old @orders_left - 1 }

  claim if succeeds {
    result == Entry { day: @day, cause: :order, thing, before, after: wanted }
      and @inventory.journal == old @inventory.journal + [result]
      and @checkpoints == old @checkpoints + [(old self).checkpoint(:order(thing))]
  }

  claim identical(self, Hotel {
    ..old self,
    orders_left: @orders_left,
    inventory: @inventory,
    checkpoints: @checkpoints,
  })

  if @orders_left == 0 { fail Refusal.no_orders_left }
  after = order.applied_to(thing, @inventory.state(thing))
  @checkpoints.push(@checkpoint(:order(thing)))
  @orders_left -= 1
  @inventory.record(@day, :order, thing, after)
}
