// Taking back the day's decisions.
part of hotel

// Something that the player has done today, and can take back.
pub type Decision =
  | assignment(id: Size, before: Porter)
  | booking(Guest)
  | move(Guest)
  | cancellation(Guest)
  | order(Thing)

// A decision, with what it may have changed as it was just before. The staff list isn't here, since
// porters who come afterward have to stay.
data Checkpoint {
  decision: Decision,
  stays: List<Stay>,
  orders_left: Int,
  journal_size: Size,        // The decision left this much of the journal alone.
  later_steps: List<Entry>,  // The rest of it, which only a cancellation rewrites.
}

// Most decisions only add to the journal. One that rewrites it says from which position.
fn Hotel.checkpoint(self, take decision: Decision, rewrites_from: Size? = none) -> Checkpoint {
  proved require if rewrites_from is some(at) { at <= @inventory.journal.size }

  journal_size = rewrites_from else @inventory.journal.size
  Checkpoint {
    decision,
    stays: @stays,
    orders_left: @orders_left,
    journal_size,
    later_steps: @inventory.journal[journal_size..],
  }
}

// Takes back today's latest decision that still stands, and returns it.
pub fn Hotel.undo(edit self) -> Decision {
  claim succeeds == not (old @checkpoints).is_empty()
  claim if fails { identical(self, old self) }

  claim if succeeds and (old @checkpoints).last() is some(last) {
    @checkpoints + [last] == old @checkpoints
      and result == last.decision
      and @stays == last.stays
      and @orders_left == last.orders_left
      and @inventory.journal == (old @inventory.journal)[..last.journal_size] + last.later_steps
      and @porters
        == if result is :assignment(id, before) {
          (old @porters).with_item_at(id, before)
        } else {
          old @porters
        }
  }

  claim identical(self, Hotel {
    ..old self,
    porters: @porters,
    stays: @stays,
    orders_left: @orders_left,
    inventory: @inventory,
    checkpoints: @checkpoints,
  })

  checkpoint = @checkpoints.pop() else fail Refusal.nothing_to_undo
  if checkpoint.decision is :assignment(id, before) { @porters[id] = before }
  @stays = checkpoint.stays
  @orders_left = checkpoint.orders_left
  @inventory.rewrite(checkpoint.journal_size, checkpoint.later_steps)
  checkpoint.decision
}

spec fn fits_the_staff(decision: Decision, porters: [Porter]) -> Bool {
  :assignment(id, before) = decision else return true
  id < porters.size and porters[id].name == before.name and porters[id].habit == before.habit
}

// Each checkpoint has to fit the journal that the ones after it go back to.
spec fn fit_the_journal(checkpoints: [Checkpoint], journal: [Entry], day: Int) -> Bool {
  last = checkpoints.last() else return true
  if last.journal_size > journal.size { return false }

  restored = journal[..last.journal_size] + last.later_steps
  rulebook.is_in_pencil(journal, last.journal_size, day)
    and rulebook.is_in_pencil(last.later_steps, 0, day)
    and only_arrivals_enter(last.later_steps)
    and has_no_gaps(restored)
    and rulebook.orders_on(day, restored) + last.orders_left == 3
    and last.orders_left >= 0
    and fit_the_journal(checkpoints[..checkpoints.size - 1], restored, day)
}
