// What the housekeeper can be told to do to a thing. Porters take no orders.
import ./house { Floor }
import ./refusals { Refusal }
import ./things { State, Thing }

pub const each_day = 3

pub type Order = carry_to(Floor) | splash | lock

// Returns the thing's state once the order is carried out.
pub fn Order.applied_to(self, thing: Thing, state: State) -> State {
  // An order is never wasted, and never takes a thing into or out of the hotel.
  claim if succeeds {
    result != state and state.place is not :away and result.place is not :away
  }

  floor = state.place.floor() else fail Refusal.not_here(thing)
  after = match self {
    :carry_to(destination) => State { ..state, place: :on(destination) }
    :splash => State { ..state, condition: :wet }
    :lock => State { ..state, place: :locked(floor) }
  }

  if after == state { fail Refusal.already_done(thing) }
  after
}
