// Why a command that was understood can't be carried out.
import ./guests { Guest }
import ./house { Floor }
import ./things { Thing }

pub type Refusal =
  | no_such_porter(Text)
  | not_at_desk(Guest)
  | not_staying(Guest)
  | already_there(Guest, Floor)
  | no_room(Floor)
  | not_here(Thing)
  | already_done(Thing)
  | no_orders_left
  | nothing_to_undo
