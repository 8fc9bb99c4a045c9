// The things that can be in the hotel, and the states that they can be in.
import ./house { Floor }

pub type Condition = dusty | wet | shiny | warm | ringing | bagged

pub type Place = on(Floor) | away

pub data State { place: Place, condition: Condition }

// The player calls a thing by its case's name. The hotel's own things start on a floor.
pub table Thing | label: Str = name | first_condition: Condition | first_place: Place = :away {
  kettle        | _                 | :dusty                     | :on(:cellar)
  bell          | "desk bell"       | :dusty                     | :on(:lobby)
  fern          | _                 | :wet                       | :on(:lobby)
  cat           | _                 | :shiny                     | :on(:first)
  piano         | _                 | :dusty                     | :on(:second)
  armour        | "suit of armour"  | :shiny                     | :on(:third)
  moose         | "stuffed moose"   | :wet                       | :on(:attic)
}

pub fn Thing.first_state(self) -> State {
  State { place: @first_place, condition: @first_condition }
}
