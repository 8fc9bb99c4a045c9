// The things that can be in the hotel, and the states that they can be in.
import ./house { Floor }

pub type Condition = dusty | wet | shiny | warm | ringing | bagged

pub type Place =
  | on(Floor)
  // In that floor's glass cabinet, where guests can see it and porters can't reach.
  | locked(Floor)
  | away

pub fn Place.floor(self) -> Floor? {
  match self {
    :on(floor) | :locked(floor) => floor
    :away => none
  }
}

pub fn Place.title(self) -> Text {
  match self {
    :on(floor) | :locked(floor) => floor.title
    :away => "the street"
  }
}

pub fn Place.location(self) -> Text {
  match self {
    :on(floor) => floor.location()
    :locked(floor) => "locked up {floor.location()}"
    :away => "out of the hotel"
  }
}

pub data State { place: Place, condition: Condition }

// The player calls a thing by its case's name. The hotel's own things start on a floor.
pub table Thing | label: Str = name | first_condition: Condition | first_place: Place = :away
    | is_bag: Bool = false {
  kettle    | _                | :warm  | :on(:cellar)
  bell      | "desk bell"      | :dusty | :on(:lobby)
  fern      | _                | :wet   | :on(:lobby)
  cat       | _                | :shiny | :on(:first)
  piano     | _                | :dusty | :on(:second)
  armour    | "suit of armour" | :shiny | :on(:third)
  moose     | "stuffed moose"  | :wet   | :on(:attic)
  carpetbag | _                | :dusty | _ | true
  helmet    | _                | :wet
  orchid    | _                | :shiny
  satchel   | _                | :wet   | _ | true
  kitbag    | _                | :dusty | _ | true
  hatbox    | _                | :shiny | _ | true
  clock     | "alarm clock"    | :dusty
  tiara     | _                | :wet
  parcel    | _                | :bagged
  tortoise  | _                | :dusty
  coffin    | _                | :shiny
  statuette | _                | :shiny
  basket    | _                | :warm  | _ | true
  tuba      | _                | :wet
  egg       | "goose egg"      | :shiny
  saddlebag | _                | :wet   | _ | true
  valise    | _                | :shiny | _ | true
  rucksack  | _                | :dusty | _ | true
  wig       | _                | :wet
  teapot    | _                | :ringing
}

pub fn Thing.first_state(self) -> State {
  State { place: @first_place, condition: @first_condition }
}
