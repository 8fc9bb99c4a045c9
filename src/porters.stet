// The porters and their habits.
import random
import ./house { Area, Shift, whole_house }

// The first three arrive in this order in every game.
pub table Habit | surname: Str | statement: Str                                    | entrance: Str {
  carry_bags    | "Hoist"      | "carries any unattended bag upstairs"             | "unfolds himself from the dumbwaiter"
  polish_wet    | "Buffle"     | "polishes whatever is wet"                        | "backs in through the door, wiping out her own footprints"
  water_shiny   | "Drizzle"    | "waters anything that shines"                     | "has apparently been behind the curtain all along, with a can"
  wash_dusty    | "Suds"       | "washes anything dusty"                           | "rises from the laundry chute, pink to the elbows"
  strike_shiny  | "Clang"      | "strikes anything that shines, to hear it ring"   | "marches in with a very small hammer"
  lift_shiny    | "Magpie"     | "carries anything that shines upstairs"           | "drops from the chandelier, jingling"
  lower_wet     | "Sump"       | "carries whatever is wet downstairs"              | "climbs out of a drain and bows"
  warm_wet      | "Crumpet"    | "warms whatever is wet"                           | "steps out of the fireplace, gently steaming"
  bag_ringing   | "Hush"       | "puts anything that rings in a bag"               | "is suddenly beside you, one finger on the bell"
  lift_warm     | "Salver"     | "carries anything warm upstairs"                  | "glides in beneath an empty tray"
  dust_warm     | "Ashby"      | "knocks out his pipe on anything warm, leaving it dusty" | "condenses out of a cough"
  unwrap_bagged | "Rummage"    | "unwraps anything bagged, and it comes out shiny" | "lets herself out of a parcel that came on Tuesday"
  lower_ringing | "Wince"      | "carries anything that rings downstairs"          | "tiptoes in to ask who made that dreadful noise"
}

const fixed_arrivals = 3

pub data Porter { name: Text, habit: Habit, area: Area = whole_house, shift: Shift = :evening }

// The order in which habits answer the bell. When it runs out, it starts again with their cousins.
pub type Agency { habits: List<Habit> } where habits.size > 0

pub fn Agency.new(edit rng: random.Rng) -> Agency {
  var habits = copy Habit.all[..]
  rng.shuffle(edit habits[fixed_arrivals..])
  Agency { habits }
}

// Returns the porter who comes when `hired` others have come already.
pub fn Agency.porter(self, hired: Size) -> Porter {
  habit = @habits[hired % @habits.size]
  generation = hired / @habits.size + 1
  name = if generation == 1 { "{habit.surname}" } else { "{habit.surname}-{generation}" }
  Porter { name, habit }
}
