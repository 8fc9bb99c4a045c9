// The hotel's floors and shifts.

pub table Floor | title: Str         | rooms: Int = 0 {
  cellar        | "the cellar"
  lobby         | "the lobby"
  first         | "the first floor"  | 2
  second        | "the second floor" | 2
  third         | "the third floor"  | 2
  attic         | "the attic"
}

// Returns the floor with the word that goes before it, as in "in the lobby".
pub fn Floor.location(self) -> Text {
  if self is :first | :second | :third { "on {@title}" } else { "in {@title}" }
}

pub fn Floor.above(self) -> Floor? { Floor.all.get(Int(self) + 1) }

pub fn Floor.below(self) -> Floor? { Floor.all.get(Int(self) - 1) }

// The floors that a porter looks after, including both ends.
pub data Area { low: Floor, high: Floor } where Int(low) <= Int(high)

pub const whole_house = Area { low: :cellar, high: :attic }

pub fn Area.between(one: Floor, other: Floor) -> Area {
  if Int(one) <= Int(other) {
    Area { low: one, high: other }
  } else {
    Area { low: other, high: one }
  }
}

pub fn Area.covers(self, floor: Floor) -> Bool { Int(@low) <= Int(floor) <= Int(@high) }

pub fn Area.title(self) -> Text {
  if self == whole_house { return "all floors" }
  if @low == @high { @low.name } else { "{@low.name}-{@high.name}" }
}

// The shifts of one night, in order.
pub type Shift = evening | midnight | dawn
