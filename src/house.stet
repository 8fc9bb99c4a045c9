// The hotel's floors and shifts.

pub table Floor | title: Str {
  cellar        | "the cellar"
  lobby         | "the lobby"
  first         | "the first floor"
  second        | "the second floor"
  third         | "the third floor"
  attic         | "the attic"
}

// Returns the floor with the word that goes before it, as in "in the lobby".
pub fn Floor.location(self) -> Text {
  if self is :first | :second | :third { "on {@title}" } else { "in {@title}" }
}
