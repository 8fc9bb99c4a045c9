// The people who ask for a room, and what they need.
import random
import ./house { Floor, Shift }
import ./things { Condition, Thing }

pub type Need =
  | delivered             // Their belonging is on their floor.
  | made(Condition)       // Their belonging is in this condition, wherever it is.
  | near(Condition)       // Something on their floor is in this condition.
  | spared(Condition)     // Nothing on their floor is.
  | lent(Thing)           // This thing of the hotel's is on their floor.
  | quiet(Shift)          // No chore touched their floor during this shift.
  | bustle(chores: Int)   // At least this many chores touched their floor.
  | passed(porters: Int)  // At least this many different porters handled their belonging.

// The player calls a guest by the case's name. The first three call on the first day of every game,
// since the first three porters can help them.
pub table Guest | title: Str        | story: Str                    | belonging: Thing | needs: List<Need> {
  vole          | "Miss Vole"       | "a governess on the run"      | :carpetbag       | [:delivered, :quiet(:midnight)]
  bluster       | "Colonel Bluster" | "on parade tomorrow"          | :helmet          | [:made(:shiny), :bustle(2)]
  frond         | "Dr Frond"        | "a botanist"                  | :orchid          | [:made(:wet), :lent(:fern)]
  ague          | "Mr Ague"         | "who feels a chill coming"    | :satchel         | [:delivered, :near(:warm), :spared(:wet)]
  brine         | "Captain Brine"   | "unable to sleep on dry land" | :kitbag          | [:delivered, :made(:wet), :near(:wet)]
  trill         | "Madame Trill"    | "a soprano"                   | :hatbox          | [:delivered, :lent(:piano), :near(:ringing)]
  snore         | "Canon Snore"     | "who must not miss his train" | :clock           | [:made(:ringing), :delivered, :quiet(:midnight)]
  gilt          | "Lady Gilt"       | "who dresses for breakfast"   | :tiara           | [:made(:shiny), :delivered, :spared(:dusty)]
  tally         | "Mr Tally"        | "a student of inefficiency"   | :parcel          | [:passed(4), :bustle(5)]
  slow          | "Professor Slow"  | "travelling with a friend"    | :tortoise        | [:made(:warm), :delivered]
  pall          | "Count Pall"      | "homesick for his crypt"      | :coffin          | [:made(:dusty), :delivered, :spared(:shiny)]
  nobody        | "Mr Nobody"       | "who was never here"          | :statuette       | [:made(:bagged), :delivered, :quiet(:dawn)]
  moggs         | "Widow Moggs"     | "who prefers animals"         | :basket          | [:delivered, :lent(:cat), :spared(:ringing)]
  oompah        | "Herr Oompah"     | "a one-man band"              | :tuba            | [:made(:ringing), :bustle(4)]
  gander        | "Mrs Gander"      | "expecting a happy event"     | :egg             | [:made(:warm), :passed(2), :quiet(:evening)]
  errant        | "Sir Errant"      | "born too late"               | :saddlebag       | [:delivered, :lent(:armour), :near(:shiny)]
  quill         | "Miss Quill"      | "a novelist short of a plot"  | :valise          | [:passed(3), :delivered, :bustle(3)]
  yukon         | "Old Yukon"       | "lonely for the north"        | :rucksack        | [:delivered, :lent(:moose)]
  peruke        | "Judge Peruke"    | "due in court at nine"        | :wig             | [:made(:dusty), :passed(3)]
  pekoe         | "Aunt Pekoe"      | "who would kill for a cup"    | :teapot          | [:lent(:kettle), :near(:warm), :made(:wet)]
}

// Returns the word before the guest's name, such as "Miss" or "Colonel".
pub fn Guest.honorific(self) -> Str { @title.cut(' ').0 }

// Returns none for the hotel's own things.
pub fn owner_of(thing: Thing) -> Guest? {
  claim every guest: Guest { (result == guest) == (guest.belonging == thing) }

  Guest.all.first_where(guest => guest.belonging == thing)
}

pub data Stay { guest: Guest, floor: Floor }

pub type Day = Int where it >= 1

const callers_each_day = 4
const fixed_callers = 3

// Guests are dealt like a pack of cards, so everyone calls once before the pack is shuffled again.
pub fn callers_on(day: Day, seed: Int) -> List<Guest> {
  days_in_deal = Guest.all.size / callers_each_day
  deal = (day - 1) / days_in_deal
  var pack = copy Guest.all[..], rng = random.stream(seed, deal)
  rng.shuffle(edit pack[if deal == 0 { fixed_callers } else { 0 }..])

  first = (day - 1) % days_in_deal * callers_each_day
  pack[first..first + callers_each_day]
}

test "everyone calls once in five days" (seed: Int) {
  first_day = each(1, 6)
  var seen = Set<Guest>()
  for day in first_day..first_day + 5 { seen.extend(callers_on(day, seed)) }

  expect seen.size == Guest.all.size
  expect callers_on(1, seed)[..3] == [Guest.vole, :bluster, :frond]
}

test "each guest has a belonging of their own, which starts outside the hotel" {
  expect Set.of(Guest.all.map(guest => guest.belonging)).size == Guest.all.size
  expect Guest.all.all(guest => guest.belonging.first_place == :away)
}
