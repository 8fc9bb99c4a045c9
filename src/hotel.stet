// The state of a game, and what the player can do to it.
import random
import ./house { Area, Shift }
import ./inventory { Inventory }
import ./porters { Agency, Porter }

pub type Refusal = no_such_porter(Text)

pub type Hotel {
  pub readonly day: Int = 1,
  pub readonly inventory: Inventory,
  pub readonly porters: List<Porter> = [],
  agency: Agency,
}
  // No porter ever leaves or changes habit.
  claim every method { all_stayed(old @porters, @porters) }

spec fn all_stayed(before: [Porter], after: [Porter]) -> Bool {
  before.size <= after.size and every id, porter in before {
    after[id].name == porter.name and after[id].habit == porter.habit
  }
}

pub fn Hotel.new(seed: Int) -> Hotel {
  var rng = random.new(seed)
  Hotel { inventory: Inventory.new(), agency: Agency.new(edit rng) }
}

pub fn Hotel.ring(edit self) -> Porter {
  claim @porters == old @porters + [result]

  porter = @agency.porter(@porters.size)
  @porters.push(porter)
  porter
}

// Changes a porter's area, shift or both, and returns the porter.
pub fn Hotel.assign(edit self, name: Str, area: Area?, shift: Shift?) -> Porter {
  claim if fails { identical(self, old self) }

  id = @porters.find_where(porter => porter.name.equals_no_case_ascii(name))
    else fail Refusal.no_such_porter(name)
  edit porter = @porters[id]
  porter.area = area else porter.area
  porter.shift = shift else porter.shift
  porter
}
