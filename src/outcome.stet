// What a night and the morning after it came to.
import ./bills { Bill }
import ./chores { Night }
import ./guests { Guest }
import ./inventory { Entry }
import ./porters { Porter }

pub data Outcome {
  night: Night,
  bills: List<Bill>,
  sent_on_to: List<Guest>,  // Those who had no room, and whose lost property went home.
  weather: List<Entry>,
  summoned: Porter?,             // The porter who came because another one struck the bell.
  reviewed_profit: Int? = none,  // The week's profit, if this night ended a week.
}

pub fn Outcome.takings(self) -> Int { @bills.sum(bill => bill.total) }

pub fn Outcome.breakfasts(self) -> Int { @bills.size * bills.breakfast_cost }

pub fn Outcome.wages(self) -> Int { @night.porters.size * bills.nightly_wage }

pub fn Outcome.profit(self) -> Int { @takings() - @breakfasts() - @wages() }
