// What a night and the morning after it came to.
import ./bills { Bill }
import ./chores { Night }
import ./inventory { Entry }
import ./porters { Porter }

pub data Outcome {
  night: Night,
  bills: List<Bill>,
  sent_on: List<Entry>,  // The departures of lost property whose owners had no room.
  weather: List<Entry>,
  summoned: Porter?,             // The porter who came because another one struck the bell.
  reviewed_profit: Int? = none,  // The week's profit, if this night ended a week.
}

pub fn Outcome.takings(self) -> Int { @bills.sum(bill => bill.total) }

pub fn Outcome.breakfasts(self) -> Int { @bills.size * bills.breakfast_cost }

pub fn Outcome.wages(self) -> Int { @night.porters.size * bills.nightly_wage }

pub fn Outcome.profit(self) -> Int { @takings() - @breakfasts() - @wages() }
