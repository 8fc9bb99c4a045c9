// The Hotel Guide, which reviews each week by its profit.

pub const nights_in_week = 7
pub const profit_for_five_stars = 200

// A good plan with no porters at all makes about 100 a week.
pub table Review | least_profit: Int     | remarks: Str {
  no_stars       | Int.min_value()       | "Our inspector is still looking for his luggage."
  one_star       | 0                     | "A building, with people in it."
  two_stars      | 50                    | "Things are done here, and some of them were asked for."
  three_stars    | 100                   | "Our inspector was polished in his sleep, and felt better for it."
  four_stars     | 150                   | "Nobody listens to a word you say, and you want for almost nothing."
  five_stars     | profit_for_five_stars | "A perfect machine made entirely of misunderstandings. The finest hotel in the country."
}

pub fn Review.stars(self) -> Int { Int(self) }

pub fn review(profit: Int) -> Review {
  Review.all.last_where(review => profit >= review.least_profit)
    else panic("no_stars takes any profit")
}

expect [-1, 0, 49, 50, 199, 200, 9999].map(profit => review(profit).stars())
  == [0, 1, 1, 2, 4, 5, 5]

// Returns 1 for the first night of a week.
pub fn night_of_week(day: Int) -> Int { (day - 1) % nights_in_week + 1 }
