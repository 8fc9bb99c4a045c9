// Tells the player what the Hotel Guide makes of a week.
import ./guide
import ./page { Page }
import ./prose

pub fn write(edit page: Page, profit: Int) {
  review = guide.review(profit)
  page.heading("The Hotel Guide")
  page.say(
    "The week ends with {prose.profit_or_loss(profit)}: {review.stars().with_noun("star", "stars")} out of 5."
  )
  page.item("  {"*".repeat(review.stars()).pad_end(5, '.')}  ", "\"{review.remarks}\"")
  page.say(
    if review is :five_stars {
      "You have won. Nobody can get the porters to understand this, so play on as long as you like."
    } else {
      "The inspector will be back next week. So will the porters, who never left."
    }
  )
}
