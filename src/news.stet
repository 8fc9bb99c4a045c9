// Tells the player what has changed in the hotel since the bills were paid.
import ./guests
import ./hotel { Hotel }
import ./outcome { Outcome }
import ./page { Page }
import ./replies
import ./tracing

pub fn write(edit page: Page, outcome: Outcome, hotel: Hotel) {
  page.gap()
  for stay in outcome.night.stays {
    thing = stay.guest.belonging
    place = hotel.inventory.state(thing).place
    if place is not :away {
      page.say("{stay.guest.title} leaves without the {thing.label}, which is {place.location()}.")
    }
  }

  for entry in outcome.sent_on {
    owner = guests.owner_of(entry.thing) else panic("only belongings leave")
    page.say("The {entry.thing.label} is sent on to {owner.title} from the lobby.")
  }

  for entry in outcome.weather {
    page.say(tracing.weather_text(entry, "the {entry.thing.label}"))
  }

  if outcome.summoned is some(porter) {
    page.gap()
    page.say("The desk bell rang in the night. It doesn't care who rings it.")
    replies.introduce(edit page, porter)
  }
}
