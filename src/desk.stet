// Answers each line that the player types: hands its command to the hotel, and has the result put
// into words by another module.
import printf
import ./breakfast
import ./commands { Command, Misread }
import ./foretelling
import ./foretelling_page
import ./hotel { Hotel }
import ./manual
import ./news
import ./night_log
import ./page { Page }
import ./refusals { Refusal }
import ./replies
import ./screens
import ./tracing
import ./weekly_review

pub data Reply { lines: List<Text>, ends_game: Bool = false }

pub fn greet(hotel: Hotel) -> List<Text> {
  var page = Page.new()
  manual.welcome(edit page)
  screens.look(edit page, hotel)
  manual.first_steps(edit page)
  page.gap()
  page.lines
}

pub fn answer(edit hotel: Hotel, line: Str) -> Reply {
  var page = Page.new(), ends_game = false
  {
    if commands.parse(line) is some(command) {
      ends_game = command is :quit
      obey(edit hotel, edit page, command)
    }
  } catch failure {
    message = match failure {
      Misread(misread) => replies.misread_message(misread)
      Refusal(refusal) => replies.refusal_message(refusal)
    }

    // A message may quote the player's own words.
    page.say(printf.replace_control_chars(message))
  }

  page.gap()
  Reply { lines: page.lines, ends_game }
}

fn obey(edit hotel: Hotel, edit page: Page, command: Command) {
  // It costs nothing to be refused, to read a page or to hear a foretelling.
  claim if fails
      or command is :look | :staff | :guests | :foretell(_) | :trace(_) | :rules | :help | :quit {
    identical(hotel, old hotel)
  }

  // By day, only the bell brings a porter, and only the housekeeper's work uses up an order.
  claim if command is :ring | :night { succeeds }
  claim hotel.day == old hotel.day + Int(command is :night)
  claim if succeeds and command is not :night {
    hotel.porters.size == (old hotel.porters).size + Int(command is :ring)
      and (command is :undo | :cancel(_)
        or hotel.orders_left == old hotel.orders_left - Int(command is :order(_, _)))
      and hotel.till == old hotel.till
  }

  // Whenever the number of orders left changes, the player is told the new one. The map has it too.
  claim hotel.orders_left == old hotel.orders_left
    or (any Page.say(_, text) returned _ { text == screens.orders_left(hotel) })
    or any screens.look(_, shown) returned _ { shown.orders_left == hotel.orders_left }

  // The hotel's own claims hold for the player's commands: each is handed over as it was given, is
  // refused only if the hotel refuses it, and has nothing else done before or after it.
  claim before Hotel.assign(given, name, area, shift) {
    identical(given, old hotel) and command == :assign(name, area, shift)
  }

  claim before Hotel.accept(given, guest, floor) {
    identical(given, old hotel) and command == :accept(guest, floor)
  }

  claim before Hotel.move(given, guest, floor) {
    identical(given, old hotel) and command == :move(guest, floor)
  }

  claim before Hotel.cancel(given, guest) {
    identical(given, old hotel) and command == :cancel(guest)
  }

  claim before Hotel.give_order(given, thing, order) {
    identical(given, old hotel) and command == :order(thing, order)
  }

  claim before Hotel.undo(given) { identical(given, old hotel) }
  claim before Hotel.foretell(given) { identical(given, old hotel) }
  claim before foretelling.of_thing(given, thing) {
    identical(given, old hotel) and command == :foretell(thing)
  }

  // A foretelling passes a night in a copy of the hotel, and either kind of night may ring.
  claim before Hotel.pass_night(given) { command is :foretell(_) or identical(given, old hotel) }
  claim before Hotel.ring(given) {
    command is :night | :foretell(_) or identical(given, old hotel)
  }

  claim if fails {
    Hotel.assign failed
      or Hotel.accept failed
      or Hotel.move failed
      or Hotel.cancel failed
      or Hotel.give_order failed
      or Hotel.undo failed
      or foretelling.of_thing failed
  }

  claim if succeeds {
    match command {
      :ring => any Hotel.ring(left) returned _ { identical(hotel, left) }
      :assign(_, _, _) => any Hotel.assign(left) returned _ { identical(hotel, left) }
      :accept(_, _) => any Hotel.accept(left) returned _ { identical(hotel, left) }
      :move(_, _) => any Hotel.move(left) returned _ { identical(hotel, left) }
      :cancel(_) => any Hotel.cancel(left) returned _ { identical(hotel, left) }
      :order(_, _) => any Hotel.give_order(left) returned _ { identical(hotel, left) }
      :undo => any Hotel.undo(left) returned _ { identical(hotel, left) }
      :night => any Hotel.pass_night(left) returned _ { identical(hotel, left) }
      :look | :staff | :guests | :foretell(_) | :trace(_) | :rules | :help | :quit => true
    }
  }

  match command {
    :look => screens.look(edit page, hotel)
    :ring => replies.to_ring(edit page, hotel.ring())
    :staff => screens.staff(edit page, hotel)
    :assign(name, area, shift) => replies.to_assign(edit page, hotel.assign(name, area, shift))
    :guests => screens.guest_list(edit page, hotel)
    :accept(guest, floor) => {
      hotel.accept(guest, floor)
      replies.to_accept(edit page, hotel, guest, floor)
    }
    :move(guest, floor) => {
      hotel.move(guest, floor)
      replies.to_move(edit page, guest, floor)
    }
    :cancel(guest) => {
      orders_returned = hotel.cancel(guest)
      replies.to_cancel(edit page, hotel, guest, orders_returned)
    }
    :order(thing, order) => {
      entry = hotel.give_order(thing, order)
      replies.to_order(edit page, hotel, entry)
    }
    :undo => {
      decision = hotel.undo()
      replies.to_undo(edit page, hotel, decision)
    }
    :foretell(none) => foretelling_page.write_bills(edit page, hotel.foretell())
    :foretell(some(thing)) =>
      foretelling_page.write_thing(edit page, foretelling.of_thing(hotel, thing))
    :night => {
      outcome = hotel.pass_night()
      night_log.write(edit page, outcome.night)
      breakfast.write(edit page, outcome)
      news.write(edit page, outcome, hotel)
      if outcome.reviewed_profit is some(profit) { weekly_review.write(edit page, profit) }
      screens.look(edit page, hotel)
    }
    :trace(thing) => tracing.write(edit page, hotel, thing)
    :rules => manual.rules(edit page)
    :help => manual.help(edit page)
    :quit => replies.to_quit(edit page)
  }
}
