// Small pieces of English.

pub fn list(items: [Text]) -> Text {
  match items {
    [] => ""
    [only] => only
    [.., last] => "{items[..items.size - 1].join(", ")} and {last}"
  }
}

expect list(["Hoist"]) == "Hoist"
expect list(["Hoist", "Buffle", "Drizzle"]) == "Hoist, Buffle and Drizzle"

pub fn times(count: Int) -> Text {
  match count {
    1 => "once"
    2 => "twice"
    else => "{count} times"
  }
}

pub fn profit_or_loss(profit: Int) -> Text {
  "a {if profit < 0 { "loss" } else { "profit" }} of {profit.abs().with_noun("crown", "crowns")}"
}
