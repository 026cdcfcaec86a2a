// The time that items get while both their lengths and their popularities change.

import carousel { Carousel }
import random

test "a story that keeps growing and gaining readers doesn't take the whole channel" {
  var board = Carousel<Text>.new(), weather_turns = 0
  board.add("story", "", 1)
  board.add("weather", "", 100)
  for at in 0..3000 {
    (length, popularity) = [(1, 1), (1, 9), (10, 9)][at % 3]
    board.replace("story", "", length)
    board.set_popularity("story", popularity)
    if board.next()?.name == "weather" { weather_turns += 1 }
  }

  // Even at its shortest and most popular, the story earns only 30 turns to each of the weather's.
  expect weather_turns >= 3000 / 31
}

// A new length counts from the item's next turn, so `length` is the one that was last sent.
data Account { length: Int, popularity: Int, ticks_ahead: F64 = 0.0 }

fn Account.weight(self) -> F64 { (F64(@length) * F64(@popularity)).sqrt() }

fn send_and_count(edit board: Carousel<Int>, edit accounts: List<Account>) -> Int {
  sent = board.next() else panic("there are items")
  accounts[sent.content.value].length = sent.length
  accounts[sent.content.value].ticks_ahead += F64(sent.length)
  total = accounts.sum(account => account.weight())
  for edit account in accounts {
    account.ticks_ahead -= F64(sent.length) * account.weight() / total
  }

  sent.content.value
}

// Before each transmission, gives one of the first `changing` items the next length and popularity
// of a short cycle.
fn audit(seed: Int, changing: Int, popularities: [Int]) {
  var rng = random.new(seed), board = Carousel<Int>.new(), last_sent = 0
  var accounts = List.filled(2 + rng.below(3), Account { length: 10, popularity: popularities[0] })
  for item, account in accounts {
    board.add("{item}", item, account.length, account.popularity)
  }

  editions = List.filled_by(2 + rng.below(4), _ => {
    (1 + rng.below(1 << rng.below(7)), popularities[rng.below(popularities.size)])
  })

  for at in 0..3000 {
    item = last_sent % changing
    (length, popularity) = editions[at % editions.size]
    board.replace("{item}", item, length)
    board.set_popularity("{item}", popularity)
    accounts[item].popularity = popularity
    last_sent = send_and_count(edit board, edit accounts)
  }

  // Once every backlog is restored and paid, no item is more than a turn ahead.
  for item, edit account in accounts {
    account.popularity = Int.max_value()
    board.set_popularity("{item}", account.popularity)
  }

  for _ in 0..2000 { _ = send_and_count(edit board, edit accounts) }
  for account in accounts { expect account.ticks_ahead < F64(account.length) + 1e-6 }
}

test "an item gains no time by changing its length and its popularity together" (seed: Int) {
  audit(seed, changing: 1, popularities: [1, 2, 5, 16, 100, 1000])
}

// These popularities set no backlog aside. One that's restored after the other items' lengths have
// changed doesn't balance exactly (see "Shares" in NOTES.md).
test "no item gains time when they all change their lengths, and demand wobbles" (seed: Int) {
  audit(seed, changing: 4, popularities: [8, 11, 15])
}
