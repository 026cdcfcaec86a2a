// The turns that items get while their popularities change.

import carousel { Carousel }
import random
import ./helpers { run, send, tally }

// Returns how many of 5,000 turns go to c, whose popularity is set to some values before each.
fn turns_of_c(popularities: fn(Int) -> List<Int>) -> Int {
  var board = Carousel<Text>.new(), turns = 0
  for (name, popularity) in [("a", 100), ("b", 25), ("c", 1)] {
    board.add(name, "", 10, popularity)
  }

  for at in 0..5000 {
    for popularity in popularities(at) { board.set_popularity("c", popularity) }
    if board.next()?.name == "c" { turns += 1 }
  }

  turns
}

test "a popularity that stays the same earns its share" {
  expect turns_of_c(_ => [1]) == 313
  expect turns_of_c(_ => [2]) == 431
}

test "two popularities by turns earn the mean of their shares" {
  expect 355 <= turns_of_c(at => [1 + at % 2]) <= 395
}

test "a popularity that's set straight back earns nothing" {
  expect 298 <= turns_of_c(_ => [2, 1]) <= 328
}

data Account { length: Int, popularity: Int, earned: F64 = 0.0, sent: Int = 0 }

// Keeps the square-root rule's books beside a carousel that has no promises.
type Auditor { board: Carousel<Text>, accounts: List<Account> = [] }

fn Auditor.add(edit self, length: Int, popularity: Int) {
  @board.add("{@accounts.size}", "", length, popularity)
  @accounts.push(Account { length, popularity })
}

fn Auditor.set_popularity(edit self, item: Int, popularity: Int) {
  @board.set_popularity("{item}", popularity)
  @accounts[item].popularity = popularity
}

fn Auditor.send(edit self) {
  sent = send(edit @board)
  total = @accounts.sum(account => (F64(account.length) * F64(account.popularity)).sqrt())
  for edit account in @accounts {
    rate = (F64(account.popularity) / F64(account.length)).sqrt() / total
    account.earned += rate * F64(sent.length)
  }

  @accounts[sent.name.to_int() else panic("the names are numbers")].sent += 1
}

// The channel is full, so a limit on how far items are ahead bounds their shortfalls too.
fn Auditor.expect_within(self, turns: F64) {
  round = @accounts.sum(account => account.length)
  for account in @accounts {
    expect -turns * F64(round) / F64(account.length) < F64(account.sent) - account.earned < turns
  }
}

// Each backlog that's set aside can put the others a turn ahead. Once all are restored, the books
// have to balance as closely as if nothing had ever changed.
fn Auditor.expect_balance(edit self) {
  @expect_within(5.0)
  for item in 0..@accounts.size { @set_popularity(item, Int.max_value()) }
  for _ in 0..1000 { @send() }
  @expect_within(1.000001)
}

type Demand = wobbles | leaps | flickers | alternates | fades | peaks_on_air | peaks_off_air | tides

fn Auditor.follow(edit self, demand: Demand, item: Int, step: Int, edit rng: random.Rng) {
  is_next = @board.peek()?.name == "{item}"
  if demand is :flickers { @set_popularity(item, 1 << rng.below(20)) }
  @set_popularity(item, match demand {
    :wobbles => 1 + rng.below(4 << (2 * item))
    :leaps => 1 << rng.below(16)
    :flickers => 300
    :alternates => if (step + item) % 2 == 0 { 1 } else { 10_000 - step }
    :fades => 4096 >> (step % 13)
    :peaks_on_air => if is_next { 1000 } else { 1 }
    :peaks_off_air => if is_next { 1 } else { 1000 }
    :tides => if (step / 50 + item) % 2 == 0 { 1 } else { 10_000 }
  })
}

test "turns follow the popularities that were in force, however they change" {
  var rng = random.new(each(0..6)), auditor = Auditor { board: Carousel<Text>.new() }
  demand = each(Demand.all)
  for _ in 0..2 + rng.below(4) {
    auditor.add([1, 2, 10, 10, 50][rng.below(5)], 1 << rng.below(8))
  }

  changing = each(1, auditor.accounts.size)
  for step in 0..3000 {
    for item in 0..changing { auditor.follow(demand, item, step, edit rng) }
    auditor.send()
  }

  auditor.expect_balance()
}

test "30 pages whose live counts are refreshed each minute get their shares" {
  var rng = random.new(1), auditor = Auditor { board: Carousel<Text>.new() }
  for rank in 1..=30 { auditor.add(10, 90 / rank) }
  for _ in 0..1440 {
    for rank in 1..=30 {
      auditor.set_popularity(rank - 1, 45 / rank + rng.below(90 / rank + 1))
    }

    for _ in 0..6 { auditor.send() }
  }

  auditor.expect_balance()
}

// The ticker has 1,000 turns to each of the film's, and is 90 behind as the film ends.
fn ticker_after_film() -> Carousel<Text> {
  var board = Carousel<Text>.new()
  board.add("ticker", "", 1, popularity: 10_000)
  board.add("film", "", 100)
  expect turns_before_film(edit board) == 1
  board
}

fn turns_before_film(edit board: Carousel<Text>) -> Int {
  var turns = 0
  while board.next()?.name != "film" { turns += 1 }
  turns
}

test "a backlog is set aside at each fall, and is owed again at each rise" {
  var board = ticker_after_film()
  for _ in 0..3 {
    board.set_popularity("ticker", 1)
    for _ in 0..3 { expect turns_before_film(edit board) == 10 }

    // Those rounds paid none of the 90 turns, so the ticker is back where it was.
    board.set_popularity("ticker", 10_000)
    expect turns_before_film(edit board) == 1000
  }
}

test "a fallen item's backlog stays aside while its popularity wobbles" {
  var board = ticker_after_film(), turns = 0
  while board.peek()?.name != "film" {
    board.set_popularity("ticker", 1 + turns % 2)
    _ = board.next()
    turns += 1
  }

  // Steady popularities of 1 and 2 earn 10 and 14 turns.
  expect 10 <= turns <= 14
}

test "a backlog is untouched by a popularity that's set straight back" {
  var board = ticker_after_film()
  (popularity, passing) = each((10_000, 1), (1, 10_000))
  board.set_popularity("ticker", popularity)
  var untouched = copy board
  for _ in 0..1500 {
    board.set_popularity("ticker", passing)
    board.set_popularity("ticker", popularity)
    expect board.next() == untouched.next()
  }
}

test "a restored backlog doesn't silence an item that took the film's place" {
  var board = ticker_after_film()
  board.set_popularity("ticker", 1)
  _ = board.next()
  expect board.remove("film")
  board.add("film", "", 1, popularity: 10_000)
  for _ in 0..20 { _ = board.next() }
  board.set_popularity("ticker", 10_000)
  for _ in 0..5 { expect turns_before_film(edit board) <= 3 }
}

// Returns an item's turns on a busy screen, while its popularity is multiplied by each factor in
// turn.
fn turns_beside_slots(item: Int, factors: [Int]) -> Int {
  items = [(15, 900), (15, 300), (7, 100), (30, 40), (20, 40)]
  var board = Carousel<Text>.new(), step = 0, turns = 0
  board.add("safety", "", 8, max_gap: 120)
  for at, (length, popularity) in items {
    board.add("{at}", "", length, popularity, if at == 0 { some(60) } else { none })
  }

  while board.now() < 60_000 {
    board.set_popularity("{item}", items[item].1 * factors[step % factors.size])
    if board.next()?.name == "{item}" { turns += 1 }
    step += 1
  }

  turns
}

test "beside promises, two popularities by turns earn within 2% of their mean" {
  item = each(0..5)
  mean = (turns_beside_slots(item, [1]) + turns_beside_slots(item, [2])) / 2
  expect (turns_beside_slots(item, [1, 2]) - mean).abs() <= mean / 50
}

test "an item that falls just after a removal isn't owed the removed item's time" {
  var board = ticker_after_film()
  expect board.remove("film")
  board.add("film", "", 1, popularity: 100)
  board.set_popularity("ticker", 1)
  for _ in 0..50 { expect turns_before_film(edit board) <= 2 }
}

test "an item that falls isn't owed the time of a long item's slots" {
  var board = Carousel<Text>.new(), turns = 0
  board.add("ticker", "", 1, popularity: 10_000)
  board.add("clock", "", 1, popularity: 100)
  board.add("film", "", 100, max_gap: 300)
  for _ in 0..5 { _ = turns_before_film(edit board) }
  board.set_popularity("ticker", 1)

  // Its new share is 1 in 11, of the next 400 free ticks and at most the last slot's 100.
  for _ in 0..402 {
    if board.next()?.name == "ticker" { turns += 1 }
  }

  expect 36 <= turns <= 46
}

test "the extremes of popularity leave the shares as they should be" {
  var auditor = Auditor { board: Carousel<Text>.new() }, rng = random.new(each(0..4))
  for length in [1, 7, 40] { auditor.add(length, 1) }
  for _ in 0..2000 {
    auditor.set_popularity(rng.below(3), [1, Int.max_value()][rng.below(2)])
    auditor.send()
  }

  auditor.expect_balance()
}

test "an item that's only popular while a scrap is filled still comes round" {
  var board = Carousel<Text>.new(), last_weather = 0
  board.add("safety", "", 4, max_gap: 20)
  board.add("news", "", 10, popularity: 100)
  board.add("weather", "", 10)
  for _ in 0..10_000 {
    board.set_popularity("weather", if board.now() % 20 == 14 { 100 } else { 1 })
    if board.next()?.name == "weather" { last_weather = board.now() }

    // Even at its lower popularity, it earns a turn in 12 openings.
    expect board.now() - last_weather <= 32 * 12 * 20
  }
}

test "a new item doesn't inherit the backlog of one that had its name" {
  var board = ticker_after_film()
  board.set_popularity("ticker", 1)
  _ = board.next()
  expect board.remove("ticker")
  turns = ["ticker", "other"].map(name => {
    var changed = copy board
    changed.add(name, "", 1)
    changed.set_popularity(name, 10_000)
    List.filled_by(3, _ => turns_before_film(edit changed))
  })

  expect turns[0] == turns[1]
}

// Returns the weather's turns, if it has this popularity whenever a scrap is filled, and else 1.
fn turns_of_weather(in_scraps: Int) -> Int {
  var board = Carousel<Text>.new(), turns = 0
  board.add("safety", "", 4, max_gap: 20)
  board.add("news", "", 10, popularity: 100)
  board.add("weather", "", 10)
  for _ in 0..30_000 {
    board.set_popularity("weather", if board.now() % 20 == 14 { in_scraps } else { 1 })
    if board.next()?.name == "weather" { turns += 1 }
  }

  turns
}

test "being more popular while scraps are filled costs an item no turns" {
  expect turns_of_weather(in_scraps: each(100, 4)) >= turns_of_weather(in_scraps: 1)
}

test "backlogs don't pile up while an item has the channel to itself" {
  var board = ticker_after_film()
  for _ in 0..10 {
    board.set_popularity("ticker", 1)
    _ = board.next()
    expect board.remove("film")
    board.set_popularity("ticker", 10_000)
    _ = board.next()
    board.add("film", "", 100)
    _ = turns_before_film(edit board)
  }

  board.set_popularity("ticker", 1)
  _ = board.next()
  board.set_popularity("ticker", 10_000)
  expect turns_before_film(edit board) <= 1000
}

type Event = film_opens | film_closes | ticker_falls | ticker_rises

test "however often a day's changes are repeated, they leave no pile of turns to repay" (
  seed: Int,
) {
  var rng = random.new(seed), board = Carousel<Text>.new(), day = Event.all.map(event => event)
  rng.shuffle(edit day)
  sends = day.map(_ => rng.below(4))
  high = 1000 + rng.below(9000)
  length = 20 + rng.below(80)
  board.add("ticker", "", 1, high)
  if each(false, true) { board.add("clock", "", 1) }
  for _ in 0..30 {
    for at, event in day {
      match event {
        :film_opens => {
          board.add("film", "", length)
          _ = turns_before_film(edit board)
        }
        :film_closes => { _ = board.remove("film") }
        :ticker_falls => board.set_popularity("ticker", 1 + rng.below(4))
        :ticker_rises => board.set_popularity("ticker", high)
      }

      for _ in 0..sends[at] { _ = board.next() }
    }
  }

  // This restores every backlog. The news then earns at least one tick in 3.
  _ = board.remove("film")
  board.add("news", "", 1)
  for name in board.names() { board.set_popularity(name, 1_000_000) }
  expect board.expected_waits(100).items["news"].longest <= 6 * 3
}

test "an item that becomes popular is sent more often at once" {
  var board = Carousel<Text>.new()
  board.add("a", "", 1, popularity: 1_000_000)
  board.add("b", "", 1)
  expect tally(edit board, until: 10) == [9, 1]
  board.set_popularity("b", 9_000_000)

  // That's 1 to 3, apart from the one turn that b was ahead.
  expect tally(edit board, until: 50) == [11, 29]
  expect tally(edit board, until: 90) == [10, 30]
  expect board.set_popularity("c", 1) fails :unknown_name
}

test "an item that stops being popular isn't still owed its old turns" {
  var board = Carousel<Text>.new()
  board.add("ticker", "", 1, popularity: 10_000)
  board.add("film", "", 100)
  expect run(edit board, 2) == "ticker@0 film@1"

  // The ticker had 1,000 turns to each of the film's, and now has 10.
  board.set_popularity("ticker", 1)
  expect tally(edit board, until: 200) == [10, 1]
}
