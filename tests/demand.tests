// The turns that items get while their popularities change.

import carousel { Carousel }
import random

// Returns how many of 5,000 turns go to c, whose popularity is set to some values before each.
fn turns_of_c(popularities: fn(Int) -> List<Int>) -> Int {
  var board = Carousel<Text>.new(), turns = 0
  for (name, popularity) in [("a", 100), ("b", 25), ("c", 1)] {
    board.add(name, "", 10, popularity)
  }

  for at in 0..5000 {
    for popularity in popularities(at) { board.set_popularity("c", popularity) }
    if board.next()?.name == "c" { turns += 1 }
  }

  turns
}

test "a popularity that stays the same earns its share" {
  expect turns_of_c(_ => [1]) == 313
  expect turns_of_c(_ => [2]) == 431
}

test "two popularities by turns earn the mean of their shares" {
  expect 355 <= turns_of_c(at => [1 + at % 2]) <= 395
}

test "a popularity that's set straight back earns nothing" {
  expect 298 <= turns_of_c(_ => [2, 1]) <= 328
}

data Account { length: Int, popularity: Int, earned: F64 = 0.0, sent: Int = 0 }

// Keeps the square-root rule's books beside a carousel that has no promises.
type Auditor { board: Carousel<Text>, accounts: List<Account> = [] }

fn Auditor.add(edit self, length: Int, popularity: Int) {
  @board.add("{@accounts.size}", "", length, popularity)
  @accounts.push(Account { length, popularity })
}

fn Auditor.set_popularity(edit self, item: Int, popularity: Int) {
  @board.set_popularity("{item}", popularity)
  @accounts[item].popularity = popularity
}

fn Auditor.send(edit self) {
  sent = @board.next() else panic("there are items")
  total = @accounts.sum(account => F64(account.length * account.popularity).sqrt())
  for edit account in @accounts {
    rate = (F64(account.popularity) / F64(account.length)).sqrt() / total
    account.earned += rate * F64(sent.length)
  }

  @accounts[sent.name.to_int() else panic("the names are numbers")].sent += 1
}

// An item can be a turn ahead, and one more while another's backlog is set aside. The channel is
// full, so that bounds the shortfalls too. Neither bound grows with the length of the run.
fn Auditor.expect_balance(self) {
  round = @accounts.sum(account => account.length)
  for account in @accounts {
    expect -2.0 * F64(round) / F64(account.length) < F64(account.sent) - account.earned < 2.0
  }
}

type Demand = wobbles | leaps | flickers | alternates | fades | peaks_on_air | peaks_off_air | tides

fn Auditor.follow(edit self, demand: Demand, item: Int, step: Int, edit rng: random.Rng) {
  is_next = @board.peek()?.name == "{item}"
  if demand is :flickers { @set_popularity(item, 1 << rng.below(20)) }
  @set_popularity(item, match demand {
    :wobbles => 1 + rng.below(4 << (2 * item))
    :leaps => 1 << rng.below(16)
    :flickers => 300
    :alternates => if (step + item) % 2 == 0 { 1 } else { 10_000 - step }
    :fades => 4096 >> (step % 13)
    :peaks_on_air => if is_next { 1000 } else { 1 }
    :peaks_off_air => if is_next { 1 } else { 1000 }
    :tides => if (step / 50 + item) % 2 == 0 { 1 } else { 10_000 }
  })
}

test "turns follow the popularities that were in force, however they change" {
  var rng = random.new(each(0..6)), auditor = Auditor { board: Carousel<Text>.new() }
  demand = each(Demand.all)
  for _ in 0..2 + rng.below(4) {
    auditor.add([1, 2, 10, 10, 50][rng.below(5)], 1 << rng.below(8))
  }

  changing = each(1, auditor.accounts.size)
  for step in 0..3000 {
    for item in 0..changing { auditor.follow(demand, item, step, edit rng) }
    auditor.send()
  }

  auditor.expect_balance()
}

test "30 pages whose live counts are refreshed each minute get their shares" {
  var rng = random.new(1), auditor = Auditor { board: Carousel<Text>.new() }
  for rank in 1..=30 { auditor.add(10, 90 / rank) }
  for _ in 0..1440 {
    for rank in 1..=30 {
      auditor.set_popularity(rank - 1, 45 / rank + rng.below(90 / rank + 1))
    }

    for _ in 0..6 { auditor.send() }
  }

  auditor.expect_balance()
}
