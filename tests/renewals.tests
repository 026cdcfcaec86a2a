// The shares of items that are left alone, while others come and go beside them.

import carousel { Carousel }
import random
import ./helpers { play, starts }

// Returns the turns of news, advert and a show that's removed and added again once in each gap.
fn turns_beside_show(length: Int, gap: Int) -> [Int; 3] {
  var board = Carousel<Text>.new(), turns = Map<Text, Int>()
  board.add("news", "", 10, popularity: 10_000)
  board.add("advert", "", 10, popularity: 100)
  for from in 0..300_000 by gap {
    _ = board.remove("show")
    board.add("show", "", length, max_gap: gap)
    for sent in play(edit board, from + gap) { turns.increment(sent.name) }
  }

  [turns["news"], turns["advert"], turns["show"]]
}

test "two pages go ten to one beside a show that keeps being renewed" {
  [news, advert, show] = turns_beside_show(280, gap: 300)
  expect show == 1000 and news + advert == 2000
  expect 170 <= advert <= 200
}

test "they do so beside a longer show too" {
  [news, advert, _] = turns_beside_show(840, gap: 900)
  expect 8.5 <= F64(news) / F64(advert) <= 11.5
}

test "two pages go three to one in a day of promises that's booked ahead" {
  set_time_limit(120s)
  var board = Carousel<Text>.new()
  board.add("news", "", 5, popularity: 900)
  board.add("advert", "", 5, popularity: 100)
  board.add("video", "", 30, popularity: 10_000)
  for at in 0..144 {
    board.add("s{at}", "", 240, 100, max_gap: 600, from: 600 * at, until: 600 * at + 300)
    board.add("t{at}", "", 280, 100, max_gap: 1800, from: 600 * at, until: 600 * at + 900)
  }

  played = play(edit board, 86_400)
  expect 2.5 <= F64(starts(played, "news").size) / F64(starts(played, "advert").size) <= 3.5
}

type Change = renew | book | remove | resize

// Guests are up to this long, and often leave the pages room for just a few turns.
const longest_guest = 200

fn change_guest(edit board: Carousel<Text>, has_promise: Bool, edit rng: random.Rng) {
  name = "guest {rng.below(2)}"
  length = longest_guest - rng.below([60, longest_guest][rng.below(2)])
  popularity = [1, 1, 100, 10_000][rng.below(4)]
  max_gap = if has_promise { some((longest_guest + 10) << rng.below(2)) } else { none }
  from = board.now() + rng.below(2) * rng.below(longest_guest)
  match [Change.renew, :renew, :book, :remove, :resize][rng.below(5)] {
    :renew => {
      _ = board.remove(name)
      board.add(name, "", length, popularity, max_gap)
    }
    :book => board.add(name, "", length, popularity, max_gap, from, from + length + rng.below(400))
    :remove => { _ = board.remove(name) }
    :resize => board.replace(name, "", [1, length][rng.below(2)])
  }
}

// A habit of changes would bend the shares further in every round. But a page can only be early by
// its part of the time that the guests are ahead, which is two turns each. That also limits how
// late one can be, since the errors add up to nothing.
fn expect_shares_kept(seed: Int, have_promises: Bool) {
  var rng = random.new(seed), board = Carousel<Text>.new(), rates = Map<Text, Int>()
  length = 5 + rng.below(6)
  for at in 0..2 + rng.below(3) {
    rate = 1 + rng.below(12)
    rates["page {at}"] = rate
    board.add("page {at}", "", length, 100 * rate * rate)
  }

  habit = List.filled_by(1 + rng.below(4), _ => rng.below(1 << 30))
  var turns = Map.of(rates.keys(), page => (page, 0))
  for round in 0..1000 {
    var draws = random.new(habit[round % habit.size])
    change_guest(edit board, have_promises, edit draws) catch _ {}
    ticks = [longest_guest, 1 + draws.below(2 * longest_guest)][draws.below(2)]
    for sent in play(edit board, board.now() + ticks) {
      if turns.has(sent.name) { turns.increment(sent.name) }
    }
  }

  for page, rate in rates {
    part = F64(rate) / F64(rates.values().sum())
    slack = 3.0 + part * F64(2 * 2 * longest_guest / length)
    expect F64(turns[page]) - part * F64(turns.values().sum()) <= slack
  }
}

test "pages that are left alone keep their shares, however others come and go" (seed: Int) {
  set_time_limit(120s)
  expect_shares_kept(seed, have_promises: each(true, false))
}

test "one page may be late by all that the others are early" {
  expect_shares_kept(each(485, 2215, 2940), have_promises: true)
}

test "a page that has a promise keeps its share too, if its slots give it far less than its share" {
  var board = Carousel<Text>.new(), turns = Map<Text, Int>()
  board.add("news", "", 10, popularity: 10_000)
  board.add("advert", "", 10, popularity: 100, max_gap: each(9600, 38_400))
  length = 260
  for _ in 0..1000 {
    _ = board.remove("show")
    board.add("show", "", length, max_gap: 300)
    for sent in play(edit board, board.now() + 300) { turns.increment(sent.name) }
  }

  expect 8.5 <= F64(turns["news"]) / F64(turns["advert"]) <= 11.5
}

test "a lull between runs of long shows doesn't let a page off the turns that it had early" {
  var board = Carousel<Text>.new(), turns = Map<Text, Int>()
  board.add("news", "", 1, popularity: 10_000)
  board.add("advert", "", 1, popularity: 100)
  for _ in 0..50 {
    for _ in 0..60 {
      board.add("show", "", 998, max_gap: 1000)
      for sent in play(edit board, board.now() + 1000) { turns.increment(sent.name) }
      expect board.remove("show")
    }

    for sent in play(edit board, board.now() + 400) { turns.increment(sent.name) }
  }

  expect 9.5 <= F64(turns["news"]) / F64(turns["advert"]) <= 10.5
}
