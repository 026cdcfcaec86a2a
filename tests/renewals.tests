// The shares of items that are left alone, while others come and go beside them.

import carousel { Carousel }
import ./windows { play, starts }

// Returns the turns of news, advert and a show that's removed and added again once in each gap.
fn turns_beside_show(length: Int, gap: Int) -> [Int; 3] {
  var board = Carousel<Text>.new(), turns = Map<Text, Int>()
  board.add("news", "", 10, popularity: 10_000)
  board.add("advert", "", 10, popularity: 100)
  for from in 0..300_000 by gap {
    _ = board.remove("show")
    board.add("show", "", length, max_gap: gap)
    for sent in play(edit board, from + gap) { turns.increment(sent.name) }
  }

  [turns["news"], turns["advert"], turns["show"]]
}

test "two pages go ten to one beside a show that keeps being renewed" {
  [news, advert, show] = turns_beside_show(280, gap: 300)
  expect show == 1000 and news + advert == 2000
  expect 170 <= advert <= 200
}

test "they do so beside a longer show too" {
  [news, advert, _] = turns_beside_show(840, gap: 900)
  expect 8.5 <= F64(news) / F64(advert) <= 11.5
}

test "two pages go three to one in a day of promises that's booked ahead" {
  set_time_limit(120s)
  var board = Carousel<Text>.new()
  board.add("news", "", 5, popularity: 900)
  board.add("advert", "", 5, popularity: 100)
  board.add("video", "", 30, popularity: 10_000)
  for at in 0..144 {
    board.add("s{at}", "", 240, 100, max_gap: 600, from: 600 * at, until: 600 * at + 300)
    board.add("t{at}", "", 280, 100, max_gap: 1800, from: 600 * at, until: 600 * at + 900)
  }

  played = play(edit board, 86_400)
  expect 2.5 <= F64(starts(played, "news").size) / F64(starts(played, "advert").size) <= 3.5
}
