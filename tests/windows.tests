// Items that are booked for a window of time.

import carousel { Carousel, Transmission, Window }
import random
import ./booked_audience { Listing, watch }
import ./helpers { expect_promise, listing, play, run, send, starts }

test "an item is sent within its window, and is then gone" {
  var board = Carousel<Text>.new()
  board.add("sale", "", 10, from: 100, until: 135)
  played = play(edit board, 1000)
  expect played.map(sent => (sent.pause, sent.start)) == [(100, 100), (0, 110), (0, 120)]
  expect board.now() == 130 and board.names().is_empty() and board.peek() is none
  expect board.content("sale") is none and board.window("sale") is none
  board.add("sale", "", 10)
}

test "a window has to hold one whole transmission" {
  var board = Carousel<Text>.new()
  expect board.add("sale", "", 10, from: 100, until: 109) fails :window_too_short
  board.add("sale", "old", 10, from: 100, until: 110)
  expect board.add("sale", "", 10, until: each(0, 50)) fails :name_in_use
  expect board.replace("sale", "long", 11) fails :window_too_short
  board.replace("sale", "new", 10)
  expect play(edit board, 1000) is [sent] and sent.start == 100 and sent.content.value == "new"
  expect board.add("sale", "", 10, from: 100, until: 119) fails :window_too_short
}

test "a window can be read back, and a beginning that's missing or past is now" {
  var board = Carousel<Text>.new()
  board.idle_until(50)
  board.add("past", "", 1, from: Int.min_value())
  board.add("missing", "", 1, until: Int.max_value())
  board.add("later", "", 1, from: 60, until: 70)
  board.add("plain", "", 1)
  expect board.window("past") == Window { from: 50 } and board.window("plain") is none
  expect board.window("missing") == Window { from: 50, until: Int.max_value() }
  expect board.window("later") == Window { from: 60, until: 70 }
}

test "before its window, an item can be read, changed and removed" {
  var board = Carousel<Text>.new()
  board.add("sale", "old", 10, max_gap: each(none, some(30)), from: 100)
  board.replace("sale", "new", 20)
  board.set_popularity("sale", 7)
  expect board.names() == ["sale"] and board.content("sale")?.value == "new"
  expect board.length("sale") == 20 and board.popularity("sale") == 7
  expect board.remove("sale") and board.next() is none
}

test "a promise only reserves time within its window" {
  var board = Carousel<Text>.new()
  board.add("page", "", 7, popularity: 1000)
  board.add("doors", "", 5, max_gap: 60, from: 1000, until: 2000)
  played = play(edit board, 2000)
  expect played[..142].all(sent => sent.name == "page" and sent.pause == 0)
  expect_promise(starts(played, "doors"), 5, gap: 60, from: 1000, until: 2000)
  expect play(edit board, 3000).all(sent => sent.name == "page" and sent.pause == 0)
}

test "promises that couldn't share the channel can follow one another" {
  var board = Carousel<Text>.new()
  board.add("logo", "", 5)
  board.add("morning", "", 20, max_gap: 30, from: 1000, until: 2000)
  board.add("evening", "", 20, max_gap: 30, from: 2000, until: 3000)
  var rehearsal = copy board
  played = play(edit rehearsal, 3000)
  for (name, from) in [("morning", 1000), ("evening", 2000)] {
    expect_promise(starts(played, name), 20, 30, from, from + 1000)
    expect starts(played, "logo").count(start => from <= start < from + 1000) >= 33
  }

  expect board.add("third", "", 20, max_gap: 30, from: 2500, until: 3500) fails :no_room
  expect board.add("third", "", 20, max_gap: 30) fails :no_room
  expect board.remove("morning")
  expect board.add("third", "", 20, max_gap: 30) fails :no_room
}

test "a promise that has run out is in the way of others until its item has gone" {
  var board = Carousel<Text>.new()
  board.add("page", "", 5, popularity: 1_000_000)
  board.add("talk", "", 60, max_gap: 3600, until: 3600)
  expect run(edit board, 1) == "talk@0"
  while board.names().has("talk") {
    expect board.add("alert", "", 5, max_gap: 60) fails :no_room
    expect send(edit board).name == "page"
  }

  expect board.now() == 3545
  expect board.add("alert", "", 5, max_gap: 60) succeeds
}

test "a long item is only refused where it overlaps a promise" {
  var board = Carousel<Text>.new()
  board.add("notice", "", 20, max_gap: 30, from: 1000, until: 2000)
  expect board.add("first", "", 100) fails :too_long
  board.add("first", "", 100, until: 1000)
  board.add("second", "", 100, from: 2000)
  played = play(edit board, 2100)
  expect starts(played, "first") == List.filled_by(10, at => 100 * at)
  expect starts(played, "second") == [2000]
}

test "a refused promise names the item that it would crowd out" {
  var board = Carousel<Text>.new()
  board.add("early", "", 25, until: 100)
  board.add("late", "", 20, from: 100)
  board.add("notice", "", 10, max_gap: 30, from: 100)
  expect board.add("exits", "", 5, max_gap: 30) fails :crowds_out("late")
}

test "an item arrives with no burst of catching up" {
  var board = Carousel<Text>.new()
  board.add("a", "", 10, popularity: 100)
  board.add("b", "", 10, popularity: 100, from: 10_000)
  expect starts(play(edit board, 10_000), "a").size == 1000
  order = play(edit board, 11_000).map(sent => sent.name).join("")
  expect order.size == 100 and 49 <= order.count("a") <= 51
  expect not order.contains("aaa") and not order.contains("bbb")
}

test "an alert can be sent during the wait for a booking" {
  var board = Carousel<Text>.new()
  board.add("sale", "", 10, from: 100, until: 110)
  expect board.idle_until(101) fails :past_next_start
  board.idle_until(40)
  board.idle_until(30)
  expect board.peek() is some(Transmission { name: "sale", start: 100, pause: 60, .. })
  board.add("alert", "", 5, until: 45)
  expect listing(play(edit board, 1000)) == "alert@40 sale@100"
  board.idle_until(5000)
  board.add("page", "", 7)
  expect send(edit board).start == 5000
}

test "an item that's waiting for room is gone once the clock leaves it too little" {
  var board = Carousel<Text>.new()
  board.add("notice", "", 5, max_gap: 60, from: 10)
  board.add("film", "", 10, until: 25)
  board.replace("film", "", 20)
  board.idle_until(5)
  expect board.names().has("film")
  board.idle_until(6)
  expect board.names() == ["notice"]
}

test "a day of 1,000 bookings, with 100 promises among them, is booked and played" {
  set_time_limit(120s)
  var board = Carousel<Text>.new(), rng = random.new(1)
  for at in 0..1000 {
    from = rng.below(80_000)
    max_gap = if at % 10 == 0 { some(120 + rng.below(600)) } else { none }
    until = from + 1000 + rng.below(5400)
    board.add("{at}", "", 1 + rng.below(15), 1 + rng.below(100), max_gap, from, until)
  }

  booked = copy board
  var starts_by_name = Map<Text, List<Int>>()
  for sent in play(edit board, 86_400) {
    starts_by_name.get_or_insert(sent.name, []).push(sent.start)
  }

  expect board.names().is_empty()

  for name in booked.names() {
    some(Window { from, until: some(until) }) = booked.window(name) else panic("it was booked")
    length = booked.length(name) else panic("it was booked")
    heard = starts_by_name.get(name) else []
    expect heard.all(start => from <= start <= until - length)
    if booked.max_gap(name) is some(gap) {
      expect not heard.is_empty()
      expect_promise(heard, length, gap, from, until)
    }
  }
}

test "the rules for windows hold whatever is booked or changed" (seed: Int) { watch(seed) }

test "a booked item shares the channel just as one that's added and removed by hand" (seed: Int) {
  var rng = random.new(seed), booked = Carousel<Text>.new()
  booked.add("exits", "", 3, max_gap: 40)
  for at in 0..rng.below(4) { booked.add("{at}", "", 1 + rng.below(20), 1 + rng.below(99)) }

  var by_hand = copy booked
  from = rng.below(500)
  guest = Listing {
    length: 3 + rng.below(20),
    max_gap: none,
    from,
    until: from + 30 + rng.below(500),
  }

  popularity = 1 + rng.below(999)
  booked.add("guest", "", guest.length, popularity, from: from, until: guest.until)

  // With a one-tick item there are no pauses, so the caller gets a chance at each moment.
  booked.add("logo", "", 1)
  by_hand.add("logo", "", 1)
  while by_hand.now() < 1200 {
    if not guest.has_time(by_hand.now()) {
      _ = by_hand.remove("guest")
    } else if by_hand.now() >= from and by_hand.length("guest") is none {
      by_hand.add("guest", "", guest.length, popularity)
    }

    expect booked.next() == by_hand.next()
  }
}
