// Changing when an item ends.

import carousel { Carousel, Window }
import random
import ./booked_audience { watch }
import ./helpers { expect_promise, listing, play, send, starts }

test "an item runs to a later end, and is then unknown" {
  var board = Carousel<Text>.new()
  board.add("sale", "", 10, from: 100, until: 135)
  board.set_until("sale", 160)
  expect board.window("sale") == Window { from: 100, until: 160 }
  expect starts(play(edit board, 1000), "sale") == [100, 110, 120, 130, 140, 150]
  expect board.now() == 160 and board.names().is_empty()
  expect board.set_until("sale", 300) fails :unknown_name
}

test "a sooner end has to leave time for one whole transmission" {
  var board = Carousel<Text>.new()
  board.add("sale", "", 10, from: 100, until: 200)
  expect play(edit board, 120).size == 2 and board.now() == 120
  expect board.set_until("sale", 129) fails :window_too_short
  expect board.window("sale") == Window { from: 100, until: 200 }
  board.set_until("sale", 130)
  expect listing(play(edit board, 1000)) == "sale@120" and board.names().is_empty()
}

test "an end can be taken away" {
  var board = Carousel<Text>.new()
  board.add("sale", "", 10, from: 100, until: 135)
  for end in [109, 50, Int.min_value()] {
    expect board.set_until("sale", end) fails :window_too_short
  }

  board.set_until("sale", none)
  expect board.window("sale") == Window { from: 100 }
  expect send(edit board).start == 100
  for _ in 1..1000 { _ = send(edit board) }
  expect board.names() == ["sale"]
}

test "an item with no window can be given an end" {
  var board = Carousel<Text>.new()
  board.add("page", "", 10, max_gap: each(none, some(10), some(100)))
  expect play(edit board, 30).size == 3
  board.set_until("page", none)
  expect board.window("page") is none
  board.set_until("page", 55)
  expect board.window("page") == Window { from: 30, until: 55 }
  expect listing(play(edit board, 1000)) == "page@30 page@40"
  expect board.now() == 50 and board.names().is_empty()
}

test "an end that goes to and fro changes no transmission" {
  var board = Carousel<Text>.new(), sent_b = 0
  board.add("a", "", 10, popularity: 100)
  board.add("b", "", 10, popularity: 25, max_gap: each(none, some(90)), until: 100_000)
  var left_alone = copy board
  for turn in 0..300 {
    board.set_until("b", if turn % 2 == 0 { 200_000 } else { 100_000 })
    sent = send(edit board)
    expect sent == send(edit left_alone)
    if sent.name == "b" { sent_b += 1 }
  }

  expect sent_b == 100
}

test "a late train keeps its gap to its new end" {
  var board = Carousel<Text>.new()
  board.add("page", "", 7, popularity: 1000)
  board.add("train", "", 5, max_gap: 60, from: 1000, until: 2000)

  // At the second of these, the promise has run out, but the train is still listed.
  var played = play(edit board, each(1501, 1985))
  board.set_until("train", 3000)
  expect board.max_gap("train") == 60
  played += play(edit board, 3000)
  expect_promise(starts(played, "train"), 5, gap: 60, from: 1000, until: 3000)
  expect starts(played, "train").last() is some(last) and 2936 <= last <= 2995
  expect board.names() == ["page"]
}

test "a later end is refused where a booking would be, and changes nothing" {
  var board = Carousel<Text>.new()
  board.add("film", "", 100, until: 1000)
  board.add("morning", "", 20, max_gap: 30, from: 1000, until: 2000)
  board.add("evening", "", 20, max_gap: 30, from: 2000, until: 3000)
  board.add("epic", "", 100, from: 4000)
  before = copy board
  expect board.set_until("film", 1500) fails :too_long
  expect board.set_until("morning", 2500) fails :no_room
  expect board.set_until("evening", none) fails :crowds_out("epic")
  expect board == before

  // A sooner end gives the time back.
  board.set_until("morning", 1500)
  board.add("lunch", "", 20, max_gap: 30, from: 1500, until: 2000)
}

// The notice's first slot is at 150, behind two others.
fn with_a_late_first_slot() -> Carousel<Text> {
  var board = Carousel<Text>.new()
  board.add("alarm", "", 10, max_gap: 100, from: 100, until: 110)
  board.add("exits", "", 40, max_gap: 100, from: 100)
  board.add("notice", "", 10, max_gap: 100, from: 100, until: 1000)
  board
}

test "a promised item is sent at least once before a sooner end, or that end is refused" {
  var board = with_a_late_first_slot()
  expect board.set_until("notice", 119) fails :no_room
  board.set_until("notice", 120)
  expect listing(play(edit board, 121)) == "alarm@100 notice@110 exits@120"
}

test "a promised item that has been sent needs no slot before a sooner end" {
  var board = Carousel<Text>.new()
  board.add("exits", "", 10, max_gap: 100)
  _ = play(edit board, 20)

  // Its first slot is at 110, but it's sent before that in unreserved time.
  board.add("notice", "", 10, popularity: 4, max_gap: 100)
  expect listing(play(edit board, 31)) == "exits@20 notice@30"
  _ = play(edit board, 100)
  board.set_until("notice", 110)
  expect listing(play(edit board, 101)) == "exits@100" and board.names() == ["exits"]
}

test "the gap of an item that hasn't been sent still counts from when it was added" {
  var board = Carousel<Text>.new()
  board.add("exits", "", 50, max_gap: 100)
  board.add("notice", "", 10, max_gap: 100)
  expect listing(play(edit board, 1)) == "exits@0"
  board.set_until("notice", 500)
  board.set_until("notice", none)
  expect board.window("notice") == Window { from: 50 }
  board.add("alarm", "", 50, max_gap: 100, from: 50, until: 100) catch _ {}
  expect starts(play(edit board, 200), "notice")[0] <= 100
}

test "a later end gives a first slot the whole of its gap to move in" {
  var board = Carousel<Text>.new()
  board.add("train", "", 10, max_gap: 60, from: 100, until: 110)
  board.add("alarm", "", 50, max_gap: 60, from: 160, until: 210)
  board.set_until("train", 1000)
  played = play(edit board, 1000)
  expect_promise(starts(played, "train"), 10, gap: 60, from: 100, until: 1000)
  expect starts(played, "alarm") == [160]
}

test "ends that stay out of reach change no answer, however often they're set" (seed: Int) {
  var rng = random.new(seed), left_alone = Carousel<Text>.new()
  for at in 0..2 + rng.below(6) {
    max_gap = if rng.below(2) == 0 { some(30 + rng.below(100)) } else { none }
    from = if rng.below(2) == 0 { some(rng.below(300)) } else { none }
    left_alone.add("{at}", "", 1 + rng.below(20), 1 + rng.below(99), max_gap, from) catch _ {}
  }

  var changed = copy left_alone
  for _ in 0..300 {
    for name in left_alone.names() {
      until = [none, some(100_000), some(100_000 + rng.below(1000))][rng.below(3)]
      if rng.below(2) == 0 { changed.set_until(name, until) }
    }

    expect changed.next() == left_alone.next()
  }
}

test "the rules for windows hold while ends are changed" (seed: Int) {
  watch(seed, changes_ends: true)
}
