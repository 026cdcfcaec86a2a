// Changing when an item ends.

import carousel { Carousel, Transmission, Wait, Window }
import ./helpers { expect_promise, listing, play, send, starts }

test "an item runs to a later end, and is then unknown" {
  var board = Carousel<Text>.new()
  board.add("sale", "", 10, from: 100, until: 135)
  board.set_until("sale", 160)
  expect board.window("sale") == Window { from: 100, until: 160 }
  expect starts(play(edit board, 1000), "sale") == [100, 110, 120, 130, 140, 150]
  expect board.now() == 160 and board.names().is_empty()
  expect board.set_until("sale", 300) fails :unknown_name
}

test "a sooner end has to leave time for one whole transmission" {
  var board = Carousel<Text>.new()
  board.add("sale", "", 10, from: 100, until: 200)
  expect play(edit board, 120).size == 2 and board.now() == 120
  expect board.set_until("sale", 129) fails :window_too_short
  expect board.window("sale") == Window { from: 100, until: 200 }
  board.set_until("sale", 130)
  expect listing(play(edit board, 1000)) == "sale@120" and board.names().is_empty()
}

test "an end can be taken away" {
  var board = Carousel<Text>.new()
  board.add("sale", "", 10, from: 100, until: 135)
  for end in [109, 50, Int.min_value()] {
    expect board.set_until("sale", end) fails :window_too_short
  }

  board.set_until("sale", none)
  expect board.window("sale") == Window { from: 100 }
  expect send(edit board).start == 100
  for _ in 1..1000 { _ = send(edit board) }
  expect board.names() == ["sale"]
}

test "an item with no window can be given an end" {
  var board = Carousel<Text>.new()
  board.add("page", "", 10, max_gap: each(none, some(10), some(100)))
  expect play(edit board, 30).size == 3
  board.set_until("page", none)
  expect board.window("page") is none
  board.set_until("page", 55)
  expect board.window("page") == Window { from: 30, until: 55 }
  expect listing(play(edit board, 1000)) == "page@30 page@40"
  expect board.now() == 50 and board.names().is_empty()
}

test "an end that goes to and fro changes no transmission" {
  var board = Carousel<Text>.new(), sent_b = 0
  board.add("a", "", 10, popularity: 100)
  board.add("b", "", 10, popularity: 25, max_gap: each(none, some(90)), until: 100_000)
  var left_alone = copy board
  for turn in 0..300 {
    board.set_until("b", if turn % 2 == 0 { 200_000 } else { 100_000 })
    sent = send(edit board)
    expect sent == send(edit left_alone)
    if sent.name == "b" { sent_b += 1 }
  }

  expect sent_b == 100
}

test "the waits follow a new end" {
  var board = Carousel<Text>.new()
  board.add("sale", "", 10, from: 100, until: 135)
  board.add("late", "", 20, from: 200, until: 300)
  board.set_until("late", 240)
  waits = board.expected_waits(1000)
  expect waits.items["sale"] == Wait { next: 100, mean: 5.0, longest: 10 }
  expect waits.items["late"] == Wait { next: 200, mean: 10.0, longest: 20 }
  expect waits.mean == 7.5
}

test "a late train keeps its gap to its new end" {
  var board = Carousel<Text>.new()
  board.add("page", "", 7, popularity: 1000)
  board.add("train", "", 5, max_gap: 60, from: 1000, until: 2000)

  // At the second of these, the promise has run out, but the train is still listed.
  var played = play(edit board, each(1501, 1985))
  board.set_until("train", 3000)
  expect board.max_gap("train") == 60
  played += play(edit board, 3000)
  expect_promise(starts(played, "train"), 5, gap: 60, from: 1000, until: 3000)
  expect starts(played, "train").last() is some(last) and 2936 <= last <= 2995
  expect board.names() == ["page"]
}

test "a later end is refused where a booking would be, and changes nothing" {
  var board = Carousel<Text>.new()
  board.add("film", "", 100, until: 1000)
  board.add("morning", "", 20, max_gap: 30, from: 1000, until: 2000)
  board.add("evening", "", 20, max_gap: 30, from: 2000, until: 3000)
  board.add("epic", "", 100, from: 4000)
  before = copy board
  expect board.set_until("film", 1500) fails :too_long
  expect board.set_until("morning", 2500) fails :no_room
  expect board.set_until("evening", none) fails :crowds_out("epic")
  expect board == before

  // A sooner end gives the time back.
  board.set_until("morning", 1500)
  board.add("lunch", "", 20, max_gap: 30, from: 1500, until: 2000)
}

// The notice's first slot is at 150, behind two others.
fn with_a_late_first_slot() -> Carousel<Text> {
  var board = Carousel<Text>.new()
  board.add("alarm", "", 10, max_gap: 100, from: 100, until: 110)
  board.add("exits", "", 40, max_gap: 100, from: 100)
  board.add("notice", "", 10, max_gap: 100, from: 100, until: 1000)
  board
}

test "a promised item is sent at least once before a sooner end, or that end is refused" {
  var board = with_a_late_first_slot()
  expect board.set_until("notice", 119) fails :no_room
  board.set_until("notice", 120)
  expect listing(play(edit board, 121)) == "alarm@100 notice@110 exits@120"
}

test "a promised item that has been sent needs no slot before a sooner end" {
  var board = Carousel<Text>.new()
  board.add("exits", "", 10, max_gap: 100)
  _ = play(edit board, 20)

  // Its first slot is at 110, but it's sent before that in unreserved time.
  board.add("notice", "", 10, popularity: 4, max_gap: 100)
  expect listing(play(edit board, 31)) == "exits@20 notice@30"
  _ = play(edit board, 100)
  board.set_until("notice", 110)
  expect listing(play(edit board, 101)) == "exits@100" and board.names() == ["exits"]
}

test "the gap of an item that hasn't been sent still counts from when it was added" {
  var board = Carousel<Text>.new()
  board.add("exits", "", 50, max_gap: 100)
  board.add("notice", "", 10, max_gap: 100)
  expect listing(play(edit board, 1)) == "exits@0"
  board.set_until("notice", 500)
  board.set_until("notice", none)
  expect board.window("notice") == Window { from: 50 }
  board.add("alarm", "", 50, max_gap: 100, from: 50, until: 100) catch _ {}
  expect starts(play(edit board, 200), "notice")[0] <= 100
}

test "a later end gives a first slot the whole of its gap to move in" {
  var board = Carousel<Text>.new()
  board.add("train", "", 10, max_gap: 60, from: 100, until: 110)
  board.add("alarm", "", 50, max_gap: 60, from: 160, until: 210)
  board.set_until("train", 1000)
  played = play(edit board, 1000)
  expect_promise(starts(played, "train"), 10, gap: 60, from: 100, until: 1000)
  expect starts(played, "alarm") == [160]
}

// The train is sent far more than its share, so any slot that comes sooner is a gain.
fn platform() -> Carousel<Text> {
  var board = Carousel<Text>.new()
  board.add("train", "", 10, max_gap: 100, until: 200)
  board.add("page", "", 1, popularity: 1_000_000)
  board
}

test "promises that begin after the old end make way for a later one" {
  var board = platform()
  board.add("evening", "", 10, max_gap: each(100, 70), from: 500, until: 1000)
  _ = play(edit board, 120)
  board.set_until("train", 1000)
  expect starts(play(edit board, 1000), "train") == List.filled_by(8, at => 200 + 100 * at)
}

test "a slot that has to move comes as little sooner as it can" {
  var board = platform()
  board.add("alarm", "", 10, max_gap: 100, from: 505, until: 515)
  _ = play(edit board, 120)
  board.set_until("train", 600)
  expect starts(play(edit board, 1000), "train") == [195, 295, 395, 495]
}

test "a promise wins no slots by ending just before each booking, and then running on" {
  var board = platform(), played = List<Transmission<Text>>()
  for round in 1..=100 {
    end = 100 * round + 100
    board.set_until("train", end)
    board.add("guest {round}", "", 10, max_gap: 100, from: end, until: end + 50)
    board.set_until("train", end + 100)
    played += play(edit board, 100 * round - 50)
  }

  expect starts(played, "train") == List.filled_by(100, at => 100 * at)
}

// A search found these ends, which need the slots rearranged each time that they're set in turn.
const restless_ends: List<(Text, Int)> = [
  ("train", 200_000),
  ("first", 100_432),
  ("first", 200_000),
  ("second", 100_537),
  ("third", 100_756),
  ("third", 200_000),
]

fn crowded_platform() -> Carousel<Text> {
  var board = Carousel<Text>.new()
  board.add("page", "", 1, popularity: 1_000_000)
  board.add("exits", "", 10, max_gap: 60, until: 50_000)
  board.add("train", "", 11, max_gap: 100, until: 50_000)
  board.add("bus", "", 12, max_gap: 100, until: 50_000)
  board.add("film", "", 28, until: 50_000)
  board.add("first", "", 22, max_gap: 100, from: 100_386, until: 100_455)
  board.add("second", "", 21, max_gap: 70, from: 100_191, until: 100_674)
  board.add("third", "", 27, max_gap: 70, from: 100_797, until: 100_824)
  board
}

// Returns how many transmissions the train has beyond one for each of its shortest periods.
fn slots_won(edit board: Carousel<Text>) -> Int {
  var sent = 0, period = 100
  began = board.now()
  for _ in 0..300 {
    for (name, until) in restless_ends {
      board.set_until(name, until) catch _ {}
    }

    period = min(period, board.period("train") else panic("it's promised"))
    for _ in 0..10 {
      if send(edit board).name == "train" { sent += 1 }
    }
  }

  sent - (board.now() - began).ceil_div(period)
}

test "ends that need the slots moved by turns can't go on winning transmissions" {
  var board = crowded_platform()
  expect slots_won(edit board) <= 8
  expect slots_won(edit board) <= 0
}

// Runs the train on into an alarm that's booked just where its slot is, which then has to move.
fn run_into_alarm(edit board: Carousel<Text>, round: Int) {
  _ = board.remove("alarm")
  board.set_until("train", 50_000)
  from = 100_000 - 10 * round
  board.add("alarm", "", 10, max_gap: 100, from: from, until: from + 10)
  board.set_until("train", none)
}

test "the ninth end to bring a slot forward is refused until a new promise has been sent" {
  var board = platform()
  for round in 0..8 {
    _ = play(edit board, 11 + round)
    run_into_alarm(edit board, round)
  }

  _ = play(edit board, 130)
  expect run_into_alarm(edit board, 8) fails :no_room
  board.add("chime", "", 1, max_gap: 100, until: 131)
  expect send(edit board).name == "chime"
  expect board.set_until("train", none) succeeds
}

// The clock reads 54, and the train is next, in its slot at 60.
fn before_the_train() -> Carousel<Text> {
  var board = Carousel<Text>.new()
  board.add("train", "", 10, max_gap: 60, until: 1000)
  board.add("news", "", 11, popularity: 1000)
  for _ in 0..5 { _ = send(edit board) }
  expect board.now() == 54 and board.peek() is some(Transmission { name: "train", start: 60, .. })
  board
}

test "the item that's next makes its last call before a sooner end" {
  var board = before_the_train()
  (end, start) = each((69, 54), (64, 54), (70, 60))
  board.set_until("train", end)
  expect send(edit board) is Transmission { name: "train", start: sent_at, .. } and sent_at == start
  expect board.names() == ["news"]
}

test "an end that leaves no time for that call is refused, and one that's put back wins nothing" {
  var board = before_the_train()
  expect board.set_until("train", 63) fails :window_too_short
  for end in [69, 64, 1000] { board.set_until("train", end) }
  expect board == before_the_train()
}
