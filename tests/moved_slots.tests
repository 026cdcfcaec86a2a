// Later ends that need slots moved, and the limit on how often they can.

import carousel { Carousel, Transmission }
import ./helpers { play, send, starts }

// The train is sent far more than its share, so any slot that comes sooner is a gain.
fn platform() -> Carousel<Text> {
  var board = Carousel<Text>.new()
  board.add("train", "", 10, max_gap: 100, until: 200)
  board.add("page", "", 1, popularity: 1_000_000)
  board
}

test "promises that begin after the old end make way for a later one" {
  var board = platform()
  board.add("evening", "", 10, max_gap: each(100, 70), from: 500, until: 1000)
  _ = play(edit board, 120)
  board.set_until("train", 1000)
  expect starts(play(edit board, 1000), "train") == List.filled_by(8, at => 200 + 100 * at)
}

test "a slot that has to move comes as little sooner as it can" {
  var board = platform()
  board.add("alarm", "", 10, max_gap: 100, from: 505, until: 515)
  _ = play(edit board, 120)
  board.set_until("train", 600)
  expect starts(play(edit board, 1000), "train") == [195, 295, 395, 495]
}

test "a promise wins no slots by ending just before each booking, and then running on" {
  var board = platform(), played = List<Transmission<Text>>()
  for round in 1..=100 {
    end = 100 * round + 100
    board.set_until("train", end)
    board.add("guest {round}", "", 10, max_gap: 100, from: end, until: end + 50)
    board.set_until("train", end + 100)
    played += play(edit board, 100 * round - 50)
  }

  expect starts(played, "train") == List.filled_by(100, at => 100 * at)
}

// A search found these ends, which need the slots rearranged each time that they're set in turn.
const restless_ends: List<(Text, Int)> = [
  ("train", 200_000),
  ("first", 100_432),
  ("first", 200_000),
  ("second", 100_537),
  ("third", 100_756),
  ("third", 200_000),
]

fn crowded_platform() -> Carousel<Text> {
  var board = Carousel<Text>.new()
  board.add("page", "", 1, popularity: 1_000_000)
  board.add("exits", "", 10, max_gap: 60, until: 50_000)
  board.add("train", "", 11, max_gap: 100, until: 50_000)
  board.add("bus", "", 12, max_gap: 100, until: 50_000)
  board.add("film", "", 28, until: 50_000)
  board.add("first", "", 22, max_gap: 100, from: 100_386, until: 100_455)
  board.add("second", "", 21, max_gap: 70, from: 100_191, until: 100_674)
  board.add("third", "", 27, max_gap: 70, from: 100_797, until: 100_824)
  board
}

// Returns how many transmissions the train has beyond one for each of its shortest periods.
fn slots_won(edit board: Carousel<Text>) -> Int {
  var sent = 0, period = 100
  began = board.now()
  for _ in 0..300 {
    for (name, until) in restless_ends {
      board.set_until(name, until) catch _ {}
    }

    period = min(period, board.period("train") else panic("it's promised"))
    for _ in 0..10 {
      if send(edit board).name == "train" { sent += 1 }
    }
  }

  sent - (board.now() - began).ceil_div(period)
}

test "ends that need the slots moved by turns can't go on winning transmissions" {
  var board = crowded_platform()
  expect slots_won(edit board) <= 8
  expect slots_won(edit board) <= 0
}

// Runs the train on into an alarm that's booked just where its slot is, which then has to move.
fn run_into_alarm(edit board: Carousel<Text>, round: Int) {
  _ = board.remove("alarm")
  board.set_until("train", 50_000)
  from = 100_000 - 10 * round
  board.add("alarm", "", 10, max_gap: 100, from: from, until: from + 10)
  board.set_until("train", none)
}

test "the ninth end to bring a slot forward is refused until a new promise has been sent" {
  var board = platform()
  for round in 0..8 {
    _ = play(edit board, 11 + round)
    run_into_alarm(edit board, round)
  }

  _ = play(edit board, 130)
  expect run_into_alarm(edit board, 8) fails :no_room
  board.add("chime", "", 1, max_gap: 100, until: 131)
  expect send(edit board).name == "chime"
  expect board.set_until("train", none) succeeds
}

test "all the items share the limit of eight" {
  var board = Carousel<Text>.new()
  board.add("page", "", 1, popularity: 1_000_000)
  for at in 0..9 { board.add("s{at}", "", 5, max_gap: 600, until: 50_000) }
  for at in 0..9 {
    from = 60_000 + 605 * at
    board.add("a{at}", "", 5, max_gap: 600, from: from, until: from + 5)
  }

  for at in 0..8 {
    _ = play(edit board, 100 + 3600 * at)
    board.set_until("s{at}", 70_000)
  }

  for tick in [100 + 3600 * 8, 49_000] {
    _ = play(edit board, tick)
    expect board.set_until("s8", 70_000) fails :no_room
  }
}
