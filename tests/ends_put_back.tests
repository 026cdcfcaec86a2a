// Ends that are changed by mistake, and corrected.

import carousel { Carousel }
import ./windows { expect_promise, play, send, starts }

// The train's period is 100, and has to be 60 if it's to run on into the show.
fn station() -> Carousel<Text> {
  var board = Carousel<Text>.new()
  board.add("train", "", 10, max_gap: 100, until: 50_000)
  board.add("page", "", 1, popularity: 1_000_000)
  board.add("show", "", 45, max_gap: 60, from: 100_000, until: 101_000)
  expect send(edit board).name == "train"
  board
}

test "an end that's put straight back wins no transmissions" {
  var board = station()
  board.set_until("train", each(none, some(100_500)))
  board.set_until("train", 50_000)
  expect starts(play(edit board, 50_000), "train") == List.filled_by(499, at => 100 + 100 * at)
}

test "an end that's put back after some transmissions gives the period back" {
  var board = station()
  board.set_until("train", none)
  var played = play(edit board, each(11, 25, 30, 1000))
  board.set_until("train", each(50_000, 49_990))
  expect board.period("train") == 100
  played += play(edit board, 49_900)
  expect_promise(starts(played, "train"), 10, gap: 100, from: 0, until: 49_910)
}

test "an end that's left taken away keeps both promises" {
  var board = station()
  board.set_until("train", none)
  played = play(edit board, 102_000)
  expect_promise(starts(played, "train"), 10, gap: 100, from: 0, until: 102_010)
  expect_promise(starts(played, "show"), 45, gap: 60, from: 100_000, until: 101_000)
}
