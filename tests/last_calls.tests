// What happens to the item that's next when it's given a sooner end.

import carousel { Carousel, Transmission }
import random
import ./booked_audience { Station }
import ./helpers { play, run, send, upcoming }

// The clock reads 54, and the train is next, in its slot at 60.
fn before_the_train() -> Carousel<Text> {
  var board = Carousel<Text>.new()
  board.add("train", "", 10, max_gap: 60, until: 1000)
  board.add("news", "", 11, popularity: 1000)
  for _ in 0..5 { _ = send(edit board) }
  expect board.now() == 54 and board.peek() is some(Transmission { name: "train", start: 60, .. })
  board
}

test "the item that's next makes its last call before a sooner end" {
  var board = before_the_train()
  (end, start) = each((69, 54), (64, 54), (70, 60))
  board.set_until("train", end)
  expect send(edit board) is Transmission { name: "train", start: sent_at, .. } and sent_at == start
  expect board.names() == ["news"]
}

test "an end that leaves no time for that call is refused, and one that's put back wins nothing" {
  var board = before_the_train()
  expect board.set_until("train", 63) fails :window_too_short
  for end in [69, 64, 1000] { board.set_until("train", end) }
  expect board == before_the_train()
}

// Longer content keeps some items waiting for room, and short ones fill scraps.
fn cut_next_items_short(seed: Int) {
  var rng = random.new(seed), station = Station { board: Carousel<Text>.new() }
  var ends_at_ticks = Set<(Text, Int, Int)>()
  for _ in 0..300 {
    for name, listing in station.listings {
      ends_at_ticks.add((name, listing.until, station.clock))
    }

    station.attempt(edit rng, names: 6, changes_ends: true) catch _ {}
    due = station.board.peek() else continue
    listing = station.listings[due.name]
    until = max(listing.from, station.clock) + listing.length + rng.below(12)

    // A promised item that has never been sent is owed a slot, and other slots may have to move.
    if until >= listing.until or (listing.max_gap is not none and listing.last_start is none) {
      continue
    }

    // An end that's put straight back wins nothing, not even a turn that the other end gave.
    if ends_at_ticks.has((due.name, until, station.clock)) { continue }
    var cut_short = copy station.board
    cut_short.set_until(due.name, until)
    expect cut_short.next() is some(sent) and sent.name == due.name and sent.start <= due.start
  }
}

test "the item that's next stays next under any sooner end that leaves it time" (seed: Int) {
  cut_next_items_short(seed)
}

test "a waiting item that three last calls have overtaken goes before the fourth" {
  var board = Carousel<Text>.new()
  for name in ["a", "b", "c", "d", "e"] { board.add(name, "", 10, max_gap: 200) }
  board.add("film", "", 10, popularity: 1_000_000)
  _ = play(edit board, 180)
  expect upcoming(board, 1) == "film@180"
  board.replace("film", "", 25)
  for (due, sent) in [("a", "a@180"), ("b", "b@190"), ("c", "c@200"), ("d", "film@210")] {
    expect board.peek()?.name == due
    board.set_until(due, board.now() + 10)
    expect run(edit board, 1) == sent
  }

  expect board.names().sorted() == ["e", "film"]
}
