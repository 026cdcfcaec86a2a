// Ends that are changed by mistake, and corrected.

import carousel { Carousel, Transmission, Window }
import random
import ./helpers { expect_promise, play, send, starts, upcoming }

// The train's period is 100, and has to be 60 if it's to run on into the show.
fn station() -> Carousel<Text> {
  var board = Carousel<Text>.new()
  board.add("train", "", 10, max_gap: 100, until: 50_000)
  board.add("page", "", 1, popularity: 1_000_000)
  board.add("show", "", 45, max_gap: 60, from: 100_000, until: 101_000)
  expect send(edit board).name == "train"
  board
}

test "an end that's put straight back wins no transmissions" {
  var board = station()
  board.set_until("train", each(none, some(100_500)))
  board.set_until("train", 50_000)
  expect starts(play(edit board, 50_000), "train") == List.filled_by(499, at => 100 + 100 * at)
}

test "an end that's put back after some transmissions gives the period back" {
  var board = station()
  board.set_until("train", none)
  var played = play(edit board, each(11, 25, 30, 1000))
  until = each(50_000, 49_990)
  board.set_until("train", until)
  expect board.period("train") == 100
  played += play(edit board, until)
  expect_promise(starts(played, "train"), 10, gap: 100, from: 0, until: until)
}

test "an end that's left taken away keeps both promises" {
  var board = station()
  board.set_until("train", none)
  played = play(edit board, 102_000)
  expect_promise(starts(played, "train"), 10, gap: 100, from: 0, until: 102_010)
  expect_promise(starts(played, "show"), 45, gap: 60, from: 100_000, until: 101_000)
}

// Some items that have been running for a while, and a few that are booked for after their ends.
fn draw_day(edit rng: random.Rng) -> Carousel<Text> {
  var board = Carousel<Text>.new()
  for at in 0..2 + rng.below(6) {
    max_gap = if rng.below(3) > 0 { some(40 + rng.below(160)) } else { none }
    length = 1 + rng.below(if max_gap is none { 40 } else { 12 })
    board.add(
      "{at}",
      "",
      length,
      1 + rng.below(999),
      max_gap,
      until: 2000 + rng.below(500),
    ) catch _ {}
  }

  for at in 0..1 + rng.below(3) {
    from = 3000 + rng.below(500)
    max_gap = 40 + rng.below(100)
    until = from + 30 + rng.below(300)
    board.add("late {at}", "", 1 + rng.below(30), 1, max_gap, from, until) catch _ {}
  }

  _ = play(edit board, rng.below(400))
  board
}

// Gives a drawn item another end, and returns its name and the end that it had.
fn mistake(edit board: Carousel<Text>, edit rng: random.Rng) -> (Text, Int?)? {
  name = try rng.choice(board.names())
  window = board.window(name) else panic("it was booked")
  near = max(window.from, board.now()) + rng.below(60)
  board.set_until(name, [none, some(near), some(3000 + rng.below(900))][rng.below(3)]) catch _ {
    return none
  }

  (name, window.until)
}

test "any end that's put straight back leaves the same answers to come" (seed: Int) {
  var rng = random.new(seed), left_alone = draw_day(edit rng)
  for _ in 0..each(0, 3) { _ = mistake(edit left_alone, edit rng) }
  _ = left_alone.next()
  var corrected = copy left_alone
  for turn in 0..100 {
    for _ in 0..3 {
      (name, until) = mistake(edit corrected, edit rng) else continue
      corrected.set_until(name, until)
    }

    // Other changes find the same room too, and these get openings held.
    if turn % 20 < 10 {
      answers = [left_alone, corrected].map(board => with_new_alert(board))
      left_alone = answers[0]
      corrected = answers[1]
    }

    expect corrected.next() == left_alone.next()
  }
}

fn with_new_alert(take board: Carousel<Text>) -> Carousel<Text> {
  _ = board.remove("alert")
  board.add("alert", "", 3, max_gap: 80, until: board.now() + 100) catch _ {}
  board
}

fn periods(board: Carousel<Text>) -> Map<Text, Int?> {
  Map.of(board.names(), name => (name, board.period(name)))
}

// Returns whether every period is as it was, if an end changed any before it was put back.
fn gives_periods_back(seed: Int) -> Bool? {
  var rng = random.new(seed), board = draw_day(edit rng)
  usual = periods(board)
  (name, until) = try mistake(edit board, edit rng)
  if periods(board) == usual { return none }
  _ = play(edit board, board.now() + 1 + rng.below(500))
  board.set_until(name, until) catch _ { return none }
  periods(board).all((item, period) => usual[item] == period)
}

// Slots that are about to be due can't move far, so now and then there's no way back.
test "an end that's put back after some transmissions nearly always gives every period back" {
  set_time_limit(120s)
  answers = List.filled_by(2000, seed => gives_periods_back(seed)).filter_map(answer => answer)
  expect answers.size >= 300
  expect answers.count(is_back => not is_back) <= answers.size / 100
}

test "an end that's put back doesn't take back an earlier one" {
  var board = station()
  board.set_until("train", 100_500)
  expect board.remove("show")
  var left_alone = copy board
  for end in [200_000, 100_500] { board.set_until("train", end) }
  expect play(edit board, 500) == play(edit left_alone, 500)
}

test "ends that move nothing don't stop an earlier one from being put straight back" {
  var board = station()
  for end in [none, some(200_000), some(100_500), some(50_000)] { board.set_until("train", end) }
  expect board == station()
}

test "an end that's brought as near as it can be, and put back, wins nothing" (seed: Int) {
  var rng = random.new(seed), left_alone = Carousel<Text>.new()
  for at in 0..2 + rng.below(8) {
    max_gap = if rng.below(2) == 0 { some(30 + rng.below(100)) } else { none }
    from = rng.below(2) * rng.below(1000)
    until = from + 20 + rng.below(5000)
    length = 1 + rng.below(20)
    left_alone.add("{at}", "", length, 1 + rng.below(99), max_gap, from, until) catch _ {}
  }

  // A promised item that has never been sent would need its first slot sooner.
  var changed = copy left_alone, was_sent = Set<Text>()
  for _ in 0..300 {
    for name in left_alone.names() {
      if left_alone.max_gap(name) is not none and not was_sent.has(name) { continue }
      window = left_alone.window(name) else panic("it was booked")
      length = left_alone.length(name) else panic("it's listed")
      changed.set_until(name, max(window.from, changed.now()) + length)
      changed.set_until(name, window.until)
    }

    sent = left_alone.next() else break
    expect changed.next() == sent
    was_sent.add(sent.name)
  }
}

test "a period that couldn't be given back stays until the end goes further back" {
  var board = station()
  board.set_until("train", none)
  expect board.period("train") == 60
  board.add("guest", "", 45, max_gap: 60, from: 1000, until: 2000)
  board.set_until("train", 50_000)
  expect board.period("train") == 60
  expect board.remove("guest") and board.period("train") == 60
  board.set_until("train", 49_000)
  expect board.period("train") == 100
}

test "ends that are put back after a transmission count toward the limit of eight" {
  var board = station()
  for _ in 0..8 {
    for end in [none, some(50_000)] {
      board.set_until("train", end)
      _ = send(edit board)
    }

    expect board.period("train") == 100
  }

  expect board.set_until("train", none) fails :no_room
  expect board.window("train")?.until == 50_000
  board.add("chime", "", 1, max_gap: 100, until: board.now() + 1)
  expect send(edit board).name == "chime"
  expect board.set_until("train", none) succeeds
}

test "a refused change doesn't stop an end from being put straight back" {
  var board = station(), played = List<Transmission<Text>>()
  for _ in 0..20 {
    board.set_until("train", none)
    expect board.add("page", "", 1) fails :name_in_use
    board.set_until("train", 50_000)
    played.push(send(edit board))
  }

  played += play(edit board, 1000)
  expect starts(played, "train") == List.filled_by(9, at => 100 + 100 * at)
}

test "an item that had no window keeps its beginning when its end is put straight back" {
  var board = Carousel<Text>.new()
  board.add("train", "", 10, max_gap: 100)
  board.add("page", "", 1, popularity: 1_000_000)
  _ = send(edit board)
  expected = upcoming(board, 200)
  for end in [some(20), none] { board.set_until("train", end) }
  expect board.window("train") == Window { from: 10 } and upcoming(board, 200) == expected
}
