import carousel { Carousel, TooFarAhead, Wait, Waits }
import random

test "nobody waits for an empty carousel" {
  expect Carousel<Text>.new().expected_waits(100) == Waits { items: Map(), mean: 0.0 }
}

test "an item that comes at even intervals is half an interval away" {
  var board = Carousel<Text>.new()
  board.add("exit", "", 2, max_gap: 10)
  board.add("ad", "", 8, popularity: 100)
  waits = board.expected_waits(100)
  expect waits.items["exit"] == Wait { next: 0, mean: 5.0, longest: 10 }
  expect waits.items["ad"] == Wait { next: 2, mean: 5.0, longest: 10 }
  expect waits.mean == 5.0
}

test "a forecast that can't be finished says so" {
  var board = Carousel<Text>.new()
  board.add("hit", "", 1, popularity: 1 << 60)
  board.add("flop", "", 1)
  expect board.expected_waits(10, max_turns: 99) fails TooFarAhead { name: "flop", max_turns: 99 }
}

data Drawn { length: u8, popularity: u8, max_gap: u8? }

fn is_close(a: F64, b: F64) -> Bool { (a - b).abs() < 1e-6 }

test "the waits are those of a listener at each tick" (items: [Drawn; 5], sent: u8, span: u8) {
  var board = Carousel<Text>.new()
  for at, item in items {
    max_gap = item.max_gap.map(gap => Int(gap) + 8)
    board.add("{at}", "", Int(item.length) % 8 + 1, Int(item.popularity) + 1, max_gap) catch _ {}
  }

  for _ in 0..sent { _ = board.next() }
  from = board.now()
  horizon = Int(span) + 1
  waits = board.expected_waits(horizon)
  expect waits.items.size == board.names().size

  var weighted = 0.0, audience = 0.0
  for name in board.names() {
    starts = starts_past(board, name, from + horizon)

    // Items start on whole ticks, so the middle of a tick stands for all of it.
    heard = List.filled_by(horizon, tick => {
      start = starts.first_where(start => start > from + tick) else panic("it ran past the horizon")
      F64(start - from - tick) - 0.5
    })

    wait = waits.items[name]
    expect wait.next == starts[0] - from
    expect is_close(wait.mean, heard.sum() / F64(horizon))
    expect heard.max() == F64(wait.longest) - 0.5

    popularity = F64(board.popularity(name) else panic("it's there"))
    weighted += popularity * wait.mean
    audience += popularity
  }

  expect is_close(waits.mean, weighted / audience)
}

// Returns an item's starts, up to the first one that's after a tick.
fn starts_past(take board: Carousel<Text>, name: Str, tick: Int) -> List<Int> {
  var starts = List<Int>()
  loop {
    sent = board.next() else panic("there are items")
    if sent.name != name { continue }
    starts.push(sent.start)
    if sent.start > tick { return starts }
  }
}

// No repeating schedule has a mean wait below (sum of sqrt(probability * length))^2 / 2.
test "with 50 items and no promises, the mean wait is within 2% of the least possible" {
  var rng = random.new(each(0..5)), board = Carousel<Text>.new(), roots = 0.0, audience = 0.0
  for rank in 1..=50 {
    length = rng.below(10) + 1
    popularity = 10_000 / rank
    board.add("{rank}", "", length, popularity)
    roots += F64(length * popularity).sqrt()
    audience += F64(popularity)
  }

  least = roots * roots / audience / 2.0
  expect least <= board.expected_waits(50_000).mean < 1.02 * least
}
