// The expected waits.

import carousel { Carousel, TooFarAhead, Wait, Waits }
import random
import ./helpers { send }

test "nobody waits for an empty carousel" {
  expect Carousel<Text>.new().expected_waits(100) == Waits { items: Map(), mean: 0.0 }
}

test "an item that comes at even intervals is half an interval away" {
  var board = Carousel<Text>.new()
  board.add("exit", "", 2, max_gap: 10)
  board.add("ad", "", 8, popularity: 100)
  waits = board.expected_waits(100)
  expect waits.items["exit"] == Wait { next: 0, mean: 5.0, longest: 10 }
  expect waits.items["ad"] == Wait { next: 2, mean: 5.0, longest: 10 }
  expect waits.mean == 5.0
}

test "a forecast that can't be finished says so" {
  var board = Carousel<Text>.new()
  board.add("hit", "", 1, popularity: 1 << 60)
  board.add("flop", "", 1)
  expect board.expected_waits(10, max_turns: 99) fails TooFarAhead { name: "flop", max_turns: 99 }
}

data Drawn { length: u8, popularity: u8, max_gap: u8? }

fn is_close(a: F64, b: F64) -> Bool { (a - b).abs() < 1e-6 }

test "the waits are those of a listener at each tick" (items: [Drawn; 5], sent: u8, span: u8) {
  var board = Carousel<Text>.new()
  for at, item in items {
    max_gap = item.max_gap.map(gap => Int(gap) + 8)
    board.add("{at}", "", Int(item.length) % 8 + 1, Int(item.popularity) + 1, max_gap) catch _ {}
  }

  for _ in 0..sent { _ = board.next() }
  from = board.now()
  horizon = Int(span) + 1
  waits = board.expected_waits(horizon)
  expect waits.items.size == board.names().size

  var weighted = 0.0, audience = 0.0
  for name in board.names() {
    starts = starts_past(board, name, from + horizon)

    // Items start on whole ticks, so the middle of a tick stands for all of it.
    heard = List.filled_by(horizon, tick => {
      start = starts.first_where(start => start > from + tick) else panic("it ran past the horizon")
      F64(start - from - tick) - 0.5
    })

    wait = waits.items[name]
    expect wait.next == starts[0] - from
    expect is_close(wait.mean, heard.sum() / F64(horizon))
    expect heard.max() == F64(wait.longest) - 0.5

    popularity = F64(board.popularity(name) else panic("it's there"))
    weighted += popularity * wait.mean
    audience += popularity
  }

  expect is_close(waits.mean, weighted / audience)
}

// Returns an item's starts, up to the first one that's after a tick.
fn starts_past(take board: Carousel<Text>, name: Str, tick: Int) -> List<Int> {
  var starts = List<Int>()
  loop {
    sent = send(edit board)
    if sent.name != name { continue }
    starts.push(sent.start)
    if sent.start > tick { return starts }
  }
}

// No repeating schedule has a mean wait below (sum of sqrt(probability * length))^2 / 2.
test "with 50 items and no promises, the mean wait is within 2% of the least possible" {
  var rng = random.new(each(0..5)), board = Carousel<Text>.new(), roots = 0.0, audience = 0.0
  for rank in 1..=50 {
    length = rng.below(10) + 1
    popularity = 10_000 / rank
    board.add("{rank}", "", length, popularity)
    roots += F64(length * popularity).sqrt()
    audience += F64(popularity)
  }

  least = roots * roots / audience / 2.0
  expect least <= board.expected_waits(50_000).mean < 1.02 * least
}

test "a booked item's waits count those who tune in during its stretch" {
  var board = Carousel<Text>.new()
  board.add("sale", "", 10, from: 100, until: 135)
  board.add("late", "", 20, from: 200, until: 300)
  sale = Wait { next: 100, mean: 5.0, longest: 10 }
  late = Wait { next: 200, mean: 10.0, longest: 20 }
  both = Map<Text, Wait>.of_pairs([("sale", sale), ("late", late)])
  expect board.expected_waits(1000) == Waits { items: both, mean: 9.0 }
  expect board.expected_waits(150) == Waits { items: Map.of_pairs([("sale", sale)]), mean: 5.0 }
  expect board.expected_waits(50, max_turns: 0) == Waits { items: Map(), mean: 0.0 }
}

test "the waits for bookings are those of a listener at each tick" (seed: Int) {
  var rng = random.new(seed), board = Carousel<Text>.new()
  for at in 0..6 {
    from = rng.below(200)
    max_gap = if rng.below(3) == 0 { some(8 + rng.below(60)) } else { none }
    board.add(
      "{at}",
      "",
      1 + rng.below(8),
      1 + rng.below(99),
      max_gap,
      from,
      from + rng.below(99),
    ) catch _ {}
  }

  for _ in 0..rng.below(20) { _ = board.next() }
  now = board.now()
  horizon = 1 + rng.below(300)
  waits = board.expected_waits(horizon)

  var rehearsal = copy board, starts = Map<Text, List<Int>>()
  while rehearsal.next() is some(sent) { starts.get_or_insert(sent.name, []).push(sent.start) }

  var weighted = 0.0, audience = 0.0
  for name in board.names() {
    window = board.window(name) else panic("it was booked")
    listeners = List.filled_by(horizon, at => now + at).filter(tick => tick >= window.from)
    heard = listeners.filter_map(tick => {
      start = try (try starts.get(name)).first_where(start => start > tick)
      F64(start - tick) - 0.5
    })

    expect waits.items.has(name) == not heard.is_empty()
    wait = waits.items.get(name) else continue
    expect wait.next == starts[name][0] - now and heard.max() == F64(wait.longest) - 0.5
    expect is_close(wait.mean, heard.sum() / F64(heard.size))

    popularity = F64(board.popularity(name) else panic("it's there"))
    weighted += popularity * heard.sum()
    audience += popularity * F64(heard.size)
  }

  expect is_close(waits.mean, if audience == 0.0 { 0.0 } else { weighted / audience })
}

test "the waits follow a new end" {
  var board = Carousel<Text>.new()
  board.add("sale", "", 10, from: 100, until: 135)
  board.add("late", "", 20, from: 200, until: 300)
  board.set_until("late", 240)
  waits = board.expected_waits(1000)
  expect waits.items["sale"] == Wait { next: 100, mean: 5.0, longest: 10 }
  expect waits.items["late"] == Wait { next: 200, mean: 10.0, longest: 20 }
  expect waits.mean == 7.5
}
