// The square-root rule beside reserved slots, on generated carousels.

import carousel { Carousel }
import random
import ./helpers { send, tally }

data Item { length: Int, popularity: Int, period: Int?, starts: Set<Int> = Set() }

// The rule gives an item turns in proportion to this.
fn Item.rate(self) -> F64 { (F64(@popularity) / F64(@length)).sqrt() }

fn Item.turns(self) -> F64 { F64(@starts.size) }

// What the audience saw of a carousel, from tick 0.
data Recording { items: List<Item>, ticks: Int }

// Records up to three items with promises and five without. Each is up to `longest` ticks long.
fn record(seed: Int, longest: Int) -> Recording {
  var rng = random.new(seed), board = Carousel<Int>.new(), items = List<Item>()
  promised = 1 + rng.below(3)
  for at in 0..promised + 2 + rng.below(4) {
    length = 1 + rng.below(longest)
    popularity = 1 + rng.below(1 << rng.below(9))
    max_gap = if at < promised { some(length + 1 + rng.below(12 + 8 * longest)) } else { none }
    board.add("{items.size}", items.size, length, popularity, max_gap) catch _ { continue }
    items.push(Item { length, popularity, period: none })
  }

  for at, edit item in items { item.period = board.period("{at}") }
  for _ in 0..5000 {
    sent = board.next() else panic("the first promise always fits")
    items[sent.content.value].starts.add(sent.start)
  }

  Recording { items, ticks: board.now() }
}

// An item can be two turns ahead, so it can be behind by the time of two turns of every item.
fn Recording.slack(self, item: Item) -> F64 {
  2.0 * F64(@items.sum(other => other.length)) / F64(item.length)
}

// The turns that an item gets if a rate of 1 earns `scale`, unless its slots give it more.
fn Recording.earned(self, item: Item, scale: F64) -> F64 {
  slots = if item.period is some(period) { F64(@ticks) / F64(period) } else { 0.0 }
  max(scale * item.rate(), slots)
}

// The scale at which the items' turns fill the channel, found by bisection.
fn Recording.full_scale(self) -> F64 {
  var low = 0.0, high = F64(@ticks)
  for _ in 0..60 {
    scale = (low + high) / 2.0
    used = @items.sum(item => @earned(item, scale) * F64(item.length))
    if used > F64(@ticks) { high = scale } else { low = scale }
  }

  low
}

// A slot shows as a start that's repeated in every period, to the end of the recording.
fn Recording.first_slot(self, item: Item, period: Int) -> Int {
  rounds = List.filled_by(@ticks / period, round => round * period)
  item.starts.keys().first_where(start => rounds.all(round => item.starts.has(start + round)))
    else panic("the item has no regular slot")
}

// The time spent on transmissions that began when there was room for every item.
fn Recording.contested_ticks(self) -> Int {
  longest = @items.map(item => item.length).max() else panic("there are items")
  slots = @items.filter_map(item => item.period.map(period => (@first_slot(item, period), period)))
  @items.sum(item => {
    turns = item.starts.count(
      start => slots.all(((slot, period)) => (slot - start).floor_mod(period) >= longest)
    )
    turns * item.length
  })
}

test "with no scraps, each item gets its square-root share or its slots, if they're more" (
  seed: Int,
) {
  recording = record(seed, longest: 1)
  scale = recording.full_scale()
  for item in recording.items {
    expect -recording.slack(item)
      <= item.turns() - recording.earned(item, scale)
      <= recording.slack(item)
  }
}

// So items of one length keep their exact proportions, and only scraps or slots give an item more.
test "no item falls behind one that's at least as long and has no slots" (seed: Int) {
  recording = record(seed, longest: each(3, 15))
  for other in recording.items.filter(item => item.period is none) {
    scale = (other.turns() - 2.0) / other.rate()
    for item in recording.items {
      if item.length <= other.length {
        expect item.turns() >= scale * item.rate() - recording.slack(item)
      }
    }
  }
}

test "each item gets at least its share of the time that every item could have used" (seed: Int) {
  recording = record(seed, longest: each(3, 15))
  scale =
    F64(recording.contested_ticks()) / recording.items.sum(item => item.rate() * F64(item.length))
  for item in recording.items {
    expect item.turns() >= scale * item.rate() - recording.slack(item)
  }
}

// Three items that never get a scrap to themselves. One has the low popularity, one has the high,
// and one has each at fixed points of a slot's period.
test "a popularity that swings in step with the slots earns between its low and its high" (
  seed: Int,
) {
  var rng = random.new(seed), board = Carousel<Text>.new()
  length = 2 + rng.below(20)
  low = 1 + rng.below(8)
  high = low * each(2, 100)
  for (name, popularity) in [("low", low), ("high", high), ("swinging", low)] {
    board.add(name, "", length, popularity)
  }

  for at in 0..1 + rng.below(4) {
    max_gap = if at % 2 == 0 { some(2 * length + rng.below(30)) } else { none }
    popularity = 1 + rng.below(1 << rng.below(8))
    board.add("{at}", "", 1 + rng.below(length), popularity, max_gap) catch _ {}
  }

  period = board.period("0") else panic("the first promise always fits")
  popularities = List.filled_by(period, _ => [low, high][rng.below(2)])
  var turns = Map.of(board.names(), name => (name, 0))
  for _ in 0..5000 {
    board.set_popularity("swinging", popularities[board.now() % period])
    turns.increment(send(edit board).name)
  }

  slack = 2 * turns.size
  expect turns["low"] - slack <= turns["swinging"] <= turns["high"] + slack
}

test "a promise doesn't change the share of an item that's popular enough to keep it" {
  var board = Carousel<Text>.new()
  board.add("promised", "", 1, popularity: 4, max_gap: 16)
  board.add("plain", "", 1, popularity: 4)
  board.add("rare", "", 1, popularity: 1)
  expect tally(edit board, until: 1000) == [400, 400, 200]
}

test "long items keep their proportions while a short one fills the scraps" {
  var board = Carousel<Text>.new()
  board.add("exit", "", 5, max_gap: 38)
  board.add("news", "", 10, popularity: 9_000_000)
  board.add("ad", "", 10, popularity: 1_000_000)
  board.add("logo", "", 1)

  // An item can be a turn ahead of its share, but that doesn't grow.
  expect tally(edit board, until: 38 * 40) == [40, 89, 31, 120]
  expect tally(edit board, until: 38 * 440) == [400, 900, 300, 1200]
}

test "items keep their proportions when slots make all of them wait a long time" {
  var board = Carousel<Text>.new(), counts = Map<Text, Int>()
  board.add("film", "", 99, max_gap: 100)
  for (name, popularity) in [("a", 1), ("b", 4), ("c", 49)] {
    board.add(name, "", 1, 1_000_000 * popularity)
  }

  // The others can each be behind by two of the film's slots, so it takes time for that to settle.
  for _ in 0..10_000 { _ = board.next() }
  for _ in 0..2000 { counts.increment(send(edit board).name) }

  expect [counts["a"], counts["b"], counts["c"]] == [100, 200, 700]
}
