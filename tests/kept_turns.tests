// What happens to the item that's next when its new content doesn't fit before a slot.

import carousel { Carousel, Transmission }
import random
import ./helpers { listing, play, run, send, upcoming }

// When an item next starts, and with what content.
fn next_showing(take board: Carousel<Text>, name: Str) -> (Int, Text) {
  expect board.names().has(name)
  loop {
    sent = send(edit board)
    if sent.name == name { return (sent.start, sent.content.value) }
  }
}

// The advert is next, at 45, and the safety slot is at 60.
fn platform() -> Carousel<Text> {
  var board = Carousel<Text>.new()
  board.add("safety", "old", 5, max_gap: 60)
  board.add("trains", "old", 10, popularity: 900)
  board.add("advert", "old", 15, popularity: 10)
  _ = run(edit board, 5)
  expect upcoming(board, 1) == "advert@45"
  board
}

test "longer content starts in the first opening that it fits" {
  var board = platform()
  board.replace("advert", "new", 20)
  expect board.expected_waits(100).items["advert"].next == 20
  expect upcoming(board, 4) == "trains@45 safety@55 safety@60 advert@65"
  expect next_showing(board, "advert") == (65, "new")
}

test "an item that's replaced again while it waits keeps its place" {
  var board = platform()
  board.replace("advert", "new", 20)
  _ = run(edit board, 1)
  board.replace("advert", "newest", 25)
  expect next_showing(board, "advert") == (65, "newest")
}

test "content that fits the opening at hand doesn't wait" {
  var board = platform()
  board.replace("advert", "new", 12)
  expect next_showing(board, "advert") == (45, "new")
}

test "a kept turn comes before a short and popular item" {
  var board = Carousel<Text>.new()
  board.add("safety", "old", 5, max_gap: 40)
  board.add("trains", "old", 5, popularity: 400)
  board.add("advert", "old", 15, popularity: 10)
  _ = run(edit board, 5)
  expect upcoming(board, 1) == "advert@25"
  board.replace("advert", "new", 20)
  expect next_showing(board, "advert") == (45, "new")
}

test "a turn is kept across the slots of several promises" {
  var board = Carousel<Text>.new()
  board.add("safety", "old", 8, max_gap: 120)
  board.add("departs", "old", 15, popularity: 900, max_gap: 60)
  board.add("arrivals", "old", 15, popularity: 300)
  board.add("weather", "old", 7, popularity: 100)
  board.add("ad1", "old", 30, popularity: 40)
  board.add("ad2", "old", 20, popularity: 40)
  _ = run(edit board, 39)
  expect upcoming(board, 1) == "ad1@518"
  board.replace("ad1", "new", 31)
  expect next_showing(board, "ad1") == (563, "new")
}

test "a waiting item that's cut down to fit goes at once" {
  var board = platform()
  board.replace("advert", "new", 20)
  _ = run(edit board, 1)
  board.replace("advert", "newest", 5)
  expect upcoming(board, 1) == "advert@55"
}

test "an item that's removed loses its place" {
  var board = platform(), never_waited = platform()
  board.replace("advert", "new", 20)
  expect board.remove("advert") and never_waited.remove("advert")
  expect board == never_waited
}

// Three items wait for the opening from 25 to 40, with these lengths.
fn queue_of(lengths: [Int; 3]) -> Carousel<Text> {
  var board = Carousel<Text>.new()
  board.add("safety", "old", 5, max_gap: 20)
  for name in ["a", "b", "c"] { board.add(name, "old", 1, popularity: 1000) }
  board.add("news", "old", 12, popularity: 1_000_000)
  _ = run(edit board, 2)
  for at, name in ["a", "b", "c"] {
    expect upcoming(board, 1) == "{name}@17"
    board.replace(name, "new", lengths[at])
  }

  board
}

test "the item that has waited longest goes first, among those that fit" {
  expect upcoming(queue_of([6, 5, 4]), 4) == "safety@20 a@25 b@31 c@36"
  expect upcoming(queue_of([10, 6, 5]), 5) == "safety@20 a@25 c@35 safety@40 b@45"
}

test "a waiting item that's replaced stays ahead of those behind it" {
  var board = queue_of([6, 5, 4])
  _ = run(edit board, 2)
  board.replace("b", "newest", 15)
  board.replace("c", "newest", 10)
  expect next_showing(board, "b").0 == 45 and next_showing(board, "c").0 == 65
}

test "a promised item's slot is the turn that it was waiting for" {
  var board = Carousel<Text>.new()
  board.add("safety", "old", 5, max_gap: 30)
  board.add("news", "old", 5, popularity: 8)
  expect run(edit board, 4) == "safety@0 news@5 news@10 news@15"
  expect upcoming(board, 1) == "safety@20"
  board.replace("safety", "new", 11)
  expect upcoming(board, 4) == "news@20 news@25 safety@30 news@41"
}

test "a kept turn counts toward the item's share" {
  var board = Carousel<Text>.new(), counts = Map<Text, Int>(), kept = 0
  board.add("safety", "old", 1, max_gap: 101)
  for name in ["a", "b", "c"] { board.add(name, "old", 10, popularity: 1_000_000) }
  while board.now() < 101 * 300 {
    // Whenever a would end an opening, it's too long for just that turn.
    is_last = board.now() % 101 == 91
    if is_last and board.peek()?.name == "a" { kept += 1 }
    board.replace("a", "new", if is_last { 11 } else { 10 })
    counts.increment(send(edit board).name)
  }

  expect kept > 0 and counts["a"] <= counts["b"] + 1
}

test "an item that was only filling a scrap has no turn to keep" {
  var board = Carousel<Text>.new()
  board.add("safety", "old", 5, max_gap: 38)
  board.add("news", "old", 10, popularity: 1_000_000)
  board.add("logo", "old", 1)
  expect run(edit board, 5).ends_with("logo@35") and upcoming(board, 1) == "logo@36"
  board.replace("logo", "new", 10)
  expect upcoming(board, 2) == "safety@38 news@43"
}

test "a turn is kept straight after the removal of an item that was owed one" {
  var board = Carousel<Text>.new()
  board.add("safety", "old", 5, max_gap: 30)
  for name in ["a", "b", "c"] { board.add(name, "old", 5, popularity: 100) }
  expect run(edit board, 3) == "safety@0 a@5 b@10"
  expect board.remove("c") and upcoming(board, 1) == "a@15"
  board.replace("a", "new", 20)
  board.set_popularity("b", 1_000_000)
  expect next_showing(board, "a") == (35, "new")
}

// The film needs nearly a whole opening. Each page that's next near the end of one grows too long
// for what's left, and shrinks again once it has been sent.
test "turns that are kept again and again don't shut a long item out" {
  var board = Carousel<Text>.new(), last_film = 0
  board.add("safety", "old", 5, max_gap: 60)
  board.add("film", "old", 50, popularity: 10_000)
  pages = ["a", "b"]
  popularity = each(10, 100, 900)
  for name in pages { board.add(name, "short", 2, popularity) }
  while board.now() < 6000 {
    due = board.peek() else panic("there are items")
    if pages.has(due.name) and due.start % 60 >= 40 { board.replace(due.name, "long", 11) }
    sent = send(edit board)
    if pages.has(sent.name) { board.replace(sent.name, "short", 2) }
    expect sent.start - last_film <= 5 * 60
    if sent.name == "film" { last_film = sent.start }
  }
}

test "an item that's crowded out waits behind those that were already waiting" {
  var board = Carousel<Text>.new()
  board.add("safety", "old", 5, max_gap: 20)
  pages = ["a", "b", "c", "d", "e"]
  for name in pages { board.add(name, "old", 1, popularity: 1000) }
  board.add("news", "old", 12, popularity: 1_000_000)
  _ = run(edit board, 2)
  for name in pages { board.replace(name, "new", 15) }
  for at, name in pages { expect next_showing(board, name).0 == 25 + 20 * at }
  expect next_showing(board, "news").0 == 125
}

test "an item that's next before its window keeps its turn when it grows" {
  var board = Carousel<Text>.new()
  board.add("sale", "", 1, from: 100)
  board.add("page", "", 10, popularity: 9, from: 100)
  board.add("notice", "", 5, max_gap: 60, from: 120)
  (length, order) =
    each((20, "sale@100 notice@120 page@125"), (21, "page@100 page@110 notice@120 sale@125"))
  board.replace("sale", "", length)
  expect listing(play(edit board, 126)) == order
}

test "two booked items that are replaced while they're next wait in that order" {
  var board = Carousel<Text>.new()
  board.add("notice", "", 5, max_gap: 60, from: 110, until: 115)
  board.add("advert", "", 10, from: 100)
  board.add("sale", "", 10, popularity: 100, from: 100, until: 150)
  board.idle_until(each(0, 100))
  for name in ["sale", "advert"] {
    expect board.peek()?.name == name
    board.replace(name, "", 20)
  }

  waits = board.expected_waits(200)
  expect board.now() + waits.items["sale"].next == 115
  expect board.now() + waits.items["advert"].next == 135
  expect listing(play(edit board, 136)) == "notice@110 sale@115 advert@135"
}

// Gives each length to the item that's then next. Returns the first transmission of each of those
// items, in order.
fn order_after_replacing(take board: Carousel<Text>, lengths: [Int]) -> Text {
  var replaced = Set<Text>(), order = List<Transmission<Text>>()
  for length in lengths {
    name = board.peek()?.name else panic("there are items")
    if name != "notice" { board.replace(name, "", length) }
    replaced.add(name)
  }

  for _ in 0..20 {
    sent = send(edit board)
    if replaced.has(sent.name) { order.push(sent) }
    replaced.swap_remove(sent.name)
  }

  listing(order)
}

test "turns are kept in the same order before a window as once it has begun" (seed: Int) {
  var rng = random.new(seed), early = Carousel<Text>.new()
  early.add("notice", "", 5, max_gap: 200, from: 110)
  for at in 0..2 + rng.below(5) {
    early.add("{at}", "", 1 + rng.below(10), 1 + rng.below(99), from: 100)
  }

  // None of these fits before the notice.
  lengths = List.filled_by(1 + rng.below(6), _ => 11 + rng.below(20))
  var on_time = copy early
  on_time.idle_until(100)
  expect order_after_replacing(early, lengths) == order_after_replacing(on_time, lengths)
}
