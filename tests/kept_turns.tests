// What happens to the item that's next when its new content doesn't fit before a slot.

import carousel { Carousel }

// Sends a few items, and returns their names and when they started.
fn run(edit board: Carousel<Text>, count: Size) -> Text {
  List
    .filled_by(count, _ => board.next() else panic("there are items"))
    .map(sent => "{sent.name}@{sent.start}")
    .join(" ")
}

fn upcoming(take board: Carousel<Text>, count: Size) -> Text { run(edit board, count) }

// When an item next starts, and with what content.
fn next_showing(take board: Carousel<Text>, name: Str) -> (Int, Text) {
  loop {
    sent = board.next() else panic("there are items")
    if sent.name == name { return (sent.start, sent.content.value) }
  }
}

// The advert is next, at 45, and the safety slot is at 60.
fn platform() -> Carousel<Text> {
  var board = Carousel<Text>.new()
  board.add("safety", "old", 5, max_gap: 60)
  board.add("trains", "old", 10, popularity: 900)
  board.add("advert", "old", 15, popularity: 10)
  _ = run(edit board, 5)
  expect upcoming(board, 1) == "advert@45"
  board
}

test "longer content starts in the first opening that it fits" {
  var board = platform()
  board.replace("advert", "new", 20)
  expect board.expected_waits(100).items["advert"].next == 20
  expect upcoming(board, 4) == "trains@45 safety@55 safety@60 advert@65"
  expect next_showing(board, "advert") == (65, "new")
}

test "an item that's replaced again while it waits keeps its place" {
  var board = platform()
  board.replace("advert", "new", 20)
  _ = run(edit board, 1)
  board.replace("advert", "newest", 25)
  expect next_showing(board, "advert") == (65, "newest")
}

test "content that fits the opening at hand doesn't wait" {
  var board = platform()
  board.replace("advert", "new", 12)
  expect next_showing(board, "advert") == (45, "new")
}

test "a kept turn comes before a short and popular item" {
  var board = Carousel<Text>.new()
  board.add("safety", "old", 5, max_gap: 40)
  board.add("trains", "old", 5, popularity: 400)
  board.add("advert", "old", 15, popularity: 10)
  _ = run(edit board, 5)
  expect upcoming(board, 1) == "advert@25"
  board.replace("advert", "new", 20)
  expect next_showing(board, "advert") == (45, "new")
}

test "a turn is kept across the slots of several promises" {
  var board = Carousel<Text>.new()
  board.add("safety", "old", 8, max_gap: 120)
  board.add("departs", "old", 15, popularity: 900, max_gap: 60)
  board.add("arrivals", "old", 15, popularity: 300)
  board.add("weather", "old", 7, popularity: 100)
  board.add("ad1", "old", 30, popularity: 40)
  board.add("ad2", "old", 20, popularity: 40)
  _ = run(edit board, 39)
  expect upcoming(board, 1) == "ad1@518"
  board.replace("ad1", "new", 31)
  expect next_showing(board, "ad1") == (563, "new")
}
