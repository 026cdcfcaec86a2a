// What the tests of several rules share.

import carousel { Carousel, Transmission }

pub fn send(edit board: Carousel<Text>) -> Transmission<Text> {
  board.next() else panic("there are items")
}

// Sends until the clock has reached a tick, or nothing is left.
pub fn play(edit board: Carousel<Text>, until: Int) -> List<Transmission<Text>> {
  var played = List<Transmission<Text>>()
  while board.now() < until and board.next() is some(sent) { played.push(sent) }
  played
}

pub fn starts(played: [Transmission<Text>], name: Str) -> List<Int> {
  played.filter(sent => sent.name == name).map(sent => sent.start)
}

// The names and starts, as in "news@0 advert@10".
pub fn listing(played: [Transmission<Text>]) -> Text {
  played.map(sent => "{sent.name}@{sent.start}").join(" ")
}

// Sends a few items, or all that are left, and returns their listing.
pub fn run(edit board: Carousel<Text>, count: Size) -> Text {
  listing(List.filled_by(count, _ => board.next()).filter_map(sent => sent))
}

pub fn upcoming(take board: Carousel<Text>, count: Size) -> Text { run(edit board, count) }

// Counts each item's transmissions up to a tick.
pub fn tally(edit board: Carousel<Text>, until: Int) -> List<Int> {
  played = play(edit board, until)
  board.names().map(name => starts(played, name).size)
}

pub fn expect_promise(starts: [Int], length: Int, gap: Int, from: Int, until: Int) {
  var latest = from
  for start in starts {
    expect latest <= start <= latest + gap
    latest = start
  }

  expect until - gap < latest + length <= until
}

pub fn renew_alert(edit board: Carousel<Text>, until: Int? = none) {
  _ = board.remove("alert")
  board.add("alert", "", 5, max_gap: 60, until: until)
}

// Each alert is sent at once, and then gives way to a new one.
pub fn film_after_alerts(alerts: Int) -> Carousel<Text> {
  var board = Carousel<Text>.new()
  board.add("film", "", 50)
  for at in 0..alerts {
    renew_alert(edit board)
    expect run(edit board, 1) == "alert@{5 * at}"
  }

  board
}

// The clock reads 35, and the film's opening is held from 40 to 90.
pub fn with_a_held_opening() -> Carousel<Text> {
  var board = film_after_alerts(7)
  renew_alert(edit board)
  board
}

// The chime needs the last tick of that opening.
pub fn book_chime(edit board: Carousel<Text>) {
  board.add("chime", "", 1, max_gap: 60, from: 89, until: 90)
}
