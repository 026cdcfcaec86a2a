// A long item leaves the others owed time. If it's then removed or cut short, nobody repays that.

import carousel { Carousel }

fn send(edit board: Carousel<Text>) -> Text { board.next()?.name else panic("there are items") }

// The news earns a turn in every 17 ticks.
fn longest_wait_for_news(board: Carousel<Text>) -> Int {
  board.expected_waits(1000).items["news"].longest
}

fn station_after_film(film_gap: Int? = none) -> Carousel<Text> {
  var board = Carousel<Text>.new()
  for name in ["trains", "weather"] { board.add(name, "", 10, popularity: 100) }
  board.add("film", "", 600, max_gap: film_gap)
  while send(edit board) != "film" {}
  board
}

test "news that takes a film's place doesn't wait for the film's time to be repaid" {
  var board = station_after_film()
  expect board.remove("film")
  board.add("news", "", 10, popularity: 900)
  expect longest_wait_for_news(board) <= 5 * 17
}

test "news doesn't fall silent when the slot of a film that was cut short comes round" {
  var board = station_after_film(film_gap: 620)
  board.replace("film", "", 10)
  board.add("news", "", 10, popularity: 900)
  expect longest_wait_for_news(board) <= 5 * 17
}
