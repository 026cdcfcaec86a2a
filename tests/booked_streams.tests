// Promises that are booked ahead can't shut an item out, any more than new ones can.

import carousel { Carousel }

fn film_starts(take board: Carousel<Text>, until: Int) -> List<Int> {
  var starts = List<Int>()
  while board.next() is some(sent) and sent.start <= until {
    if sent.name == "film" { starts.push(sent.start) }
  }

  starts
}

// An alert leaves room for a 50-tick film in each period, but its window is shorter than that.
fn book_alert(edit board: Carousel<Text>, number: Int, span: Int) {
  board.add("alert {number}", "", 5, max_gap: 60, from: number * span, until: (number + 1) * span)
}

test "booked alerts go round a film, whichever is booked first" {
  var board = Carousel<Text>.new()
  (is_film_first, is_backward) = (each(true, false), each(true, false))
  if is_film_first { board.add("film", "", 50, popularity: 100) }
  for at in 0..40 {
    book_alert(edit board, if is_backward { 39 - at } else { at }, span: 50)
  }

  if not is_film_first { board.add("film", "", 50, popularity: 100) }

  starts = film_starts(board, until: 2000)
  for from in 0..=1600 by 50 { expect starts.any(start => from <= start <= from + 400) }
}

test "the ninth alert in a row is refused if it can't leave the film room" {
  var board = Carousel<Text>.new()
  board.add("film", "", 50)
  for at in 0..8 { book_alert(edit board, at, span: 20) }
  expect book_alert(edit board, 8, span: 20) fails :crowds_out("film")
  book_alert(edit board, 9, span: 20)

  expect board.remove("film")
  book_alert(edit board, 8, span: 20)
  expect board.add("film", "", 50) fails :too_long

  // This one may miss its short window.
  board.add("film", "", 50, until: 159)
}

test "a new end is held to the limit of eight windows in a row" {
  var board = Carousel<Text>.new()
  for at in 0..9 { book_alert(edit board, at, span: 20) }
  board.add("film", "", 35, until: 159)
  expect board.set_until("film", 160) fails :too_long

  // The first alert now overlaps the second, so the eighth in a row is the last of all.
  board.set_until("alert 0", 25)
  board.set_until("film", none)
  expect board.set_until("alert 0", 20) fails :crowds_out("film")
}

test "alerts that are always booked a little ahead don't shut the film out" {
  var board = Carousel<Text>.new(), booked = 0, last_film = 0
  (span, ahead) = (each(20, 35, 50), each(0, 60, 200, 500))
  board.add("film", "", 50, popularity: 100, until: each(none, some(10_000)))
  while board.now() < 5000 {
    while booked * span <= board.now() + ahead {
      book_alert(edit board, booked, span) catch _ {}
      booked += 1
    }

    if board.next() is some(sent) and sent.name == "film" { last_film = sent.start }

    // An opening is held after eight bookings, and comes after those that were already made.
    expect board.now() - last_film <= 50 + 8 * span + min(ahead, 8 * span)
  }
}

test "seven alerts in a row can make a film miss a window of seven times its length" {
  var board = Carousel<Text>.new()
  board.add("film", "", 50, popularity: 1000, until: 420)
  for at in 0..7 { book_alert(edit board, at, span: 54) }
  board.set_until("film", 375)
  expect film_starts(board, until: 420).is_empty()
}
