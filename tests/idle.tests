// Moving the clock on without sending.

import carousel { Carousel, Transmission }

// The clock reads 6, and the next transmission starts at 10.
fn in_a_pause() -> Carousel<Text> {
  var board = Carousel<Text>.new()
  board.add("exit", "", 6, max_gap: 10)
  _ = board.next()
  board
}

test "the clock can be moved as far as the next start, which stays next" {
  var board = in_a_pause()
  tick = each(7..=10)
  board.idle_until(tick)
  expect board.now() == tick
  expect board.next() is some(Transmission { start: 10, pause, .. }) and pause == 10 - tick
}

test "going further is refused, and a tick that has passed changes nothing" {
  var board = in_a_pause()
  expect board.idle_until(each(11, Int.max_value())) fails :past_next_start
  board.idle_until(each(6, 0, Int.min_value()))
  expect board == in_a_pause()
}

test "an empty carousel can idle for any time" {
  var board = Carousel<Text>.new()
  board.idle_until(1 << 62)
  board.add("exit", "", 6, max_gap: 10)
  expect board.next() is some(sent) and sent.start == 1 << 62 and sent.pause == 0
}

test "changes with only idle time between them count as one, and get no opening held" {
  var board = Carousel<Text>.new()
  board.add("exit", "", 20, max_gap: 70)
  board.add("page", "", 40, popularity: 100)
  for _ in 0..2 { _ = board.next() }
  for tick in 61..=70 {
    board.idle_until(tick)
    board.add("alert", "", 1, max_gap: 70)
    expect board.remove("alert")
  }

  // This would run into the page's next opening, if that were held.
  board.replace("exit", "", 30)
}
