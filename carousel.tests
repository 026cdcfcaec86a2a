// The basic calls, and numbers of every size. The other rules each have a file in tests/.

import ./tests/helpers { run, send }

test "an empty carousel sends nothing" {
  var board = Carousel<Text>.new()
  expect board.peek() is none and board.next() is none and board.now() == 0
  board.add("a", "", 3)
  expect run(edit board, 2) == "a@0 a@3"
  expect board.remove("a") and not board.remove("a")
  expect board.next() is none and board.now() == 6
}

test "other items fill the time between a promised item's slots" {
  var board = Carousel<Text>.new()
  board.add("ad", "", 4, popularity: 100)
  board.add("exit", "", 2, max_gap: 10)
  expect run(edit board, 7) == "exit@0 ad@2 ad@6 exit@10 ad@12 ad@16 exit@20"
  expect board.period("exit") == 10 and board.period("ad") is none
}

test "the channel pauses when nothing fits before a slot" {
  var board = Carousel<Text>.new()
  board.add("a", "", 4, max_gap: 10)
  expect run(edit board, 2) == "a@0 a@4"
  expect send(edit board) is Transmission { pause: 2, start: 10, length: 4, .. }
}

test "the largest numbers can be mixed with the smallest" {
  var board = Carousel<Text>.new()
  board.add("a", "", 1 << 55, popularity: Int.max_value(), max_gap: 1 << 56)
  board.add("b", "", 1, max_gap: 1 << 56)
  expect board.add("c", "", 1, max_gap: 2) fails :no_room
  expect run(edit board, 2) == "a@0 b@{1 << 55}"
}

test "promises are kept at any scale" (items: [(Ticks, Popularity, Ticks?, Ticks); 6]) {
  var board = Carousel<Text>.new(), last_starts = Map<Text, Int>()
  for at, (length, popularity, max_gap, new_length) in items {
    board.add("{at}", "", length, popularity, max_gap) catch _ { continue }
    last_starts["{at}"] = board.now()
    board.replace("{at / 2}", "", new_length) catch _ {}
    for _ in 0..5 {
      sent = send(edit board)
      for name, last_start in last_starts {
        if board.max_gap(name) is some(gap) { expect sent.start - last_start <= gap }
      }

      last_starts[sent.name] = sent.start
    }
  }
}

// A `from` near 2^63 is left out, since planning past that tick panics, as README.md says.
test "windows are kept at any scale" (items: [(Ticks, Ticks?, Ticks?, Int?, Ticks); 12]) {
  var board = Carousel<Text>.new()
  for at, (length, max_gap, from, until, new_length) in items {
    board.add("{at}", "", length, 1, max_gap, from, until) catch _ {}
    board.replace("{at / 2}", "", new_length) catch _ {}
    due = board.peek() else continue
    window = board.window(due.name) else windows.all_time
    expect send(edit board) == due
    expect window.from <= due.start and board.now() <= (window.until else Int.max_value())
  }
}

test "ends can be changed at any scale" (items: [(Ticks, Ticks?, Ticks?, Ticks?, Int?); 12]) {
  var board = Carousel<Text>.new()
  for at, (length, max_gap, from, until, new_until) in items {
    board.add("{at}", "", length, 1, max_gap, from, until) catch _ {}
    for name in board.names() {
      board.set_until(name, new_until) catch _ {}
    }

    due = board.peek() else continue
    window = board.window(due.name) else windows.all_time
    expect send(edit board) == due
    expect window.from <= due.start and board.now() <= (window.until else Int.max_value())
  }
}
