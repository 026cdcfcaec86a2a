import ./tests/helpers { listing, run, send, tally }

test "an empty carousel sends nothing" {
  var board = Carousel<Text>.new()
  expect board.peek() is none and board.next() is none and board.now() == 0
  board.add("a", "", 3)
  expect run(edit board, 2) == "a@0 a@3"
  expect board.remove("a") and not board.remove("a")
  expect board.next() is none and board.now() == 6
}

test "other items fill the time between a promised item's slots" {
  var board = Carousel<Text>.new()
  board.add("ad", "", 4, popularity: 100)
  board.add("exit", "", 2, max_gap: 10)
  expect run(edit board, 7) == "exit@0 ad@2 ad@6 exit@10 ad@12 ad@16 exit@20"
  expect board.period("exit") == 10 and board.period("ad") is none
}

test "the channel pauses when nothing fits before a slot" {
  var board = Carousel<Text>.new()
  board.add("a", "", 4, max_gap: 10)
  expect run(edit board, 2) == "a@0 a@4"
  expect send(edit board) is Transmission { pause: 2, start: 10, length: 4, .. }
}

test "a promise doesn't change the share of an item that's popular enough to keep it" {
  var board = Carousel<Text>.new()
  board.add("promised", "", 1, popularity: 4, max_gap: 16)
  board.add("plain", "", 1, popularity: 4)
  board.add("rare", "", 1, popularity: 1)
  expect tally(edit board, until: 1000) == [400, 400, 200]
}

test "long items keep their proportions while a short one fills the scraps" {
  var board = Carousel<Text>.new()
  board.add("exit", "", 5, max_gap: 38)
  board.add("news", "", 10, popularity: 9_000_000)
  board.add("ad", "", 10, popularity: 1_000_000)
  board.add("logo", "", 1)

  // An item can be a turn ahead of its share, but that doesn't grow.
  expect tally(edit board, until: 38 * 40) == [40, 89, 31, 120]
  expect tally(edit board, until: 38 * 440) == [400, 900, 300, 1200]
}

test "each refusal says why, and changes nothing" {
  var board = Carousel<Text>.new()
  board.add("exit", "", 2, max_gap: 10)
  board.add("film", "", 8)
  before = copy board
  expect board.add("film", "", 1) fails :name_in_use
  expect board.add("new", "", 9, max_gap: 100) fails :no_room
  expect board.add("new", "", 2, max_gap: 1) fails :no_room
  expect board.add("new", "", 1, max_gap: 10) fails :crowds_out("film")
  expect board.add("new", "", 9) fails :too_long
  expect board == before

  // This one leaves every other opening whole.
  board.add("new", "", 1, max_gap: 20)
}

expect "{Refusal.crowds_out("film")}" == "the promise would leave no room for film"

test "the largest numbers can be mixed with the smallest" {
  var board = Carousel<Text>.new()
  board.add("a", "", 1 << 55, popularity: Int.max_value(), max_gap: 1 << 56)
  board.add("b", "", 1, max_gap: 1 << 56)
  expect board.add("c", "", 1, max_gap: 2) fails :no_room
  expect run(edit board, 2) == "a@0 b@{1 << 55}"
}

fn lobby() -> Carousel<Text> {
  var board = Carousel<Text>.new()
  board.add("exit", "old", 2, max_gap: 20)
  board.add("time", "old", 3, max_gap: 40)
  board.add("news", "old", 5, popularity: 900)
  board.add("ad", "old", 3, popularity: 100)
  board
}

test "new content takes the old content's turns" {
  var board = lobby()
  _ = run(edit board, each(0..12))
  name = each("exit", "time", "news", "ad")
  var untouched = copy board
  board.replace(name, "new", board.length(name) else panic("it's there"))
  for _ in 0..30 {
    sent = send(edit board)
    expect sent.content.value == if sent.name == name { "new" } else { "old" }
    expect listing([sent]) == run(edit untouched, 1)
  }
}

test "a transmission outlives a change to its item" {
  var board = Carousel<Text>.new()
  board.add("news", "old", 10)
  on_air = send(edit board)
  board.replace("news", "new", 2)
  expect board.peek() is some(sent) and sent.start == 10 and sent.content.value == "new"
  expect board.remove("news")
  expect on_air.content.value == "old" and on_air.length == 10 and board.now() == 10
}

test "the item that's next is still next when its length changes" {
  var board = Carousel<Text>.new()
  for at, name in ["a", "b", "c"] { board.add(name, "old", 10, popularity: at * at + 1) }
  _ = run(edit board, each(0..12))
  due = board.peek() else panic("there are items")
  board.replace(due.name, "new", each(1, 1000))
  expect send(edit board).name == due.name
}

test "a slot stays where it is if it can" {
  var board = lobby()
  board.replace("exit", "new", 1)
  board.replace("time", "new", 18)
  expect run(edit board, 4) == "exit@0 exit@1 time@2 exit@20"
}

test "a slot that can't grow where it is comes sooner" {
  var board = lobby()
  expect run(edit board, 2) == "exit@0 time@2"
  board.replace("exit", "new", 4)
  expect run(edit board, 1) == "exit@5" and board.period("exit") == 20
}

test "content that can't be fitted is refused, and the old content stays" {
  var board = lobby()
  expect board.replace("exit", "new", 21) fails :no_room
  expect board.replace("exit", "new", 17) fails :crowds_out("news")
  expect board.replace("news", "new", 19) fails :too_long
  expect board.replace("other", "new", 1) fails :unknown_name
  expect board == lobby()
}

test "an item that becomes popular is sent more often at once" {
  var board = Carousel<Text>.new()
  board.add("a", "", 1, popularity: 1_000_000)
  board.add("b", "", 1)
  expect tally(edit board, until: 10) == [9, 1]
  board.set_popularity("b", 9_000_000)

  // That's 1 to 3, apart from the one turn that b was ahead.
  expect tally(edit board, until: 50) == [11, 29]
  expect tally(edit board, until: 90) == [10, 30]
  expect board.set_popularity("c", 1) fails :unknown_name
}

test "an item that stops being popular isn't still owed its old turns" {
  var board = Carousel<Text>.new()
  board.add("ticker", "", 1, popularity: 10_000)
  board.add("film", "", 100)
  expect run(edit board, 2) == "ticker@0 film@1"

  // The ticker had 1,000 turns to each of the film's, and now has 10.
  board.set_popularity("ticker", 1)
  expect tally(edit board, until: 200) == [10, 1]
}

test "promises are kept at any scale" (items: [(Ticks, Popularity, Ticks?, Ticks); 6]) {
  var board = Carousel<Text>.new(), last_starts = Map<Text, Int>()
  for at, (length, popularity, max_gap, new_length) in items {
    board.add("{at}", "", length, popularity, max_gap) catch _ { continue }
    last_starts["{at}"] = board.now()
    board.replace("{at / 2}", "", new_length) catch _ {}
    for _ in 0..5 {
      sent = send(edit board)
      for name, last_start in last_starts {
        if board.max_gap(name) is some(gap) { expect sent.start - last_start <= gap }
      }

      last_starts[sent.name] = sent.start
    }
  }
}

// A `from` near 2^63 is left out, since planning past that tick panics, as README.md says.
test "windows are kept at any scale" (items: [(Ticks, Ticks?, Ticks?, Int?, Ticks); 12]) {
  var board = Carousel<Text>.new()
  for at, (length, max_gap, from, until, new_length) in items {
    board.add("{at}", "", length, 1, max_gap, from, until) catch _ {}
    board.replace("{at / 2}", "", new_length) catch _ {}
    due = board.peek() else continue
    window = board.window(due.name) else windows.all_time
    expect send(edit board) == due
    expect window.from <= due.start and board.now() <= (window.until else Int.max_value())
  }
}

test "ends can be changed at any scale" (items: [(Ticks, Ticks?, Ticks?, Ticks?, Int?); 12]) {
  var board = Carousel<Text>.new()
  for at, (length, max_gap, from, until, new_until) in items {
    board.add("{at}", "", length, 1, max_gap, from, until) catch _ {}
    for name in board.names() {
      board.set_until(name, new_until) catch _ {}
    }

    due = board.peek() else continue
    window = board.window(due.name) else windows.all_time
    expect send(edit board) == due
    expect window.from <= due.start and board.now() <= (window.until else Int.max_value())
  }
}
