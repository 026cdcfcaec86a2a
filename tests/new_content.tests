// Replacing an item's content. kept_turns.tests has the items that then have to wait for room.

import carousel { Carousel }
import ./helpers { listing, run, send }

fn lobby() -> Carousel<Text> {
  var board = Carousel<Text>.new()
  board.add("exit", "old", 2, max_gap: 20)
  board.add("time", "old", 3, max_gap: 40)
  board.add("news", "old", 5, popularity: 900)
  board.add("ad", "old", 3, popularity: 100)
  board
}

test "new content takes the old content's turns" {
  var board = lobby()
  _ = run(edit board, each(0..12))
  name = each("exit", "time", "news", "ad")
  var untouched = copy board
  board.replace(name, "new", board.length(name) else panic("it's there"))
  for _ in 0..30 {
    sent = send(edit board)
    expect sent.content.value == if sent.name == name { "new" } else { "old" }
    expect listing([sent]) == run(edit untouched, 1)
  }
}

test "a transmission outlives a change to its item" {
  var board = Carousel<Text>.new()
  board.add("news", "old", 10)
  on_air = send(edit board)
  board.replace("news", "new", 2)
  expect board.peek() is some(sent) and sent.start == 10 and sent.content.value == "new"
  expect board.remove("news")
  expect on_air.content.value == "old" and on_air.length == 10 and board.now() == 10
}

test "the item that's next is still next when its length changes" {
  var board = Carousel<Text>.new()
  for at, name in ["a", "b", "c"] { board.add(name, "old", 10, popularity: at * at + 1) }
  _ = run(edit board, each(0..12))
  due = board.peek() else panic("there are items")
  board.replace(due.name, "new", each(1, 1000))
  expect send(edit board).name == due.name
}

test "a slot stays where it is if it can" {
  var board = lobby()
  board.replace("exit", "new", 1)
  board.replace("time", "new", 18)
  expect run(edit board, 4) == "exit@0 exit@1 time@2 exit@20"
}

test "a slot that can't grow where it is comes sooner" {
  var board = lobby()
  expect run(edit board, 2) == "exit@0 time@2"
  board.replace("exit", "new", 4)
  expect run(edit board, 1) == "exit@5" and board.period("exit") == 20
}

test "content that can't be fitted is refused, and the old content stays" {
  var board = lobby()
  expect board.replace("exit", "new", 21) fails :no_room
  expect board.replace("exit", "new", 17) fails :crowds_out("news")
  expect board.replace("news", "new", 19) fails :too_long
  expect board.replace("other", "new", 1) fails :unknown_name
  expect board == lobby()
}

test "refreshing a popularity doesn't cost longer content its turn" {
  var board = Carousel<Text>.new()
  for at, name in ["a", "b", "c"] { board.add(name, "old", 10, popularity: at * at + 1) }
  for _ in 0..each(0..12) { _ = board.next() }
  due = board.peek() else panic("there are items")
  board.replace(due.name, "new", 1000)
  board.set_popularity(due.name, board.popularity(due.name) else panic("it's there"))
  expect board.next()?.name == due.name
}
