// What happens when new promises keep putting off the opening that a long item needs.

import carousel { Carousel }
import random

fn send(edit board: Carousel<Text>) -> Text {
  sent = board.next() else panic("there are items")
  "{sent.name}@{sent.start}"
}

fn renew_alert(edit board: Carousel<Text>) {
  _ = board.remove("alert")
  board.add("alert", "", 5, max_gap: 60)
}

// Each alert is sent at once, and then gives way to a new one.
fn film_after_alerts(alerts: Int) -> Carousel<Text> {
  var board = Carousel<Text>.new()
  board.add("film", "", 50)
  for at in 0..alerts {
    renew_alert(edit board)
    expect send(edit board) == "alert@{5 * at}"
  }

  board
}

test "a stream of alerts is accepted, and doesn't shut the film out" {
  var board = film_after_alerts(0)
  for turn in 0..90 {
    renew_alert(edit board)
    expect send(edit board).starts_with("film") == (turn % 9 == 8)
  }
}

test "any number of changes between two transmissions count as one" {
  var board = film_after_alerts(1)
  for _ in 0..20 { renew_alert(edit board) }
  expect send(edit board) == "alert@5"
}

test "an opening isn't held for an item that has gone" {
  var board = film_after_alerts(8)
  expect board.remove("film")
  renew_alert(edit board)
  expect send(edit board) == "alert@40"
}

test "a film that's only short while the alert is renewed isn't shut out" {
  var board = film_after_alerts(0), last_film = 0
  for turn in 0..100 {
    board.replace("film", "", 20)
    renew_alert(edit board)
    board.replace("film", "", 50)
    if send(edit board).starts_with("film") { last_film = turn }
    expect turn - last_film <= 20
  }
}

test "a longer item that comes and goes doesn't cost the film its held opening" {
  var board = film_after_alerts(8)
  board.add("epic", "", 55)
  renew_alert(edit board)
  expect board.remove("epic")
  renew_alert(edit board)
  expect send(edit board) == "film@40"
}

test "a film that's only short while a longer item is removed isn't shut out" {
  var board = Carousel<Text>.new(), last_film = 0
  board.add("film", "", 20)
  for turn in 0..100 {
    board.replace("film", "", 20)
    _ = board.remove("epic")
    renew_alert(edit board)
    board.add("epic", "", 55)
    board.replace("film", "", 50)
    if send(edit board).starts_with("film") { last_film = turn }
    expect turn - last_film <= 20
  }
}

test "a slot can't grow into a held opening, but can once that has been used" {
  var board = film_after_alerts(7)
  renew_alert(edit board)
  expect board.replace("alert", "", 6) fails :crowds_out("film")
  expect send(edit board) == "alert@35" and send(edit board) == "film@40"
  board.replace("alert", "", 6)
}

test "changes stop counting once the film has had room" {
  var board = film_after_alerts(7)
  expect send(edit board) == "film@35"
  for _ in 0..8 {
    renew_alert(edit board)
    expect send(edit board).starts_with("alert")
  }
}

test "a promise isn't refused for the sake of a film that has gone" {
  var board = film_after_alerts(8)
  board.add("logo", "", 1)
  expect board.remove("film") and board.remove("alert")
  board.add("fire", "", 5, max_gap: 30)
}

test "an opening isn't held for a length that an item had before its last turn" {
  var board = Carousel<Text>.new()
  board.add("logo", "", 50)
  board.replace("logo", "", 1)
  expect send(edit board) == "logo@0"
  board.add("film", "", 50)
  for _ in 0..8 {
    renew_alert(edit board)
    _ = send(edit board)
  }

  expect board.remove("film") and board.remove("alert")
  board.add("fire", "", 5, max_gap: 30)
}

test "after any removals, a lone promise is accepted just when the items that are left fit" (
  seed: Int,
) {
  var rng = random.new(seed), board = Carousel<Text>.new()
  for at in 0..1 + rng.below(4) { board.add("{at}", "", 1 + rng.below(55)) }
  for _ in 0..rng.below(20) {
    renew_alert(edit board)
    _ = send(edit board)
  }

  for name in board.names() {
    if name == "alert" or rng.below(2) == 0 { expect board.remove(name) }
  }

  board.add("logo", "", 1 + rng.below(5))
  longest = board.names().filter_map(name => board.length(name)).max() else panic("there's a logo")
  expect board.add("fire", "", 5, max_gap: longest + 4) fails :crowds_out(_)
  board.add("fire", "", 5, max_gap: longest + 5)
}
