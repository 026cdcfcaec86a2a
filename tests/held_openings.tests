// What happens when new promises keep putting off the opening that a long item needs.

import carousel { Carousel }
import random
import ./helpers { book_chime, film_after_alerts, renew_alert, run, send, with_a_held_opening }

test "a stream of alerts is accepted, and doesn't shut the film out" {
  var board = film_after_alerts(0)
  for turn in 0..90 {
    renew_alert(edit board)
    expect (send(edit board).name == "film") == (turn % 9 == 8)
  }
}

test "any number of changes between two transmissions count as one" {
  var board = film_after_alerts(1)
  for _ in 0..20 { renew_alert(edit board) }
  expect run(edit board, 1) == "alert@5"
}

test "an opening isn't held for an item that has gone" {
  var board = film_after_alerts(8)
  expect board.remove("film")
  renew_alert(edit board)
  expect run(edit board, 1) == "alert@40"
}

test "a film that's only short while the alert is renewed isn't shut out" {
  var board = film_after_alerts(0), last_film = 0
  for turn in 0..100 {
    board.replace("film", "", 20)
    renew_alert(edit board)
    board.replace("film", "", 50)
    if send(edit board).name == "film" { last_film = turn }
    expect turn - last_film <= 20
  }
}

test "a longer item that comes and goes doesn't cost the film its held opening" {
  var board = film_after_alerts(8)
  board.add("epic", "", 55)
  renew_alert(edit board)
  expect board.remove("epic")
  renew_alert(edit board)
  expect run(edit board, 1) == "film@40"
}

test "a film that's only short while a longer item is removed isn't shut out" {
  var board = Carousel<Text>.new(), last_film = 0
  board.add("film", "", 20)
  for turn in 0..100 {
    board.replace("film", "", 20)
    _ = board.remove("epic")
    renew_alert(edit board)
    board.add("epic", "", 55)
    board.replace("film", "", 50)
    if send(edit board).name == "film" { last_film = turn }
    expect turn - last_film <= 20
  }
}

test "a slot can't grow into a held opening, but can once that has been used" {
  var board = film_after_alerts(7)
  renew_alert(edit board)
  expect board.replace("alert", "", 6) fails :crowds_out("film")
  expect run(edit board, 2) == "alert@35 film@40"
  board.replace("alert", "", 6)
}

test "changes stop counting once the film has had room" {
  var board = film_after_alerts(7)
  expect run(edit board, 1) == "film@35"
  for _ in 0..8 {
    renew_alert(edit board)
    expect send(edit board).name == "alert"
  }
}

test "a promise isn't refused for the sake of a film that has gone" {
  var board = film_after_alerts(8)
  board.add("logo", "", 1)
  expect board.remove("film") and board.remove("alert")
  board.add("fire", "", 5, max_gap: 30)
}

test "an opening isn't held for a length that an item had before its last turn" {
  var board = Carousel<Text>.new()
  board.add("logo", "", 50)
  board.replace("logo", "", 1)
  expect run(edit board, 1) == "logo@0"
  board.add("film", "", 50)
  for _ in 0..8 {
    renew_alert(edit board)
    _ = send(edit board)
  }

  expect board.remove("film") and board.remove("alert")
  board.add("fire", "", 5, max_gap: 30)
}

test "after any removals, a lone promise is accepted just when the items that are left fit" (
  seed: Int,
) {
  var rng = random.new(seed), board = Carousel<Text>.new()
  for at in 0..1 + rng.below(4) { board.add("{at}", "", 1 + rng.below(55)) }
  for _ in 0..rng.below(20) {
    renew_alert(edit board)
    _ = send(edit board)
  }

  for name in board.names() {
    if name == "alert" or rng.below(2) == 0 { expect board.remove(name) }
  }

  board.add("logo", "", 1 + rng.below(5))
  longest = board.names().filter_map(name => board.length(name)).max() else panic("there's a logo")
  expect board.add("fire", "", 5, max_gap: longest + 4) fails :crowds_out(_)
  board.add("fire", "", 5, max_gap: longest + 5)
}

test "an opening stays held just while it's within its item's new end" {
  var board = with_a_held_opening()
  if each(true, false) { board.add("logo", "", 1) }
  for end in [1000, 90, 2000, 90] { board.set_until("film", end) }
  expect book_chime(edit board) fails :crowds_out("film")
  board.set_until("film", 89)
  expect book_chime(edit board) succeeds
}

test "a promise's later end leaves a held opening alone" {
  var board = film_after_alerts(7)
  expect board.remove("alert")
  board.add("alert", "", 5, max_gap: 60, until: 40)
  board.add("chime", "", 1, max_gap: 60, from: 90, until: 91)
  board.set_until("alert", none)
  expect run(edit board, 2) == "alert@35 film@40"
}

type EndHabit = left_alone | put_back_at_once | put_back_after_alerts

// Returns the most transmissions that the film misses while two alerts are renewed before each.
fn longest_away(habit: EndHabit, has_logo: Bool, has_guest: Bool) -> Int {
  var board = film_after_alerts(0), last_film = 0, longest = 0
  if has_logo { board.add("logo", "", 1) }
  for turn in 0..500 {
    if habit != :left_alone { board.set_until("film", board.now() + 50) }
    if habit == :put_back_at_once { board.set_until("film", none) }
    if has_guest { board.add("guest", "", 1) }
    for name in ["alert", "siren"] { _ = board.remove(name) }
    for name in ["alert", "siren"] {
      board.add(name, "", 5, max_gap: 60) catch _ {}
    }

    _ = board.remove("guest")
    board.set_until("film", none)
    if send(edit board).name == "film" { last_film = turn }
    longest = max(longest, turn - last_film)
  }

  longest
}

test "a film whose end keeps hiding its opening still comes round" {
  (has_logo, has_guest) = (each(true, false), each(true, false))
  left_alone = longest_away(:left_alone, has_logo, has_guest)
  expect left_alone <= 100

  // An opening that's only held once the end is put back comes after both alerts, and not between
  // them. The guest's may have been held by then, and that has to come first.
  expect longest_away(each(EndHabit.all), has_logo, has_guest) <= left_alone + 2
}

test "an opening is held for the film, and not for a longer item that's outside its window" {
  var board = Carousel<Text>.new()
  board.add("film", "", 50)
  board.add("epic", "", 500, from: 10_000)
  for turn in 0..45 {
    renew_alert(edit board, until: board.now() + 100)
    expect (board.next()?.name == "film") == (turn % 9 == 8)
  }
}

test "an opening isn't held past the end of its item's window" {
  var board = Carousel<Text>.new()
  board.add("film", "", 50, until: 89)
  for turn in 0..8 {
    if turn > 0 { _ = board.next() }
    renew_alert(edit board, until: board.now() + 100)
  }

  expect book_chime(edit board) succeeds
}

test "an opening is held among alerts that last until the largest tick" {
  var board = Carousel<Text>.new()
  board.add("film", "", 50, until: Int.max_value())
  for turn in 0..45 {
    renew_alert(edit board, until: Int.max_value())
    expect (board.next()?.name == "film") == (turn % 9 == 8)
  }
}
