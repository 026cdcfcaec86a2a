// The reasons that refusals give, and the item that's named when a promise would crowd one out.

import carousel { Carousel }
import random
import ./helpers { book_chime, play, starts, with_a_held_opening }

test "each refusal says why, and changes nothing" {
  var board = Carousel<Text>.new()
  board.add("exit", "", 2, max_gap: 10)
  board.add("film", "", 8)
  before = copy board
  expect board.add("film", "", 1) fails :name_in_use
  expect board.add("new", "", 9, max_gap: 100) fails :no_room
  expect board.add("new", "", 2, max_gap: 1) fails :no_room
  expect board.add("new", "", 1, max_gap: 10) fails :crowds_out("film")
  expect board.add("new", "", 9) fails :too_long
  expect board == before

  // This one leaves every other opening whole.
  board.add("new", "", 1, max_gap: 20)
}

expect "{carousel.Refusal.crowds_out("film")}" == "the promise would leave no room for film"

fn add_alert(edit board: Carousel<Text>) { board.add("alert", "", 20, max_gap: 30) }

test "a refusal names the film that's in the way, and not the logo" {
  var board = Carousel<Text>.new()
  board.add("safety", "", 5, max_gap: 100)
  is_logo_first = each(true, false)
  if is_logo_first { board.add("logo", "", 10) }
  board.add("film", "", 50, from: 1000, until: 2000)
  if not is_logo_first { board.add("logo", "", 10) }
  expect add_alert(edit board) fails :crowds_out("film")

  var without_logo = copy board
  expect without_logo.remove("logo")
  expect add_alert(edit without_logo) fails :crowds_out("film")

  expect board.remove("film")
  add_alert(edit board)
  logos = starts(play(edit board, 3000), "logo")
  for from in 0..3000 by 300 { expect logos.any(start => from <= start < from + 300) }
}

type Change = add | lengthen | end_later

// Makes the change that a seed stands for, and returns the item that it would crowd out, if any.
fn crowded_out(edit board: Carousel<Text>, seed: Int) -> Text? {
  var rng = random.new(seed)
  name = "promise {rng.below(4)}"
  from = board.now() + rng.below(2) * rng.below(300)
  until = if rng.below(2) == 0 { some(from + 30 + rng.below(500)) } else { none }
  match [Change.add, :add, :lengthen, :end_later][rng.below(4)] {
    :add => board.add(name, "", 1 + rng.below(20), 1, 30 + rng.below(100), from, until)
    :lengthen => board.replace(name, "", 1 + rng.below(40))
    :end_later => board.set_until(name, until)
  } catch refusal {
    return if refusal is :crowds_out(item) { item } else { none }
  }

  none
}

fn is_crowded_without(take board: Carousel<Text>, removed: [Text], change: Int) -> Bool {
  for name in removed { _ = board.remove(name) }
  crowded_out(edit board, change) is not none
}

// Items may only be in the way together, so this tries the named one with every set of the others.
fn is_in_the_way(board: Carousel<Text>, named: Text, change: Int) -> Bool {
  var sets: List<List<Text>> = [[]]
  for name in board.names() {
    if name != named and board.max_gap(name) is none { sets += sets.map(set => set + [name]) }
  }

  sets.any(set => {
    is_crowded_without(board, set, change) and not is_crowded_without(board, set + [named], change)
  })
}

fn check_refusals(seed: Int) {
  var rng = random.new(seed), board = Carousel<Text>.new()
  for _ in 0..60 {
    page = "page {rng.below(5)}"
    from = board.now() + rng.below(2) * rng.below(500)
    until = if rng.below(2) == 0 { some(from + 50 + rng.below(500)) } else { none }
    if rng.below(2) == 0 {
      board.add(page, "", 1 + rng.below(60), 1, none, from, until) catch _ {}
    } else {
      board.replace(page, "", 1 + rng.below(60)) catch _ {}
    }

    _ = board.remove("promise {rng.below(8)}")
    for _ in 0..3 {
      change = rng.below(1 << 30)
      if crowded_out(edit board, change) is some(named) {
        expect is_in_the_way(board, named, change)
      }
    }

    _ = board.next()
  }
}

test "the item that a refusal names is really in the way" (seed: Int) { check_refusals(seed) }

test "a held opening is in the way for its own item, even while that's short" {
  var board = with_a_held_opening()
  board.replace("film", "", 5)
  board.add("logo", "", 10)
  expect book_chime(edit board) fails :crowds_out("film")
}
